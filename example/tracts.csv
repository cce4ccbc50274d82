tract,count,population,count_moe,population_moe
0101,282,3343,148,347
0102,452,3858,160,373
0103,351,3699,172,365
0104,473,2205,122,282
0105,443,4428,181,399
0106,420,2792,149,317
0107,408,3069,167,332
0108,373,3112,145,335
0109,418,1864,122,259
0110,628,3605,172,360
0111,554,2927,154,325
0112,843,5114,204,429
0201,249,1943,124,264
0202,872,5027,198,425
0203,9,14,11,15
0204,665,4576,193,406
0205,298,3817,164,371
0206,568,4904,183,420
0207,595,2988,155,328
0208,338,2473,147,298
0209,595,4093,177,384
0210,1008,4296,199,393
0211,1059,4031,198,381
0212,439,2623,150,307
0301,271,1820,114,256
0302,270,1980,120,267
0303,649,5081,185,428
0304,333,2181,130,280
0305,552,4006,173,380
0306,,5078,,428
0307,617,3738,180,367
0308,883,5141,208,430
0309,843,3950,208,377
0310,1077,4330,214,395
0311,1218,4675,230,410
0312,590,2595,167,306
0401,425,2963,146,327
0402,657,4338,172,395
0403,506,4184,163,388
0404,510,2826,148,319
0405,358,3589,161,359
0406,939,5179,212,432
0407,423,2636,147,308
0408,487,2694,165,311
0409,883,4305,208,394
0410,1290,4834,240,417
0411,661,2541,176,302
0412,805,2597,176,306
0501,565,2196,124,281
0502,689,4776,180,415
0503,547,3580,160,359
0504,595,5035,189,426
0505,530,4372,175,397
0506,384,2623,142,307
0507,797,5162,205,431
0508,852,3871,200,373
0509,1096,4608,229,407
0510,1028,3774,223,369
0511,1396,4059,233,382
0512,911,3771,215,368
0601,337,2635,125,308
0602,362,2959,130,326
0603,220,2053,111,272
0604,361,2117,120,276
0605,399,3712,158,366
0606,392,2660,136,309
0607,790,4671,199,410
0608,797,3470,190,353
0609,898,3460,195,353
0610,662,2188,170,281
0611,711,2147,168,278
0612,1198,4377,239,397
0701,230,2582,119,305
0702,183,5096,104,428
0703,144,2276,103,286
0704,325,5136,164,430
0705,369,3151,142,337
0706,633,4942,196,422
0707,432,2647,144,309
0708,594,3199,174,339
0709,833,3256,188,342
0710,617,2003,160,269
0711,1713,4528,238,404
0712,1049,3463,204,353
0801,126,3395,94,350
0802,99,2673,77,310
0803,118,4154,114,387
0804,505,4826,161,417
0805,497,3867,146,373
0806,471,3338,153,347
0807,479,2929,154,325
0808,669,3880,190,374
0809,478,2208,143,282
0810,-666666666,2112,-222222222,276
0811,404,1984,143,267
0812,874,3380,182,349
0901,161,3829,94,371
0902,65,3559,68,358
0903,229,3957,119,377
0904,268,3972,114,378
0905,487,4096,141,384
0906,602,4862,186,418
0907,0,0,12,12
0908,421,3474,158,354
0909,452,3090,164,334
0910,875,4761,210,414
0911,541,2716,162,313
0912,933,4894,206,420
1001,346,5118,120,429
1002,129,5145,107,430
1003,172,2006,75,269
1004,107,2634,92,308
1005,199,2433,115,296
1006,662,4535,174,404
1007,588,4419,165,399
1008,617,4986,186,424
1009,221,2361,137,292
1010,482,2776,160,316
1011,479,3064,153,332
1012,425,3271,167,343
9901,610,1300,140,190
