tract,count,population,count_moe,population_moe,side
0101,282,3343,148,347,west
0102,452,3858,160,373,west
0103,351,3699,172,365,west
0104,473,2205,122,282,west
0105,443,4428,181,399,middle
0106,420,2792,149,317,middle
0107,408,3069,167,332,middle
0108,373,3112,145,335,middle
0109,418,1864,122,259,east
0110,628,3605,172,360,east
0111,554,2927,154,325,east
0112,843,5114,204,429,east
0201,249,1943,124,264,west
0202,872,5027,198,425,west
0203,9,14,11,15,west
0204,665,4576,193,406,west
0205,298,3817,164,371,middle
0206,568,4904,183,420,middle
0207,595,2988,155,328,middle
0208,338,2473,147,298,middle
0209,595,4093,177,384,east
0210,1008,4296,199,393,east
0211,1059,4031,198,381,east
0212,439,2623,150,307,east
0301,271,1820,114,256,west
0302,270,1980,120,267,west
0303,649,5081,185,428,west
0304,333,2181,130,280,west
0305,552,4006,173,380,middle
0306,,5078,,428,middle
0307,617,3738,180,367,middle
0308,883,5141,208,430,middle
0309,843,3950,208,377,east
0310,1077,4330,214,395,east
0311,1218,4675,230,410,east
0312,590,2595,167,306,east
0401,425,2963,146,327,west
0402,657,4338,172,395,west
0403,506,4184,163,388,west
0404,510,2826,148,319,west
0405,358,3589,161,359,middle
0406,939,5179,212,432,middle
0407,423,2636,147,308,middle
0408,487,2694,165,311,middle
0409,883,4305,208,394,east
0410,1290,4834,240,417,east
0411,661,2541,176,302,east
0412,805,2597,176,306,east
0501,565,2196,124,281,west
0502,689,4776,180,415,west
0503,547,3580,160,359,west
0504,595,5035,189,426,west
0505,530,4372,175,397,middle
0506,384,2623,142,307,middle
0507,797,5162,205,431,middle
0508,852,3871,200,373,middle
0509,1096,4608,229,407,east
0510,1028,3774,223,369,east
0511,1396,4059,233,382,east
0512,911,3771,215,368,east
0601,337,2635,125,308,west
0602,362,2959,130,326,west
0603,220,2053,111,272,west
0604,361,2117,120,276,west
0605,399,3712,158,366,middle
0606,392,2660,136,309,middle
0607,790,4671,199,410,middle
0608,797,3470,190,353,middle
0609,898,3460,195,353,east
0610,662,2188,170,281,east
0611,711,2147,168,278,east
0612,1198,4377,239,397,east
0701,230,2582,119,305,west
0702,183,5096,104,428,west
0703,144,2276,103,286,west
0704,325,5136,164,430,west
0705,369,3151,142,337,middle
0706,633,4942,196,422,middle
0707,432,2647,144,309,middle
0708,594,3199,174,339,middle
0709,833,3256,188,342,east
0710,617,2003,160,269,east
0711,1713,4528,238,404,east
0712,1049,3463,204,353,east
0801,126,3395,94,350,west
0802,99,2673,77,310,west
0803,118,4154,114,387,west
0804,505,4826,161,417,west
0805,497,3867,146,373,middle
0806,471,3338,153,347,middle
0807,479,2929,154,325,middle
0808,669,3880,190,374,middle
0809,478,2208,143,282,east
0810,-666666666,2112,-222222222,276,east
0811,404,1984,143,267,east
0812,874,3380,182,349,east
0901,161,3829,94,371,west
0902,65,3559,68,358,west
0903,229,3957,119,377,west
0904,268,3972,114,378,west
0905,487,4096,141,384,middle
0906,602,4862,186,418,middle
0907,0,0,12,12,middle
0908,421,3474,158,354,middle
0909,452,3090,164,334,east
0910,875,4761,210,414,east
0911,541,2716,162,313,east
0912,933,4894,206,420,east
1001,346,5118,120,429,west
1002,129,5145,107,430,west
1003,172,2006,75,269,west
1004,107,2634,92,308,west
1005,199,2433,115,296,middle
1006,662,4535,174,404,middle
1007,588,4419,165,399,middle
1008,617,4986,186,424,middle
1009,221,2361,137,292,east
1010,482,2776,160,316,east
1011,479,3064,153,332,east
1012,425,3271,167,343,east
9901,610,1300,140,190,
