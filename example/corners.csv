tract,x,y
0101,-89.7003,39.7402
0101,-89.6878,39.7382
0101,-89.6899,39.7490
0101,-89.6975,39.7499
0102,-89.6878,39.7382
0102,-89.6744,39.7396
0102,-89.6739,39.7495
0102,-89.6899,39.7490
0103,-89.6744,39.7396
0103,-89.6664,39.7382
0103,-89.6622,39.7487
0103,-89.6739,39.7495
0104,-89.6664,39.7382
0104,-89.6544,39.7420
0104,-89.6537,39.7490
0104,-89.6622,39.7487
0105,-89.6544,39.7420
0105,-89.6415,39.7388
0105,-89.6386,39.7518
0105,-89.6537,39.7490
0106,-89.6415,39.7388
0106,-89.6276,39.7414
0106,-89.6273,39.7491
0106,-89.6386,39.7518
0107,-89.6276,39.7414
0107,-89.6189,39.7416
0107,-89.6148,39.7519
0107,-89.6273,39.7491
0108,-89.6189,39.7416
0108,-89.6045,39.7412
0108,-89.6018,39.7503
0108,-89.6148,39.7519
0109,-89.6045,39.7412
0109,-89.5921,39.7389
0109,-89.5908,39.7500
0109,-89.6018,39.7503
0110,-89.5921,39.7389
0110,-89.5777,39.7395
0110,-89.5795,39.7493
0110,-89.5908,39.7500
0111,-89.5777,39.7395
0111,-89.5706,39.7381
0111,-89.5658,39.7482
0111,-89.5795,39.7493
0112,-89.5706,39.7381
0112,-89.5549,39.7388
0112,-89.5561,39.7487
0112,-89.5658,39.7482
0201,-89.6975,39.7499
0201,-89.6899,39.7490
0201,-89.6908,39.7599
0201,-89.7000,39.7603
0202,-89.6899,39.7490
0202,-89.6739,39.7495
0202,-89.6733,39.7614
0202,-89.6908,39.7599
0203,-89.6739,39.7495
0203,-89.6622,39.7487
0203,-89.6636,39.7598
0203,-89.6733,39.7614
0204,-89.6622,39.7487
0204,-89.6537,39.7490
0204,-89.6504,39.7593
0204,-89.6636,39.7598
0205,-89.6537,39.7490
0205,-89.6386,39.7518
0205,-89.6418,39.7618
0205,-89.6504,39.7593
0206,-89.6386,39.7518
0206,-89.6273,39.7491
0206,-89.6255,39.7588
0206,-89.6418,39.7618
0207,-89.6273,39.7491
0207,-89.6148,39.7519
0207,-89.6189,39.7605
0207,-89.6255,39.7588
0208,-89.6148,39.7519
0208,-89.6018,39.7503
0208,-89.6033,39.7595
0208,-89.6189,39.7605
0209,-89.6018,39.7503
0209,-89.5908,39.7500
0209,-89.5913,39.7617
0209,-89.6033,39.7595
0210,-89.5908,39.7500
0210,-89.5795,39.7493
0210,-89.5822,39.7600
0210,-89.5913,39.7617
0211,-89.5795,39.7493
0211,-89.5658,39.7482
0211,-89.5667,39.7603
0211,-89.5822,39.7600
0212,-89.5658,39.7482
0212,-89.5561,39.7487
0212,-89.5589,39.7599
0212,-89.5667,39.7603
0301,-89.7000,39.7603
0301,-89.6908,39.7599
0301,-89.6884,39.7714
0301,-89.7019,39.7700
0302,-89.6908,39.7599
0302,-89.6733,39.7614
0302,-89.6790,39.7688
0302,-89.6884,39.7714
0303,-89.6733,39.7614
0303,-89.6636,39.7598
0303,-89.6659,39.7709
0303,-89.6790,39.7688
0304,-89.6636,39.7598
0304,-89.6504,39.7593
0304,-89.6532,39.7683
0304,-89.6659,39.7709
0305,-89.6504,39.7593
0305,-89.6418,39.7618
0305,-89.6377,39.7704
0305,-89.6532,39.7683
0306,-89.6418,39.7618
0306,-89.6255,39.7588
0306,-89.6309,39.7691
0306,-89.6377,39.7704
0307,-89.6255,39.7588
0307,-89.6189,39.7605
0307,-89.6161,39.7709
0307,-89.6309,39.7691
0308,-89.6189,39.7605
0308,-89.6033,39.7595
0308,-89.6035,39.7704
0308,-89.6161,39.7709
0309,-89.6033,39.7595
0309,-89.5913,39.7617
0309,-89.5935,39.7680
0309,-89.6035,39.7704
0310,-89.5913,39.7617
0310,-89.5822,39.7600
0310,-89.5780,39.7714
0310,-89.5935,39.7680
0311,-89.5822,39.7600
0311,-89.5667,39.7603
0311,-89.5691,39.7712
0311,-89.5780,39.7714
0312,-89.5667,39.7603
0312,-89.5589,39.7599
0312,-89.5547,39.7687
0312,-89.5691,39.7712
0401,-89.7019,39.7700
0401,-89.6884,39.7714
0401,-89.6879,39.7806
0401,-89.6992,39.7812
0402,-89.6884,39.7714
0402,-89.6790,39.7688
0402,-89.6735,39.7799
0402,-89.6879,39.7806
0403,-89.6790,39.7688
0403,-89.6659,39.7709
0403,-89.6662,39.7806
0403,-89.6735,39.7799
0404,-89.6659,39.7709
0404,-89.6532,39.7683
0404,-89.6545,39.7803
0404,-89.6662,39.7806
0405,-89.6532,39.7683
0405,-89.6377,39.7704
0405,-89.6405,39.7784
0405,-89.6545,39.7803
0406,-89.6377,39.7704
0406,-89.6309,39.7691
0406,-89.6283,39.7782
0406,-89.6405,39.7784
0407,-89.6309,39.7691
0407,-89.6161,39.7709
0407,-89.6171,39.7820
0407,-89.6283,39.7782
0408,-89.6161,39.7709
0408,-89.6035,39.7704
0408,-89.6065,39.7806
0408,-89.6171,39.7820
0409,-89.6035,39.7704
0409,-89.5935,39.7680
0409,-89.5932,39.7807
0409,-89.6065,39.7806
0410,-89.5935,39.7680
0410,-89.5780,39.7714
0410,-89.5787,39.7818
0410,-89.5932,39.7807
0411,-89.5780,39.7714
0411,-89.5691,39.7712
0411,-89.5709,39.7785
0411,-89.5787,39.7818
0412,-89.5691,39.7712
0412,-89.5547,39.7687
0412,-89.5574,39.7794
0412,-89.5709,39.7785
0501,-89.6992,39.7812
0501,-89.6879,39.7806
0501,-89.6880,39.7906
0501,-89.7024,39.7892
0502,-89.6879,39.7806
0502,-89.6735,39.7799
0502,-89.6731,39.7896
0502,-89.6880,39.7906
0503,-89.6735,39.7799
0503,-89.6662,39.7806
0503,-89.6663,39.7897
0503,-89.6731,39.7896
0504,-89.6662,39.7806
0504,-89.6545,39.7803
0504,-89.6535,39.7904
0504,-89.6663,39.7897
0505,-89.6545,39.7803
0505,-89.6405,39.7784
0505,-89.6428,39.7919
0505,-89.6535,39.7904
0506,-89.6405,39.7784
0506,-89.6283,39.7782
0506,-89.6299,39.7895
0506,-89.6428,39.7919
0507,-89.6283,39.7782
0507,-89.6171,39.7820
0507,-89.6185,39.7902
0507,-89.6299,39.7895
0508,-89.6171,39.7820
0508,-89.6065,39.7806
0508,-89.6010,39.7915
0508,-89.6185,39.7902
0509,-89.6065,39.7806
0509,-89.5932,39.7807
0509,-89.5938,39.7887
0509,-89.6010,39.7915
0510,-89.5932,39.7807
0510,-89.5787,39.7818
0510,-89.5813,39.7887
0510,-89.5938,39.7887
0511,-89.5787,39.7818
0511,-89.5709,39.7785
0511,-89.5683,39.7881
0511,-89.5813,39.7887
0512,-89.5709,39.7785
0512,-89.5574,39.7794
0512,-89.5548,39.7901
0512,-89.5683,39.7881
0601,-89.7024,39.7892
0601,-89.6880,39.7906
0601,-89.6883,39.7991
0601,-89.7025,39.8012
0602,-89.6880,39.7906
0602,-89.6731,39.7896
0602,-89.6786,39.8005
0602,-89.6883,39.7991
0603,-89.6731,39.7896
0603,-89.6663,39.7897
0603,-89.6657,39.7991
0603,-89.6786,39.8005
0604,-89.6663,39.7897
0604,-89.6535,39.7904
0604,-89.6528,39.7998
0604,-89.6657,39.7991
0605,-89.6535,39.7904
0605,-89.6428,39.7919
0605,-89.6416,39.8008
0605,-89.6528,39.7998
0606,-89.6428,39.7919
0606,-89.6299,39.7895
0606,-89.6276,39.7985
0606,-89.6416,39.8008
0607,-89.6299,39.7895
0607,-89.6185,39.7902
0607,-89.6146,39.8016
0607,-89.6276,39.7985
0608,-89.6185,39.7902
0608,-89.6010,39.7915
0608,-89.6026,39.7996
0608,-89.6146,39.8016
0609,-89.6010,39.7915
0609,-89.5938,39.7887
0609,-89.5896,39.8006
0609,-89.6026,39.7996
0610,-89.5938,39.7887
0610,-89.5813,39.7887
0610,-89.5803,39.7991
0610,-89.5896,39.8006
0611,-89.5813,39.7887
0611,-89.5683,39.7881
0611,-89.5660,39.7989
0611,-89.5803,39.7991
0612,-89.5683,39.7881
0612,-89.5548,39.7901
0612,-89.5553,39.8010
0612,-89.5660,39.7989
0701,-89.7025,39.8012
0701,-89.6883,39.7991
0701,-89.6850,39.8120
0701,-89.6988,39.8082
0702,-89.6883,39.7991
0702,-89.6786,39.8005
0702,-89.6743,39.8091
0702,-89.6850,39.8120
0703,-89.6786,39.8005
0703,-89.6657,39.7991
0703,-89.6612,39.8112
0703,-89.6743,39.8091
0704,-89.6657,39.7991
0704,-89.6528,39.7998
0704,-89.6492,39.8099
0704,-89.6612,39.8112
0705,-89.6528,39.7998
0705,-89.6416,39.8008
0705,-89.6415,39.8113
0705,-89.6492,39.8099
0706,-89.6416,39.8008
0706,-89.6276,39.7985
0706,-89.6288,39.8116
0706,-89.6415,39.8113
0707,-89.6276,39.7985
0707,-89.6146,39.8016
0707,-89.6146,39.8108
0707,-89.6288,39.8116
0708,-89.6146,39.8016
0708,-89.6026,39.7996
0708,-89.6026,39.8103
0708,-89.6146,39.8108
0709,-89.6026,39.7996
0709,-89.5896,39.8006
0709,-89.5923,39.8116
0709,-89.6026,39.8103
0710,-89.5896,39.8006
0710,-89.5803,39.7991
0710,-89.5817,39.8097
0710,-89.5923,39.8116
0711,-89.5803,39.7991
0711,-89.5660,39.7989
0711,-89.5702,39.8082
0711,-89.5817,39.8097
0712,-89.5660,39.7989
0712,-89.5553,39.8010
0712,-89.5566,39.8112
0712,-89.5702,39.8082
0801,-89.6988,39.8082
0801,-89.6850,39.8120
0801,-89.6860,39.8208
0801,-89.6971,39.8219
0802,-89.6850,39.8120
0802,-89.6743,39.8091
0802,-89.6785,39.8193
0802,-89.6860,39.8208
0803,-89.6743,39.8091
0803,-89.6612,39.8112
0803,-89.6652,39.8215
0803,-89.6785,39.8193
0804,-89.6612,39.8112
0804,-89.6492,39.8099
0804,-89.6516,39.8215
0804,-89.6652,39.8215
0805,-89.6492,39.8099
0805,-89.6415,39.8113
0805,-89.6394,39.8192
0805,-89.6516,39.8215
0806,-89.6415,39.8113
0806,-89.6288,39.8116
0806,-89.6251,39.8206
0806,-89.6394,39.8192
0807,-89.6288,39.8116
0807,-89.6146,39.8108
0807,-89.6142,39.8217
0807,-89.6251,39.8206
0808,-89.6146,39.8108
0808,-89.6026,39.8103
0808,-89.6044,39.8214
0808,-89.6142,39.8217
0809,-89.6026,39.8103
0809,-89.5923,39.8116
0809,-89.5930,39.8207
0809,-89.6044,39.8214
0810,-89.5923,39.8116
0810,-89.5817,39.8097
0810,-89.5792,39.8200
0810,-89.5930,39.8207
0811,-89.5817,39.8097
0811,-89.5702,39.8082
0811,-89.5672,39.8198
0811,-89.5792,39.8200
0812,-89.5702,39.8082
0812,-89.5566,39.8112
0812,-89.5536,39.8183
0812,-89.5672,39.8198
0901,-89.6971,39.8219
0901,-89.6860,39.8208
0901,-89.6891,39.8289
0901,-89.6991,39.8305
0902,-89.6860,39.8208
0902,-89.6785,39.8193
0902,-89.6732,39.8310
0902,-89.6891,39.8289
0903,-89.6785,39.8193
0903,-89.6652,39.8215
0903,-89.6657,39.8296
0903,-89.6732,39.8310
0904,-89.6652,39.8215
0904,-89.6516,39.8215
0904,-89.6539,39.8286
0904,-89.6657,39.8296
0905,-89.6516,39.8215
0905,-89.6394,39.8192
0905,-89.6419,39.8309
0905,-89.6539,39.8286
0906,-89.6394,39.8192
0906,-89.6251,39.8206
0906,-89.6269,39.8303
0906,-89.6419,39.8309
0907,-89.6251,39.8206
0907,-89.6142,39.8217
0907,-89.6169,39.8307
0907,-89.6269,39.8303
0908,-89.6142,39.8217
0908,-89.6044,39.8214
0908,-89.6065,39.8310
0908,-89.6169,39.8307
0909,-89.6044,39.8214
0909,-89.5930,39.8207
0909,-89.5938,39.8297
0909,-89.6065,39.8310
0910,-89.5930,39.8207
0910,-89.5792,39.8200
0910,-89.5811,39.8314
0910,-89.5938,39.8297
0911,-89.5792,39.8200
0911,-89.5672,39.8198
0911,-89.5672,39.8306
0911,-89.5811,39.8314
0912,-89.5672,39.8198
0912,-89.5536,39.8183
0912,-89.5534,39.8309
0912,-89.5672,39.8306
1001,-89.6991,39.8305
1001,-89.6891,39.8289
1001,-89.6893,39.8383
1001,-89.7021,39.8381
1002,-89.6891,39.8289
1002,-89.6732,39.8310
1002,-89.6783,39.8390
1002,-89.6893,39.8383
1003,-89.6732,39.8310
1003,-89.6657,39.8296
1003,-89.6619,39.8406
1003,-89.6783,39.8390
1004,-89.6657,39.8296
1004,-89.6539,39.8286
1004,-89.6495,39.8413
1004,-89.6619,39.8406
1005,-89.6539,39.8286
1005,-89.6419,39.8309
1005,-89.6426,39.8389
1005,-89.6495,39.8413
1006,-89.6419,39.8309
1006,-89.6269,39.8303
1006,-89.6302,39.8381
1006,-89.6426,39.8389
1007,-89.6269,39.8303
1007,-89.6169,39.8307
1007,-89.6136,39.8415
1007,-89.6302,39.8381
1008,-89.6169,39.8307
1008,-89.6065,39.8310
1008,-89.6068,39.8404
1008,-89.6136,39.8415
1009,-89.6065,39.8310
1009,-89.5938,39.8297
1009,-89.5902,39.8417
1009,-89.6068,39.8404
1010,-89.5938,39.8297
1010,-89.5811,39.8314
1010,-89.5771,39.8398
1010,-89.5902,39.8417
1011,-89.5811,39.8314
1011,-89.5672,39.8306
1011,-89.5662,39.8418
1011,-89.5771,39.8398
1012,-89.5672,39.8306
1012,-89.5534,39.8309
1012,-89.5582,39.8398
1012,-89.5662,39.8418
9901,-89.6600,39.7250
9901,-89.6500,39.7250
9901,-89.6550,39.7320
