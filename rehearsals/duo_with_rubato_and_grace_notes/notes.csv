player,beat,seconds
violin,1,10.016
cello,1,10.021
violin,2,10.532
cello,2,10.543
violin,3,11.042
cello,3,11.079
violin,3.875,11.487
violin,4,11.554
cello,4,11.567
violin,5,12.046
cello,5,12.064
violin,6,12.526
cello,6,12.549
violin,7,12.997
cello,7,13.049
violin,7.875,13.423
violin,8,13.491
cello,8,13.505
violin,9,13.971
cello,9,13.985
violin,10,14.460
cello,10,14.480
violin,11,14.960
cello,11,14.975
violin,11.875,15.396
violin,12,15.454
cello,12,15.481
violin,13,15.939
cello,13,15.992
violin,14,16.448
cello,14,16.471
violin,15,16.954
cello,15,17.008
violin,15.875,17.411
violin,16,17.472
cello,16,17.531
violin,17,17.979
cello,17,18.025
violin,18,18.498
cello,18,18.514
violin,19,19.025
cello,19,19.036
violin,19.875,19.457
violin,20,19.512
cello,20,19.542
violin,21,20.031
cello,21,20.048
violin,22,20.526
cello,22,20.556
violin,23,21.016
cello,23,21.033
violin,23.875,21.444
violin,24,21.499
cello,24,21.525
violin,25,21.969
cello,25,21.988
violin,26,22.445
cello,26,22.491
violin,27,22.924
cello,27,22.968
violin,27.875,23.355
violin,28,23.420
cello,28,23.448
violin,29,23.929
cello,29,23.946
violin,30,24.452
cello,30,24.464
violin,31,24.982
cello,31,24.990
violin,31.875,25.435
violin,32,25.494
cello,32,25.515
violin,33,26.006
cello,33,26.047
violin,34,26.517
cello,34,26.532
violin,35,27.050
cello,35,27.053
violin,35.875,27.477
violin,36,27.539
cello,36,27.533
violin,37,28.042
cello,37,28.054
violin,38,28.549
cello,38,28.553
violin,39,29.038
cello,39,29.047
violin,39.875,29.432
violin,40,29.492
cello,40,29.535
violin,41,29.980
cello,41,29.991
violin,42,30.451
cello,42,30.468
violin,43,30.936
cello,43,30.984
violin,43.875,31.360
violin,44,31.421
cello,44,31.476
violin,45,31.928
cello,45,31.963
violin,46,32.433
cello,46,32.478
violin,47,32.949
cello,47,32.987
violin,47.875,33.406
violin,48,33.465
cello,48,33.490
violin,49,33.995
cello,49,33.997
violin,50,34.518
cello,50,34.533
violin,51,35.013
cello,51,35.053
violin,51.875,35.442
violin,52,35.501
cello,52,35.579
violin,53,35.993
cello,53,36.027
violin,54,36.496
cello,54,36.523
violin,55,36.980
cello,55,37.004
violin,55.875,37.426
violin,56,37.485
cello,56,37.473
violin,57,37.950
cello,57,37.974
violin,58,38.427
cello,58,38.481
violin,59,38.912
cello,59,38.973
violin,59.875,39.348
violin,60,39.410
cello,60,39.456
violin,61,39.918
cello,61,39.952
violin,62,40.436
cello,62,40.461
violin,63,40.948
cello,63,41.005
violin,63.875,41.401
violin,64,41.460
cello,64,41.512
violin,65,41.990
cello,65,42.003
violin,66,42.525
cello,66,42.536
violin,67,43.048
cello,67,43.067
violin,67.875,43.490
violin,68,43.552
cello,68,43.578
violin,69,44.044
cello,69,44.063
violin,70,44.533
cello,70,44.572
violin,71,45.017
cello,71,45.031
violin,71.875,45.425
violin,72,45.492
cello,72,45.528
violin,73,45.994
cello,73,46.008
violin,74,46.480
cello,74,46.496
violin,75,46.969
cello,75,46.983
violin,75.875,47.389
violin,76,47.449
cello,76,47.491
violin,77,47.940
cello,77,48.002
violin,78,48.448
cello,78,48.491
violin,79,48.944
cello,79,48.998
violin,79.875,49.406
violin,80,49.467
cello,80,49.521
violin,81,50.011
cello,81,50.028
violin,82,50.523
cello,82,50.553
violin,83,51.047
cello,83,51.060
violin,83.875,51.489
violin,84,51.555
cello,84,51.579
violin,85,52.043
cello,85,52.101
violin,86,52.530
cello,86,52.578
violin,87,53.007
cello,87,53.043
violin,87.875,53.428
violin,88,53.492
cello,88,53.529
violin,89,53.978
cello,89,54.009
violin,90,54.463
cello,90,54.495
violin,91,54.948
cello,91,54.990
violin,91.875,55.384
violin,92,55.441
cello,92,55.468
violin,93,55.956
cello,93,55.958
violin,94,56.473
cello,94,56.481
violin,95,56.971
cello,95,57.012
violin,95.875,57.418
violin,96,57.488
cello,96,57.520
violin,97,58.031
cello,97,58.052
violin,98,58.540
cello,98,58.579
violin,99,59.050
cello,99,59.077
violin,99.875,59.494
violin,100,59.555
cello,100,59.612
violin,101,60.060
cello,101,60.076
violin,102,60.546
cello,102,60.572
violin,103,61.021
cello,103,61.053
violin,103.875,61.428
violin,104,61.496
cello,104,61.517
violin,105,61.975
cello,105,62.002
violin,106,62.479
cello,106,62.492
violin,107,62.965
cello,107,62.988
violin,107.875,63.390
violin,108,63.452
cello,108,63.479
violin,109,63.963
cello,109,63.987
violin,110,64.464
cello,110,64.497
violin,111,64.971
cello,111,65.011
violin,111.875,65.437
violin,112,65.501
cello,112,65.533
violin,113,66.011
cello,113,66.043
violin,114,66.524
cello,114,66.585
violin,115,67.070
cello,115,67.063
violin,115.875,67.501
violin,116,67.564
cello,116,67.588
violin,117,68.055
cello,117,68.094
violin,118,68.550
cello,118,68.576
violin,119,69.021
cello,119,69.059
violin,119.875,69.449
violin,120,69.506
cello,120,69.531
violin,121,69.984
cello,121,70.026
violin,122,70.459
cello,122,70.509
violin,123,70.950
cello,123,70.991
violin,123.875,71.368
violin,124,71.431
cello,124,71.481
violin,125,71.944
cello,125,71.987
violin,126,72.450
cello,126,72.485
violin,127,72.969
cello,127,72.990
violin,127.875,73.422
violin,128,73.491
cello,128,73.512
violin,129,73.997
cello,129,74.040
violin,130,74.498
cello,130,74.551
violin,131,75.010
cello,131,75.063
violin,131.875,75.459
violin,132,75.521
cello,132,75.571
violin,133,76.018
cello,133,76.074
violin,134,76.513
cello,134,76.529
violin,135,77.020
cello,135,77.006
violin,135.875,77.418
violin,136,77.480
cello,136,77.509
violin,137,77.960
cello,137,77.980
violin,138,78.436
cello,138,78.478
violin,139,78.929
cello,139,78.958
violin,139.875,79.363
violin,140,79.424
cello,140,79.456
violin,141,79.938
cello,141,79.953
violin,142,80.445
cello,142,80.481
violin,143,80.977
cello,143,80.984
violin,143.875,81.429
violin,144,81.493
cello,144,81.516
violin,145,82.020
cello,145,82.034
violin,146,82.536
cello,146,82.554
violin,147,83.036
cello,147,83.090
violin,147.875,83.476
violin,148,83.546
cello,148,83.595
violin,149,84.055
cello,149,84.074
violin,150,84.540
cello,150,84.597
violin,151,85.027
cello,151,85.063
violin,151.875,85.437
violin,152,85.496
cello,152,85.538
violin,153,85.966
cello,153,86.001
violin,154,86.450
cello,154,86.485
violin,155,86.939
cello,155,86.961
violin,155.875,87.407
violin,156,87.464
cello,156,87.466
violin,157,87.984
cello,157,87.974
violin,158,88.518
cello,158,88.516
violin,159,89.020
cello,159,89.044
violin,159.875,89.461
violin,160,89.530
cello,160,89.574
violin,161,90.067
cello,161,90.066
violin,162,90.561
cello,162,90.620
violin,163,91.081
cello,163,91.114
violin,163.875,91.520
violin,164,91.588
cello,164,91.631
violin,165,92.080
cello,165,92.128
violin,166,92.536
cello,166,92.589
violin,167,93.027
cello,167,93.052
violin,167.875,93.438
violin,168,93.496
cello,168,93.545
violin,169,93.978
cello,169,94.049
violin,170,94.443
cello,170,94.505
violin,171,94.950
cello,171,94.968
violin,171.875,95.375
violin,172,95.439
cello,172,95.491
violin,173,95.939
cello,173,95.989
violin,174,96.441
cello,174,96.499
violin,175,96.952
cello,175,97.007
violin,175.875,97.405
violin,176,97.471
cello,176,97.523
violin,177,98.000
cello,177,98.013
violin,178,98.514
cello,178,98.544
violin,179,99.026
cello,179,99.061
violin,179.875,99.475
violin,180,99.531
cello,180,99.556
violin,181,100.018
cello,181,100.070
violin,182,100.501
cello,182,100.558
violin,183,100.967
cello,183,101.005
violin,183.875,101.381
violin,184,101.440
cello,184,101.485
violin,185,101.924
cello,185,101.963
violin,186,102.415
cello,186,102.436
violin,187,102.874
cello,187,102.937
violin,187.875,103.316
violin,188,103.381
cello,188,103.415
violin,189,103.884
cello,189,103.920
violin,190,104.395
cello,190,104.426
violin,191,104.912
cello,191,104.934
violin,191.875,105.365
violin,192,105.429
cello,192,105.459
violin,193,105.938
cello,193,105.970
violin,194,106.454
cello,194,106.487
violin,195,106.962
cello,195,107.012
violin,195.875,107.399
violin,196,107.462
cello,196,107.497
violin,197,107.955
cello,197,107.992
violin,198,108.461
cello,198,108.487
violin,199,108.946
cello,199,108.976
violin,199.875,109.368
violin,200,109.429
cello,200,109.467
