player,beat,seconds
violin1,1,1.994
violin2,1,2.004
viola,1,2.002
cello,1,1.999
violin1,2,2.501
violin2,2,2.519
viola,2,2.519
cello,2,2.522
violin1,3,2.992
violin2,3,3.003
viola,3,3.021
cello,3,3.025
violin1,4,3.496
violin2,4,3.523
viola,4,3.515
cello,4,3.547
violin1,5,3.989
violin2,5,4.015
viola,5,4.034
cello,5,4.052
violin1,6,4.483
violin2,6,4.530
viola,6,4.530
cello,6,4.520
violin1,7,4.976
violin2,7,5.010
viola,7,5.041
cello,7,5.030
violin1,8,5.498
violin2,8,5.507
viola,8,5.523
violin1,9,5.980
violin2,9,6.014
viola,9,6.049
cello,9,5.991
violin1,10,6.463
violin2,10,6.490
viola,10,6.532
cello,10,6.504
violin1,11,6.972
violin2,11,6.996
viola,11,7.019
cello,11,7.018
violin1,12,7.483
violin2,12,7.496
viola,12,7.500
cello,12,7.509
violin1,13,7.967
violin2,13,8.030
viola,13,8.018
cello,13,8.017
violin1,14,8.456
violin2,14,8.509
viola,14,8.529
cello,14,8.510
violin1,15,8.951
violin2,15,8.988
viola,15,9.008
cello,15,9.001
violin1,16,9.439
violin2,16,9.496
viola,16,9.505
violin1,17,9.939
violin2,17,9.985
viola,17,10.004
cello,17,10.014
violin1,18,10.430
violin2,18,10.474
viola,18,10.490
cello,18,10.495
violin1,19,10.919
violin2,19,10.972
viola,19,10.977
cello,19,10.995
violin1,20,11.444
violin2,20,11.461
viola,20,11.451
cello,20,11.477
violin1,21,11.958
violin2,21,11.962
viola,21,11.973
cello,21,11.992
violin1,22,12.456
violin2,22,12.471
viola,22,12.506
cello,22,12.464
violin1,23,12.956
violin2,23,12.997
viola,23,12.993
cello,23,13.000
violin1,24,13.467
violin2,24,13.486
viola,24,13.523
violin1,25,13.968
violin2,25,13.995
viola,25,13.992
cello,25,13.962
violin1,26,14.479
violin2,26,14.501
viola,26,14.521
cello,26,14.494
violin1,27,14.962
violin2,27,15.030
viola,27,15.024
cello,27,15.001
violin1,28,15.478
violin2,28,15.513
viola,28,15.533
cello,28,15.498
violin1,29,15.972
violin2,29,16.013
viola,29,16.009
cello,29,16.014
violin1,30,16.448
violin2,30,16.519
viola,30,16.524
cello,30,16.517
violin1,31,16.944
violin2,31,17.008
viola,31,17.012
cello,31,17.012
violin1,32,17.427
violin2,32,17.498
viola,32,17.491
violin1,33,17.945
violin2,33,17.970
viola,33,17.983
cello,33,18.020
violin1,34,18.429
violin2,34,18.477
viola,34,18.498
cello,34,18.500
violin1,35,18.910
violin2,35,18.956
viola,35,18.985
cello,35,18.985
violin1,36,19.399
violin2,36,19.449
viola,36,19.451
cello,36,19.472
violin1,37,19.882
violin2,37,19.941
viola,37,19.949
cello,37,19.954
violin1,38,20.396
violin2,38,20.436
viola,38,20.436
cello,38,20.416
violin1,39,20.908
violin2,39,20.909
viola,39,20.948
cello,39,20.957
violin1,40,21.419
violin2,40,21.437
viola,40,21.430
violin1,41,21.904
violin2,41,21.929
cello,41,21.958
violin1,42,22.420
violin2,42,22.410
cello,42,22.454
violin1,43,22.900
violin2,43,22.946
cello,43,22.945
violin1,44,23.406
violin2,44,23.434
cello,44,23.432
violin1,45,23.911
violin2,45,23.939
cello,45,23.952
violin1,46,24.415
violin2,46,24.444
cello,46,24.455
violin1,47,24.908
violin2,47,24.949
cello,47,24.949
violin1,48,25.412
violin2,48,25.447
violin1,49,25.911
violin2,49,25.930
viola,49,25.945
cello,49,25.927
violin1,50,26.401
violin2,50,26.450
viola,50,26.449
cello,50,26.441
violin1,51,26.926
violin2,51,26.948
viola,51,26.947
cello,51,26.946
violin1,52,27.420
violin2,52,27.458
viola,52,27.448
cello,52,27.484
violin1,53,27.929
violin2,53,27.952
viola,53,27.962
cello,53,27.988
violin1,54,28.422
violin2,54,28.455
viola,54,28.469
cello,54,28.492
violin1,55,28.916
violin2,55,28.953
viola,55,28.960
cello,55,28.976
violin1,56,29.419
violin2,56,29.433
viola,56,29.451
violin1,57,29.934
violin2,57,29.937
viola,57,29.968
cello,57,29.974
violin1,58,30.408
violin2,58,30.455
viola,58,30.470
cello,58,30.448
violin1,59,30.922
violin2,59,30.958
viola,59,30.961
cello,59,30.963
violin1,60,31.407
violin2,60,31.433
viola,60,31.461
cello,60,31.467
violin1,61,31.906
violin2,61,31.942
viola,61,31.957
cello,61,31.948
violin1,62,32.396
violin2,62,32.411
viola,62,32.441
cello,62,32.448
violin1,63,32.899
violin2,63,32.913
viola,63,32.941
cello,63,32.954
violin1,64,33.405
violin2,64,33.427
viola,64,33.428
violin1,65,33.911
violin2,65,33.931
viola,65,33.949
cello,65,33.930
violin1,66,34.415
violin2,66,34.423
viola,66,34.437
cello,66,34.452
violin1,67,34.922
violin2,67,34.931
viola,67,34.955
cello,67,34.944
violin1,68,35.427
violin2,68,35.468
viola,68,35.447
cello,68,35.461
violin1,69,35.935
violin2,69,35.968
viola,69,35.955
cello,69,35.982
violin1,70,36.440
violin2,70,36.461
viola,70,36.478
cello,70,36.476
violin1,17,48.999
violin2,17,48.998
viola,17,48.976
cello,17,49.006
violin1,18,49.476
violin2,18,49.520
viola,18,49.531
cello,18,49.510
violin1,19,49.981
violin2,19,50.010
viola,19,50.015
cello,19,50.010
violin1,20,50.484
violin2,20,50.519
viola,20,50.512
cello,20,50.519
violin1,21,50.982
violin2,21,51.004
viola,21,51.008
cello,21,51.029
violin1,22,51.472
violin2,22,51.507
viola,22,51.542
cello,22,51.501
violin1,23,51.964
violin2,23,52.005
viola,23,52.023
cello,23,52.014
violin1,24,52.464
violin2,24,52.511
viola,24,52.508
violin1,25,52.947
violin2,25,53.001
viola,25,53.004
cello,25,53.020
violin1,26,53.472
violin2,26,53.482
viola,26,53.504
cello,26,53.498
violin1,27,53.969
violin2,27,53.984
viola,27,53.988
cello,27,54.024
violin1,28,54.476
violin2,28,54.501
viola,28,54.478
cello,28,54.509
violin1,29,54.959
violin2,29,55.016
viola,29,55.019
cello,29,55.021
violin1,30,55.464
violin2,30,55.499
viola,30,55.495
cello,30,55.503
violin1,31,55.956
violin2,31,56.004
viola,31,56.010
cello,31,56.004
violin1,32,56.472
violin2,32,56.481
viola,32,56.497
violin1,33,56.946
violin2,33,56.983
viola,33,56.996
cello,33,57.017
violin1,34,57.447
violin2,34,57.492
viola,34,57.486
cello,34,57.495
violin1,35,57.955
violin2,35,57.995
viola,35,57.991
cello,35,57.997
violin1,36,58.443
violin2,36,58.474
viola,36,58.500
cello,36,58.503
violin1,37,58.958
violin2,37,59.011
viola,37,58.996
cello,37,58.989
violin1,38,59.454
violin2,38,59.469
viola,38,59.499
cello,38,59.498
violin1,39,59.945
violin2,39,59.962
viola,39,59.988
cello,39,60.009
violin1,40,60.445
violin2,40,60.475
viola,40,60.495
violin1,41,60.962
violin2,41,60.975
cello,41,61.007
violin1,42,61.447
violin2,42,61.489
cello,42,61.501
violin1,43,61.950
violin2,43,61.958
cello,43,62.010
violin1,44,62.447
violin2,44,62.476
cello,44,62.494
violin1,45,62.941
violin2,45,62.991
cello,45,62.987
violin1,46,63.452
violin2,46,63.467
cello,46,63.466
violin1,47,63.947
violin2,47,63.993
cello,47,63.981
violin1,48,64.466
violin2,48,64.471
violin1,49,64.967
violin2,49,64.998
viola,49,64.994
cello,49,64.995
violin1,50,65.468
violin2,50,65.470
viola,50,65.499
cello,50,65.502
violin1,51,65.971
violin2,51,65.989
viola,51,66.003
cello,51,66.014
violin1,52,66.443
violin2,52,66.503
viola,52,66.504
cello,52,66.515
violin1,53,66.926
violin2,53,66.997
viola,53,67.006
cello,53,66.984
violin1,54,67.439
violin2,54,67.469
viola,54,67.491
cello,54,67.481
violin1,55,67.941
violin2,55,67.975
viola,55,67.974
cello,55,67.970
violin1,56,68.443
violin2,56,68.482
viola,56,68.471
violin1,57,68.939
violin2,57,68.981
viola,57,68.977
cello,57,68.962
violin1,58,69.432
violin2,58,69.471
viola,58,69.486
cello,58,69.495
violin1,59,69.938
violin2,59,69.967
viola,59,69.974
cello,59,69.986
violin1,60,70.422
violin2,60,70.475
viola,60,70.493
cello,60,70.487
violin1,61,70.917
violin2,61,70.955
viola,61,71.000
cello,61,70.977
violin1,62,71.406
violin2,62,71.468
viola,62,71.479
cello,62,71.477
violin1,63,71.934
violin2,63,71.925
viola,63,71.958
cello,63,71.966
violin1,64,72.433
violin2,64,72.444
viola,64,72.478
violin1,65,72.917
violin2,65,72.970
viola,65,72.971
cello,65,72.956
violin1,66,73.427
violin2,66,73.460
viola,66,73.464
cello,66,73.440
violin1,67,73.922
violin2,67,73.948
viola,67,73.949
cello,67,73.955
violin1,68,74.417
violin2,68,74.460
viola,68,74.447
cello,68,74.462
violin1,69,74.911
violin2,69,74.934
viola,69,74.953
cello,69,74.966
violin1,70,75.421
violin2,70,75.443
viola,70,75.445
cello,70,75.449
violin1,71,75.921
violin2,71,75.947
viola,71,75.952
cello,71,75.954
violin1,72,76.406
violin2,72,76.431
viola,72,76.460
violin1,73,76.922
violin2,73,76.907
viola,73,76.960
cello,73,76.999
violin1,74,77.425
violin2,74,77.436
viola,74,77.432
cello,74,77.478
violin1,75,77.927
violin2,75,77.937
viola,75,77.970
cello,75,77.996
violin1,76,78.443
violin2,76,78.463
viola,76,78.451
cello,76,78.463
violin1,77,78.965
violin2,77,78.986
viola,77,78.974
cello,77,78.972
violin1,78,79.454
violin2,78,79.503
viola,78,79.480
cello,78,79.492
violin1,79,79.935
violin2,79,79.970
viola,79,79.977
cello,79,79.992
violin1,80,80.429
violin2,80,80.463
viola,80,80.452
violin1,81,80.937
violin2,81,80.961
viola,81,80.966
cello,81,80.987
violin1,82,81.429
violin2,82,81.454
viola,82,81.495
cello,82,81.505
violin1,83,81.946
violin2,83,81.946
viola,83,81.966
cello,83,81.987
violin1,84,82.434
violin2,84,82.463
viola,84,82.499
cello,84,82.483
violin1,85,82.933
violin2,85,82.961
viola,85,82.997
cello,85,82.986
violin1,86,83.433
violin2,86,83.474
viola,86,83.465
cello,86,83.485
violin1,87,83.960
violin2,87,83.977
viola,87,83.975
cello,87,83.957
violin1,88,84.452
violin2,88,84.471
viola,88,84.484
violin1,89,84.941
violin2,89,84.954
viola,89,84.989
cello,89,84.980
violin1,90,85.444
violin2,90,85.480
viola,90,85.488
cello,90,85.489
violin1,91,85.945
violin2,91,85.951
viola,91,85.986
cello,91,85.986
violin1,92,86.425
violin2,92,86.458
viola,92,86.467
cello,92,86.447
violin1,93,86.919
violin2,93,86.966
viola,93,86.967
cello,93,86.968
violin1,94,87.418
violin2,94,87.455
viola,94,87.474
cello,94,87.477
violin1,95,87.919
violin2,95,87.939
viola,95,87.954
cello,95,87.959
violin1,96,88.431
violin2,96,88.419
viola,96,88.481
violin1,97,89.369
violin2,97,89.367
viola,97,89.375
cello,97,89.372
violin1,98,89.885
violin2,98,89.902
viola,98,89.894
cello,98,89.896
violin1,99,90.431
violin2,99,90.404
viola,99,90.415
cello,99,90.402
violin1,100,90.926
violin2,100,90.939
viola,100,90.931
cello,100,90.923
violin1,101,91.461
violin2,101,91.450
viola,101,91.441
cello,101,91.422
violin1,102,91.968
violin2,102,91.981
viola,102,91.955
cello,102,91.975
violin1,103,92.494
violin2,103,92.472
viola,103,92.493
cello,103,92.489
violin1,104,92.999
violin2,104,92.990
viola,104,93.000
cello,104,93.018
violin1,105,93.517
violin2,105,93.530
viola,105,93.527
cello,105,93.522
violin1,106,94.032
violin2,106,94.036
viola,106,94.046
cello,106,94.030
violin1,107,94.551
violin2,107,94.531
viola,107,94.559
cello,107,94.559
violin1,108,95.074
violin2,108,95.056
viola,108,95.070
cello,108,95.077
violin1,109,95.593
violin2,109,95.602
viola,109,95.585
cello,109,95.586
violin1,110,96.142
violin2,110,96.123
viola,110,96.108
cello,110,96.111
violin1,111,96.644
violin2,111,96.653
viola,111,96.635
cello,111,96.650
violin1,112,97.167
violin2,112,97.156
viola,112,97.153
cello,112,97.156
violin1,113,97.685
violin2,113,97.666
viola,113,97.663
cello,113,97.657
violin1,114,98.195
violin2,114,98.164
viola,114,98.192
cello,114,98.185
violin1,115,98.717
violin2,115,98.704
viola,115,98.704
cello,115,98.684
violin1,116,99.224
violin2,116,99.220
viola,116,99.214
cello,116,99.191
violin1,117,99.710
violin2,117,99.733
viola,117,99.745
cello,117,99.732
violin1,118,100.249
violin2,118,100.249
viola,118,100.232
cello,118,100.242
violin1,119,100.746
violin2,119,100.779
viola,119,100.767
cello,119,100.788
violin1,120,101.294
violin2,120,101.287
viola,120,101.271
cello,120,101.297
violin1,121,101.806
violin2,121,101.808
viola,121,101.810
cello,121,101.828
violin1,122,102.326
violin2,122,102.330
viola,122,102.335
cello,122,102.341
violin1,123,102.858
violin2,123,102.873
viola,123,102.843
cello,123,102.864
violin1,124,103.375
violin2,124,103.382
viola,124,103.379
cello,124,103.373
violin1,125,103.890
violin2,125,103.903
viola,125,103.911
cello,125,103.897
violin1,126,104.415
violin2,126,104.418
viola,126,104.423
cello,126,104.409
violin1,127,104.944
violin2,127,104.926
viola,127,104.949
cello,127,104.946
violin1,128,105.460
violin2,128,105.456
viola,128,105.453
cello,128,105.465
violin1,129,105.989
violin2,129,105.954
viola,129,105.982
cello,129,105.988
violin1,130,106.505
violin2,130,106.474
viola,130,106.497
cello,130,106.524
violin1,131,107.020
violin2,131,107.010
viola,131,107.022
cello,131,107.026
violin1,132,107.539
violin2,132,107.536
viola,132,107.515
cello,132,107.535
violin1,133,108.039
violin2,133,108.032
viola,133,108.039
cello,133,108.053
violin1,134,108.568
violin2,134,108.568
viola,134,108.546
cello,134,108.544
violin1,135,109.084
violin2,135,109.071
viola,135,109.070
cello,135,109.063
violin1,136,109.579
violin2,136,109.582
viola,136,109.596
cello,136,109.593
violin1,137,110.106
violin2,137,110.091
viola,137,110.092
cello,137,110.104
violin1,138,110.623
violin2,138,110.616
viola,138,110.620
cello,138,110.638
violin1,139,111.162
violin2,139,111.137
viola,139,111.147
cello,139,111.144
violin1,140,111.656
violin2,140,111.644
viola,140,111.669
cello,140,111.656
violin1,141,112.179
violin2,141,112.166
viola,141,112.172
cello,141,112.171
violin1,142,112.701
violin2,142,112.661
viola,142,112.680
cello,142,112.680
violin1,143,113.194
violin2,143,113.203
viola,143,113.201
cello,143,113.212
violin1,144,113.737
violin2,144,113.726
viola,144,113.723
cello,144,113.709
violin1,145,114.223
violin2,145,114.231
viola,145,114.246
cello,145,114.235
violin1,146,114.763
violin2,146,114.758
viola,146,114.777
cello,146,114.760
violin1,147,115.279
violin2,147,115.271
viola,147,115.282
cello,147,115.273
violin1,148,115.790
violin2,148,115.771
viola,148,115.778
cello,148,115.790
violin1,149,116.315
violin2,149,116.328
viola,149,116.308
cello,149,116.297
violin1,150,116.821
violin2,150,116.846
viola,150,116.834
cello,150,116.850
violin1,151,117.340
violin2,151,117.366
viola,151,117.365
cello,151,117.366
violin1,152,117.864
violin2,152,117.883
viola,152,117.907
cello,152,117.880
violin1,153,118.407
violin2,153,118.383
viola,153,118.386
cello,153,118.407
violin1,154,118.886
violin2,154,118.915
viola,154,118.903
cello,154,118.926
violin1,155,119.443
violin2,155,119.423
viola,155,119.418
cello,155,119.441
violin1,156,119.964
violin2,156,119.930
viola,156,119.928
cello,156,119.938
violin1,157,120.462
violin2,157,120.470
viola,157,120.444
cello,157,120.459
violin1,158,120.967
violin2,158,120.969
viola,158,120.964
cello,158,120.976
violin1,159,121.498
violin2,159,121.484
viola,159,121.488
cello,159,121.483
violin1,160,122.009
violin2,160,122.016
viola,160,122.001
cello,160,122.019
violin1,161,122.524
violin2,161,122.530
viola,161,122.535
cello,161,122.533
violin1,162,123.048
violin2,162,123.042
viola,162,123.048
cello,162,123.044
violin1,163,123.577
violin2,163,123.549
viola,163,123.550
cello,163,123.556
violin1,164,124.094
violin2,164,124.056
viola,164,124.068
cello,164,124.082
violin1,165,124.582
violin2,165,124.578
viola,165,124.562
cello,165,124.598
violin1,166,125.113
violin2,166,125.107
viola,166,125.094
cello,166,125.114
violin1,167,125.631
violin2,167,125.634
viola,167,125.653
cello,167,125.627
violin1,168,126.176
violin2,168,126.133
viola,168,126.151
cello,168,126.138
violin1,169,126.679
violin2,169,126.668
viola,169,126.669
cello,169,126.648
violin1,170,127.196
violin2,170,127.192
viola,170,127.189
cello,170,127.192
violin1,171,127.725
violin2,171,127.709
viola,171,127.708
cello,171,127.711
violin1,172,128.250
violin2,172,128.217
viola,172,128.237
cello,172,128.226
violin1,173,128.740
violin2,173,128.742
viola,173,128.753
cello,173,128.746
violin1,174,129.264
violin2,174,129.255
viola,174,129.277
cello,174,129.281
violin1,175,129.791
violin2,175,129.779
viola,175,129.800
cello,175,129.805
violin1,176,130.335
violin2,176,130.308
viola,176,130.300
cello,176,130.304
violin1,177,130.824
violin2,177,130.852
viola,177,130.850
cello,177,130.825
violin1,178,131.354
violin2,178,131.344
viola,178,131.358
cello,178,131.355
violin1,179,131.882
violin2,179,131.859
viola,179,131.873
cello,179,131.880
violin1,180,132.403
violin2,180,132.405
viola,180,132.387
cello,180,132.385
violin1,181,132.918
violin2,181,132.915
viola,181,132.902
cello,181,132.906
violin1,182,133.432
violin2,182,133.419
viola,182,133.429
cello,182,133.416
violin1,183,133.946
violin2,183,133.941
viola,183,133.950
cello,183,133.949
violin1,184,134.467
violin2,184,134.469
viola,184,134.447
cello,184,134.470
violin1,185,134.989
violin2,185,134.998
viola,185,134.985
cello,185,134.968
violin1,186,135.524
violin2,186,135.506
viola,186,135.517
cello,186,135.492
violin1,187,136.046
violin2,187,136.032
viola,187,136.032
cello,187,136.029
violin1,188,136.552
violin2,188,136.535
viola,188,136.562
cello,188,136.552
violin1,189,137.083
violin2,189,137.055
viola,189,137.075
cello,189,137.075
violin1,190,137.599
violin2,190,137.592
viola,190,137.573
cello,190,137.576
violin1,191,138.120
violin2,191,138.074
viola,191,138.084
cello,191,138.117
violin1,192,138.613
violin2,192,138.610
viola,192,138.623
cello,192,138.616
violin1,97,151.175
violin2,97,151.146
viola,97,151.153
cello,97,151.165
violin1,98,151.683
violin2,98,151.680
viola,98,151.687
cello,98,151.678
violin1,99,152.203
violin2,99,152.178
viola,99,152.195
cello,99,152.197
violin1,100,152.693
violin2,100,152.703
viola,100,152.709
cello,100,152.709
violin1,101,153.227
violin2,101,153.233
viola,101,153.228
cello,101,153.238
violin1,102,153.741
violin2,102,153.753
viola,102,153.751
cello,102,153.753
violin1,103,154.276
violin2,103,154.267
viola,103,154.277
cello,103,154.260
violin1,104,154.785
violin2,104,154.794
viola,104,154.778
cello,104,154.778
violin1,105,155.299
violin2,105,155.307
viola,105,155.304
cello,105,155.296
violin1,106,155.815
violin2,106,155.852
viola,106,155.821
cello,106,155.834
violin1,107,156.359
violin2,107,156.356
viola,107,156.333
cello,107,156.357
violin1,108,156.872
violin2,108,156.870
viola,108,156.851
cello,108,156.880
violin1,109,157.397
violin2,109,157.368
viola,109,157.382
cello,109,157.381
violin1,110,157.895
violin2,110,157.902
viola,110,157.895
cello,110,157.886
violin1,111,158.427
violin2,111,158.394
viola,111,158.407
cello,111,158.404
violin1,112,158.929
violin2,112,158.921
viola,112,158.914
cello,112,158.935
violin1,113,159.447
violin2,113,159.455
viola,113,159.455
cello,113,159.454
violin1,114,159.978
violin2,114,159.959
viola,114,159.975
cello,114,159.972
violin1,115,160.477
violin2,115,160.473
viola,115,160.498
cello,115,160.481
violin1,116,161.007
violin2,116,160.999
viola,116,160.996
cello,116,161.007
violin1,117,161.531
violin2,117,161.513
viola,117,161.514
cello,117,161.533
violin1,118,162.033
violin2,118,162.045
viola,118,162.044
cello,118,162.047
violin1,119,162.593
violin2,119,162.555
viola,119,162.558
cello,119,162.547
violin1,120,163.089
violin2,120,163.075
viola,120,163.079
cello,120,163.099
violin1,121,163.603
violin2,121,163.590
viola,121,163.575
cello,121,163.634
violin1,122,164.121
violin2,122,164.126
viola,122,164.125
cello,122,164.120
violin1,123,164.615
violin2,123,164.642
viola,123,164.636
cello,123,164.656
violin1,124,165.174
violin2,124,165.163
viola,124,165.150
cello,124,165.156
violin1,125,165.670
violin2,125,165.661
viola,125,165.684
cello,125,165.676
violin1,126,166.194
violin2,126,166.196
viola,126,166.206
cello,126,166.210
violin1,127,166.739
violin2,127,166.728
viola,127,166.701
cello,127,166.709
violin1,128,167.269
violin2,128,167.225
viola,128,167.216
cello,128,167.248
violin1,129,167.741
violin2,129,167.754
viola,129,167.757
cello,129,167.784
violin1,130,168.258
violin2,130,168.281
viola,130,168.282
cello,130,168.280
violin1,131,168.789
violin2,131,168.790
viola,131,168.786
cello,131,168.799
violin1,132,169.309
violin2,132,169.314
viola,132,169.303
cello,132,169.311
violin1,133,169.840
violin2,133,169.837
viola,133,169.826
cello,133,169.838
violin1,134,170.352
violin2,134,170.356
viola,134,170.350
cello,134,170.374
violin1,135,170.878
violin2,135,170.864
viola,135,170.870
cello,135,170.869
violin1,136,171.390
violin2,136,171.393
viola,136,171.372
cello,136,171.387
violin1,137,171.901
violin2,137,171.921
viola,137,171.892
cello,137,171.916
violin1,138,172.444
violin2,138,172.449
viola,138,172.413
cello,138,172.444
violin1,139,172.960
violin2,139,172.961
viola,139,172.949
cello,139,172.964
violin1,140,173.493
violin2,140,173.464
viola,140,173.495
cello,140,173.462
violin1,141,173.995
violin2,141,173.979
viola,141,173.982
cello,141,173.997
violin1,142,174.507
violin2,142,174.495
viola,142,174.520
cello,142,174.527
violin1,143,175.040
violin2,143,175.039
viola,143,175.025
cello,143,175.041
violin1,144,175.557
violin2,144,175.544
viola,144,175.551
cello,144,175.550
violin1,145,176.091
violin2,145,176.044
viola,145,176.069
cello,145,176.073
violin1,146,176.605
violin2,146,176.595
viola,146,176.587
cello,146,176.605
violin1,147,177.125
violin2,147,177.096
viola,147,177.119
cello,147,177.124
violin1,148,177.640
violin2,148,177.613
viola,148,177.616
cello,148,177.633
violin1,149,178.147
violin2,149,178.129
viola,149,178.145
cello,149,178.145
violin1,150,178.684
violin2,150,178.661
viola,150,178.650
cello,150,178.655
violin1,151,179.183
violin2,151,179.186
viola,151,179.171
cello,151,179.163
violin1,152,179.710
violin2,152,179.692
viola,152,179.686
cello,152,179.718
violin1,153,180.202
violin2,153,180.205
viola,153,180.227
cello,153,180.223
violin1,154,180.746
violin2,154,180.738
viola,154,180.730
cello,154,180.753
violin1,155,181.255
violin2,155,181.260
viola,155,181.250
cello,155,181.267
violin1,156,181.802
violin2,156,181.772
viola,156,181.790
cello,156,181.789
violin1,157,182.307
violin2,157,182.302
viola,157,182.294
cello,157,182.297
violin1,158,182.820
violin2,158,182.815
viola,158,182.824
cello,158,182.827
violin1,159,183.345
violin2,159,183.355
viola,159,183.353
cello,159,183.320
violin1,160,183.856
violin2,160,183.866
viola,160,183.858
cello,160,183.861
violin1,161,184.387
violin2,161,184.371
viola,161,184.377
cello,161,184.362
violin1,162,184.883
violin2,162,184.896
viola,162,184.887
cello,162,184.901
violin1,163,185.386
violin2,163,185.420
viola,163,185.411
cello,163,185.415
violin1,164,185.937
violin2,164,185.915
viola,164,185.924
cello,164,185.918
violin1,165,186.445
violin2,165,186.441
viola,165,186.434
cello,165,186.429
violin1,166,186.948
violin2,166,186.956
viola,166,186.965
cello,166,186.953
violin1,167,187.496
violin2,167,187.447
viola,167,187.476
cello,167,187.467
violin1,168,187.992
violin2,168,187.994
viola,168,187.998
cello,168,187.998
violin1,169,188.530
violin2,169,188.519
viola,169,188.509
cello,169,188.502
violin1,170,189.026
violin2,170,189.037
viola,170,189.029
cello,170,189.020
violin1,171,189.559
violin2,171,189.557
viola,171,189.536
cello,171,189.553
violin1,172,190.078
violin2,172,190.082
viola,172,190.078
cello,172,190.079
violin1,173,190.583
violin2,173,190.603
viola,173,190.588
cello,173,190.591
violin1,174,191.131
violin2,174,191.122
viola,174,191.097
cello,174,191.112
violin1,175,191.641
violin2,175,191.632
viola,175,191.630
cello,175,191.649
violin1,176,192.156
violin2,176,192.139
viola,176,192.170
cello,176,192.142
violin1,177,192.676
violin2,177,192.678
viola,177,192.659
cello,177,192.690
violin1,178,193.197
violin2,178,193.174
viola,178,193.179
cello,178,193.189
violin1,179,193.729
violin2,179,193.719
viola,179,193.706
cello,179,193.695
violin1,180,194.239
violin2,180,194.233
viola,180,194.238
cello,180,194.249
violin1,181,194.752
violin2,181,194.747
viola,181,194.767
cello,181,194.745
violin1,182,195.274
violin2,182,195.279
viola,182,195.255
cello,182,195.277
violin1,183,195.791
violin2,183,195.778
viola,183,195.780
cello,183,195.781
violin1,184,196.311
violin2,184,196.305
viola,184,196.301
cello,184,196.329
violin1,185,196.826
violin2,185,196.831
viola,185,196.817
cello,185,196.837
violin1,186,197.314
violin2,186,197.350
viola,186,197.348
cello,186,197.354
violin1,187,197.859
violin2,187,197.875
viola,187,197.829
cello,187,197.851
violin1,188,198.385
violin2,188,198.365
viola,188,198.365
cello,188,198.356
violin1,189,198.908
violin2,189,198.871
viola,189,198.873
cello,189,198.905
violin1,190,199.400
violin2,190,199.415
viola,190,199.410
cello,190,199.418
violin1,191,199.944
violin2,191,199.925
viola,191,199.924
cello,191,199.936
violin1,192,200.439
violin2,192,200.447
viola,192,200.453
cello,192,200.448
