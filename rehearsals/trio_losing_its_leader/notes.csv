player,beat,seconds
violin,1,0.998
viola,1,0.998
cello,1,0.993
violin,2,1.499
viola,2,1.528
cello,2,1.527
violin,3,1.992
viola,3,2.019
cello,3,2.028
violin,4,2.502
viola,4,2.515
cello,4,2.509
violin,5,3.011
viola,5,3.006
cello,5,3.047
violin,6,3.507
viola,6,3.535
cello,6,3.545
violin,7,4.025
viola,7,4.060
cello,7,4.042
violin,8,4.524
viola,8,4.567
cello,8,4.569
violin,9,5.008
viola,9,5.071
cello,9,5.087
violin,10,5.514
viola,10,5.545
cello,10,5.554
violin,11,6.022
viola,11,6.038
cello,11,6.039
violin,12,6.505
viola,12,6.559
cello,12,6.544
violin,13,7.005
viola,13,7.054
cello,13,7.048
violin,14,7.503
viola,14,7.557
cello,14,7.544
violin,15,8.001
viola,15,8.024
cello,15,8.037
violin,16,8.507
viola,16,8.530
cello,16,8.546
violin,17,8.990
viola,17,9.046
cello,17,9.009
violin,18,9.485
viola,18,9.531
cello,18,9.500
violin,19,9.994
viola,19,10.027
cello,19,10.013
violin,20,10.483
viola,20,10.524
cello,20,10.514
violin,21,11.000
viola,21,11.034
cello,21,11.006
violin,22,11.486
viola,22,11.542
cello,22,11.521
violin,23,11.978
viola,23,12.029
cello,23,12.015
violin,24,12.459
viola,24,12.549
cello,24,12.517
violin,25,12.981
viola,25,13.007
cello,25,13.014
violin,26,13.480
viola,26,13.503
cello,26,13.505
violin,27,13.987
viola,27,13.993
cello,27,14.021
violin,28,14.477
viola,28,14.513
cello,28,14.527
violin,29,14.975
viola,29,15.034
cello,29,15.007
violin,30,15.484
viola,30,15.526
cello,30,15.511
violin,31,15.988
viola,31,16.032
cello,31,16.016
violin,32,16.476
viola,32,16.526
cello,32,16.529
violin,33,16.986
viola,33,17.023
cello,33,16.998
violin,34,17.472
viola,34,17.499
cello,34,17.504
violin,35,17.974
viola,35,17.996
cello,35,18.016
violin,36,18.462
viola,36,18.526
cello,36,18.506
violin,37,18.947
viola,37,19.018
cello,37,19.007
violin,38,19.428
viola,38,19.483
cello,38,19.491
violin,39,19.939
viola,39,19.969
cello,39,19.985
violin,40,20.448
viola,40,20.482
cello,40,20.487
violin,41,20.948
viola,41,20.991
cello,41,20.986
violin,42,21.432
viola,42,21.474
cello,42,21.499
violin,43,21.935
viola,43,21.997
cello,43,21.991
violin,44,22.431
viola,44,22.489
cello,44,22.455
violin,45,22.960
viola,45,22.975
cello,45,22.966
violin,46,23.449
viola,46,23.473
cello,46,23.492
violin,47,23.930
viola,47,23.988
cello,47,23.985
violin,48,24.427
viola,48,24.485
cello,48,24.462
violin,49,24.938
viola,49,24.967
cello,49,24.960
violin,50,25.425
viola,50,25.479
cello,50,25.456
violin,51,25.937
viola,51,25.954
cello,51,25.967
violin,52,26.451
viola,52,26.494
cello,52,26.478
violin,53,26.954
viola,53,26.977
cello,53,26.971
violin,54,27.455
viola,54,27.486
cello,54,27.493
violin,55,27.953
viola,55,27.983
cello,55,27.992
violin,56,28.444
viola,56,28.497
cello,56,28.499
violin,57,28.933
viola,57,28.986
cello,57,28.992
violin,58,29.451
viola,58,29.466
cello,58,29.460
violin,59,29.944
viola,59,29.955
cello,59,29.974
violin,60,30.437
viola,60,30.464
cello,60,30.472
violin,61,30.945
viola,61,30.957
cello,61,30.977
violin,62,31.446
viola,62,31.478
cello,62,31.487
violin,63,31.948
viola,63,31.987
cello,63,31.996
violin,64,32.442
viola,64,32.499
cello,64,32.485
violin,65,32.922
viola,65,32.985
cello,65,33.001
violin,66,33.477
viola,66,33.495
cello,66,33.502
violin,67,33.998
viola,67,34.007
cello,67,34.021
violin,68,34.532
viola,68,34.528
cello,68,34.522
violin,69,35.063
viola,69,35.032
cello,69,35.039
violin,70,35.564
viola,70,35.559
cello,70,35.568
violin,71,36.078
viola,71,36.067
cello,71,36.064
violin,72,36.568
viola,72,36.597
cello,72,36.591
violin,73,37.096
viola,73,37.106
cello,73,37.112
violin,74,37.625
viola,74,37.636
cello,74,37.630
violin,75,38.138
viola,75,38.152
cello,75,38.157
violin,76,38.662
viola,76,38.657
cello,76,38.648
violin,77,39.167
viola,77,39.177
cello,77,39.168
violin,78,39.703
viola,78,39.678
cello,78,39.673
violin,79,40.173
viola,79,40.193
cello,79,40.205
violin,80,40.698
viola,80,40.721
cello,80,40.710
violin,81,41.188
viola,81,41.238
cello,81,41.215
violin,82,41.724
viola,82,41.734
cello,82,41.728
violin,83,42.254
viola,83,42.246
cello,83,42.232
violin,84,42.749
viola,84,42.752
cello,84,42.757
violin,85,43.276
viola,85,43.253
cello,85,43.264
violin,86,43.788
viola,86,43.767
cello,86,43.809
violin,87,44.311
viola,87,44.277
cello,87,44.300
violin,88,44.809
viola,88,44.800
cello,88,44.799
violin,89,45.322
viola,89,45.311
cello,89,45.311
violin,90,45.842
viola,90,45.831
cello,90,45.841
violin,91,46.366
viola,91,46.354
cello,91,46.354
violin,92,46.864
viola,92,46.836
cello,92,46.868
violin,93,47.358
viola,93,47.359
cello,93,47.369
violin,94,47.873
viola,94,47.891
cello,94,47.886
violin,95,48.409
viola,95,48.370
cello,95,48.391
violin,96,48.899
viola,96,48.891
cello,96,48.930
violin,97,49.403
viola,97,49.416
cello,97,49.394
violin,98,49.926
viola,98,49.941
cello,98,49.919
violin,99,50.441
viola,99,50.446
cello,99,50.459
violin,100,50.975
viola,100,50.970
cello,100,50.971
violin,101,51.492
viola,101,51.487
cello,101,51.478
violin,102,52.017
viola,102,51.998
cello,102,52.008
violin,103,52.528
viola,103,52.503
cello,103,52.516
violin,104,53.049
viola,104,53.007
cello,104,53.017
violin,105,53.551
viola,105,53.555
cello,105,53.563
violin,106,54.069
viola,106,54.047
cello,106,54.083
violin,107,54.593
viola,107,54.551
cello,107,54.587
violin,108,55.094
viola,108,55.089
cello,108,55.114
violin,109,55.596
viola,109,55.594
cello,109,55.627
violin,110,56.132
viola,110,56.127
cello,110,56.119
violin,111,56.633
viola,111,56.631
cello,111,56.652
violin,112,57.154
viola,112,57.152
cello,112,57.167
violin,113,57.670
viola,113,57.673
cello,113,57.669
violin,114,58.197
viola,114,58.178
cello,114,58.178
violin,115,58.693
viola,115,58.683
cello,115,58.705
violin,116,59.194
viola,116,59.179
cello,116,59.220
violin,117,59.728
viola,117,59.734
cello,117,59.735
violin,118,60.255
viola,118,60.239
cello,118,60.229
violin,119,60.758
viola,119,60.761
cello,119,60.738
violin,120,61.261
viola,120,61.275
cello,120,61.261
violin,121,61.791
viola,121,61.786
cello,121,61.766
violin,122,62.307
viola,122,62.300
cello,122,62.301
violin,123,62.801
viola,123,62.815
cello,123,62.792
violin,124,63.328
viola,124,63.307
cello,124,63.329
violin,125,63.840
viola,125,63.843
cello,125,63.842
violin,126,64.330
viola,126,64.337
cello,126,64.362
violin,127,64.830
viola,127,64.860
cello,127,64.859
violin,128,65.359
viola,128,65.377
cello,128,65.361
