player,beat,seconds
violin,1,10.001
viola,1,10.003
cello,1,9.994
violin,2,10.512
viola,2,10.503
cello,2,10.550
violin,3,11.029
viola,3,11.043
cello,3,11.060
violin,4,11.556
viola,4,11.567
cello,4,11.593
violin,5,12.095
viola,5,12.078
cello,5,12.097
violin,6,12.623
viola,6,12.617
cello,6,12.630
violin,7,13.132
viola,7,13.155
cello,7,13.166
violin,8,13.672
viola,8,13.692
cello,8,13.712
violin,9,14.186
viola,9,14.211
cello,9,14.216
violin,10,14.734
viola,10,14.736
cello,10,14.742
violin,11,15.271
viola,11,15.277
cello,11,15.275
violin,12,15.792
viola,12,15.789
cello,12,15.807
violin,13,16.319
viola,13,16.319
cello,13,16.342
violin,14,16.854
viola,14,16.845
cello,14,16.849
violin,15,17.362
viola,15,17.356
cello,15,17.396
violin,16,17.895
viola,16,17.893
cello,16,17.899
violin,17,18.418
viola,17,18.415
cello,17,18.421
violin,18,18.939
viola,18,18.945
cello,18,18.945
violin,19,19.460
viola,19,19.466
cello,19,19.464
violin,20,20.002
viola,20,19.986
cello,20,20.016
violin,21,20.511
viola,21,20.520
cello,21,20.540
violin,22,21.025
viola,22,21.037
cello,22,21.062
violin,23,21.534
viola,23,21.564
cello,23,21.573
violin,24,22.069
viola,24,22.087
cello,24,22.095
violin,25,22.617
viola,25,22.617
cello,25,22.607
violin,26,23.112
viola,26,23.133
cello,26,23.143
violin,27,23.639
viola,27,23.645
cello,27,23.651
violin,28,24.170
viola,28,24.181
cello,28,24.153
violin,29,24.681
viola,29,24.691
cello,29,24.695
violin,30,25.211
viola,30,25.211
cello,30,25.229
violin,31,25.728
viola,31,25.731
cello,31,25.745
violin,32,26.258
viola,32,26.253
cello,32,26.262
violin,33,26.795
viola,33,26.776
cello,33,26.781
violin,34,27.298
viola,34,27.309
cello,34,27.304
violin,35,27.811
viola,35,27.804
cello,35,27.849
violin,36,28.348
viola,36,28.341
cello,36,28.335
violin,37,28.854
viola,37,28.849
cello,37,28.902
violin,38,29.383
viola,38,29.373
cello,38,29.402
violin,39,29.915
viola,39,29.925
cello,39,29.928
violin,40,30.442
viola,40,30.444
cello,40,30.458
violin,41,30.958
viola,41,30.957
cello,41,30.975
violin,42,31.484
viola,42,31.479
cello,42,31.481
violin,43,32.000
viola,43,32.019
cello,43,32.000
violin,44,32.534
viola,44,32.517
cello,44,32.531
violin,45,33.049
viola,45,33.024
cello,45,33.058
violin,46,33.568
viola,46,33.559
cello,46,33.577
violin,47,34.105
viola,47,34.072
cello,47,34.088
violin,48,34.609
viola,48,34.595
cello,48,34.622
violin,49,35.109
viola,49,35.140
cello,49,35.140
violin,50,35.664
viola,50,35.643
cello,50,35.680
violin,51,36.193
viola,51,36.186
cello,51,36.193
violin,52,36.690
viola,52,36.718
cello,52,36.732
violin,53,37.235
viola,53,37.254
cello,53,37.254
violin,54,37.759
viola,54,37.770
cello,54,37.786
violin,55,38.289
viola,55,38.293
cello,55,38.308
violin,56,38.829
viola,56,38.798
cello,56,38.811
violin,57,39.312
viola,57,39.334
cello,57,39.317
violin,58,39.847
viola,58,39.841
cello,58,39.860
violin,59,40.371
viola,59,40.362
cello,59,40.398
violin,60,40.890
viola,60,40.887
cello,60,40.920
violin,61,41.422
viola,61,41.440
cello,61,41.434
violin,62,41.960
viola,62,41.960
cello,62,41.980
violin,63,42.481
viola,63,42.479
cello,63,42.510
violin,64,43.008
viola,64,43.015
cello,64,43.007
violin,65,43.537
viola,65,43.497
cello,65,43.549
violin,66,44.042
viola,66,44.058
cello,66,44.056
violin,67,44.583
viola,67,44.556
cello,67,44.594
violin,68,45.122
viola,68,45.086
cello,68,45.125
violin,69,45.647
viola,69,45.621
cello,69,45.633
violin,70,46.153
viola,70,46.170
cello,70,46.175
violin,71,46.678
viola,71,46.671
cello,71,46.707
violin,72,47.203
viola,72,47.207
cello,72,47.212
violin,73,47.711
viola,73,47.717
cello,73,47.756
violin,74,48.257
viola,74,48.242
cello,74,48.267
violin,75,48.772
viola,75,48.775
cello,75,48.786
violin,76,49.310
viola,76,49.288
cello,76,49.291
violin,77,49.818
viola,77,49.827
cello,77,49.838
violin,78,50.344
viola,78,50.334
cello,78,50.366
violin,79,50.870
viola,79,50.891
cello,79,50.869
violin,80,51.390
viola,80,51.390
cello,80,51.416
violin,81,51.915
viola,81,51.928
cello,81,51.935
violin,82,52.448
viola,82,52.440
cello,82,52.452
violin,83,52.946
viola,83,52.976
cello,83,52.979
violin,84,53.487
viola,84,53.468
cello,84,53.513
violin,85,54.032
viola,85,54.019
cello,85,54.043
violin,86,54.536
viola,86,54.548
cello,86,54.565
violin,87,55.077
viola,87,55.080
cello,87,55.091
violin,88,55.601
viola,88,55.598
cello,88,55.625
violin,89,56.119
viola,89,56.132
cello,89,56.128
violin,90,56.631
viola,90,56.645
cello,90,56.647
violin,91,57.165
viola,91,57.166
cello,91,57.194
violin,92,57.686
viola,92,57.691
cello,92,57.703
violin,93,58.202
viola,93,58.225
cello,93,58.250
violin,94,58.746
viola,94,58.737
cello,94,58.759
violin,95,59.244
viola,95,59.271
cello,95,59.285
violin,96,59.819
viola,96,59.779
cello,96,59.788
violin,97,60.319
viola,97,60.313
cello,97,60.331
violin,98,60.829
viola,98,60.852
cello,98,60.844
violin,99,61.359
viola,99,61.353
cello,99,61.386
violin,100,61.903
viola,100,61.894
cello,100,61.890
violin,101,62.414
viola,101,62.422
cello,101,62.419
violin,102,62.939
viola,102,62.946
cello,102,62.961
violin,103,63.459
viola,103,63.468
cello,103,63.491
violin,104,63.993
viola,104,63.998
cello,104,64.010
violin,105,64.513
viola,105,64.535
cello,105,64.541
violin,106,65.046
viola,106,65.059
cello,106,65.072
violin,107,65.602
viola,107,65.577
cello,107,65.595
violin,108,66.115
viola,108,66.107
cello,108,66.134
violin,109,66.642
viola,109,66.627
cello,109,66.677
violin,110,67.173
viola,110,67.169
cello,110,67.177
violin,111,67.682
viola,111,67.677
cello,111,67.720
violin,112,68.226
viola,112,68.190
cello,112,68.253
violin,113,68.742
viola,113,68.750
cello,113,68.739
violin,114,69.264
viola,114,69.242
cello,114,69.276
violin,115,69.770
viola,115,69.793
cello,115,69.807
violin,116,70.293
viola,116,70.312
cello,116,70.334
violin,117,70.829
viola,117,70.821
cello,117,70.865
violin,118,71.358
viola,118,71.349
cello,118,71.363
violin,119,71.886
viola,119,71.856
cello,119,71.892
violin,120,72.395
viola,120,72.412
cello,120,72.420
violin,121,72.928
viola,121,72.947
cello,121,72.946
violin,122,73.463
viola,122,73.462
cello,122,73.466
violin,123,73.999
viola,123,73.981
cello,123,73.996
violin,124,74.496
viola,124,74.499
cello,124,74.523
violin,125,75.021
viola,125,75.021
cello,125,75.030
violin,126,75.558
viola,126,75.535
cello,126,75.579
violin,127,76.079
viola,127,76.072
cello,127,76.105
violin,128,76.625
viola,128,76.602
cello,128,76.626
violin,129,77.114
viola,129,77.135
cello,129,77.152
violin,130,77.635
viola,130,77.638
cello,130,77.667
violin,131,78.165
viola,131,78.163
cello,131,78.186
violin,132,78.702
viola,132,78.689
cello,132,78.690
violin,133,79.204
viola,133,79.226
cello,133,79.220
violin,134,79.724
viola,134,79.722
cello,134,79.761
violin,135,80.261
viola,135,80.239
cello,135,80.291
violin,136,80.774
viola,136,80.767
cello,136,80.809
violin,137,81.333
viola,137,81.288
cello,137,81.328
violin,138,81.847
viola,138,81.826
cello,138,81.859
violin,139,82.361
viola,139,82.362
cello,139,82.377
violin,140,82.896
viola,140,82.876
cello,140,82.919
violin,141,83.406
viola,141,83.417
cello,141,83.436
violin,142,83.953
viola,142,83.940
cello,142,83.965
violin,143,84.479
viola,143,84.468
cello,143,84.490
violin,144,84.987
viola,144,85.008
cello,144,85.015
violin,145,85.520
viola,145,85.526
cello,145,85.546
violin,146,86.042
viola,146,86.059
cello,146,86.071
violin,147,86.591
viola,147,86.592
cello,147,86.584
violin,148,87.131
viola,148,87.088
cello,148,87.140
violin,149,87.637
viola,149,87.632
cello,149,87.657
violin,150,88.169
viola,150,88.165
cello,150,88.163
violin,151,88.688
viola,151,88.676
cello,151,88.714
violin,152,89.222
viola,152,89.205
cello,152,89.218
violin,153,89.733
viola,153,89.734
cello,153,89.741
violin,154,90.265
viola,154,90.248
cello,154,90.259
violin,155,90.772
viola,155,90.787
cello,155,90.794
violin,156,91.300
viola,156,91.277
cello,156,91.318
violin,157,91.832
viola,157,91.832
cello,157,91.839
violin,158,92.345
viola,158,92.342
cello,158,92.385
violin,159,92.867
viola,159,92.891
cello,159,92.913
violin,160,93.422
viola,160,93.405
cello,160,93.410
