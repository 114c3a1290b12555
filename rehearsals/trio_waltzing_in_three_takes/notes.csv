player,beat,seconds
violin,1,10.001
viola,1,9.996
cello,1,10.000
violin,2,10.504
viola,2,10.463
cello,2,10.464
violin,3,11.022
viola,3,10.989
cello,3,11.008
violin,4,11.511
viola,4,11.486
cello,4,11.527
violin,5,12.027
viola,5,11.966
cello,5,12.000
violin,6,12.538
viola,6,12.518
cello,6,12.528
violin,7,13.036
viola,7,13.017
cello,7,13.043
violin,8,13.546
viola,8,13.489
cello,8,13.509
violin,9,14.034
viola,9,14.034
cello,9,14.035
violin,10,14.573
viola,10,14.528
cello,10,14.546
violin,11,15.090
viola,11,15.021
cello,11,15.005
violin,12,15.558
viola,12,15.557
cello,12,15.571
violin,13,16.094
viola,13,16.063
cello,13,16.085
violin,14,16.614
viola,14,16.542
cello,14,16.551
violin,15,17.116
viola,15,17.098
cello,15,17.096
violin,16,17.626
viola,16,17.609
cello,16,17.617
violin,17,18.142
viola,17,18.095
cello,17,18.088
violin,18,18.643
viola,18,18.613
cello,18,18.636
violin,19,19.148
viola,19,19.127
cello,19,19.137
violin,20,19.662
viola,20,19.611
cello,20,19.615
violin,21,20.146
viola,21,20.137
cello,21,20.166
violin,22,20.684
viola,22,20.663
cello,22,20.643
violin,23,21.186
viola,23,21.138
cello,23,21.135
violin,24,21.698
viola,24,21.673
cello,24,21.671
violin,25,22.190
viola,25,22.168
cello,25,22.193
violin,26,22.740
viola,26,22.660
cello,26,22.660
violin,27,23.242
viola,27,23.218
cello,27,23.215
violin,28,23.745
viola,28,23.723
cello,28,23.716
violin,29,24.272
viola,29,24.190
cello,29,24.198
violin,30,24.751
viola,30,24.736
cello,30,24.752
violin,31,25.270
viola,31,25.242
cello,31,25.264
violin,32,25.785
viola,32,25.733
cello,32,25.733
violin,33,26.276
viola,33,26.283
cello,33,26.280
violin,34,26.789
viola,34,26.784
cello,34,26.792
violin,35,27.324
viola,35,27.259
cello,35,27.271
violin,36,27.809
viola,36,27.801
cello,36,27.811
violin,37,28.340
viola,37,28.305
cello,37,28.312
violin,38,28.883
viola,38,28.800
cello,38,28.798
violin,39,29.372
viola,39,29.353
cello,39,29.339
violin,40,29.870
viola,40,29.853
cello,40,29.870
violin,41,30.397
viola,41,30.336
cello,41,30.335
violin,42,30.902
viola,42,30.890
cello,42,30.901
violin,43,31.430
viola,43,31.412
cello,43,31.415
violin,44,31.940
viola,44,31.855
cello,44,31.903
violin,45,32.441
viola,45,32.410
cello,45,32.412
violin,46,32.947
viola,46,32.920
cello,46,32.952
violin,47,33.478
viola,47,33.417
cello,47,33.419
violin,48,33.971
viola,48,33.952
cello,48,33.978
violin,49,34.505
viola,49,34.466
cello,49,34.476
violin,50,35.025
viola,50,34.943
cello,50,34.948
violin,51,35.515
viola,51,35.517
cello,51,35.505
violin,52,36.055
viola,52,36.020
cello,52,36.009
violin,53,36.533
viola,53,36.503
cello,53,36.512
violin,54,37.051
viola,54,37.034
cello,54,37.050
violin,55,37.559
viola,55,37.547
cello,55,37.555
violin,56,38.102
viola,56,38.014
cello,56,38.035
violin,57,38.587
viola,57,38.571
cello,57,38.595
violin,58,39.105
viola,58,39.083
cello,58,39.076
violin,59,39.631
viola,59,39.564
cello,59,39.549
violin,60,40.136
viola,60,40.114
cello,60,40.125
violin,1,1010.004
viola,1,1010.002
cello,1,1009.994
violin,2,1010.502
viola,2,1010.504
cello,2,1010.499
violin,3,1011.019
viola,3,1011.048
cello,3,1011.052
violin,4,1011.553
viola,4,1011.545
cello,4,1011.561
violin,5,1012.080
viola,5,1012.037
cello,5,1012.030
violin,6,1012.564
viola,6,1012.591
cello,6,1012.577
violin,7,1013.096
viola,7,1013.095
cello,7,1013.130
violin,8,1013.615
viola,8,1013.600
cello,8,1013.604
violin,9,1014.119
viola,9,1014.149
cello,9,1014.159
violin,10,1014.657
viola,10,1014.649
cello,10,1014.646
violin,11,1015.182
viola,11,1015.128
cello,11,1015.134
violin,12,1015.670
viola,12,1015.683
cello,12,1015.697
violin,13,1016.187
viola,13,1016.206
cello,13,1016.207
violin,14,1016.723
viola,14,1016.688
cello,14,1016.656
violin,15,1017.185
viola,15,1017.242
cello,15,1017.251
violin,16,1017.733
viola,16,1017.732
cello,16,1017.761
violin,17,1018.274
viola,17,1018.240
cello,17,1018.222
violin,18,1018.769
viola,18,1018.798
cello,18,1018.786
violin,19,1019.301
viola,19,1019.304
cello,19,1019.314
violin,20,1019.809
viola,20,1019.804
cello,20,1019.793
violin,21,1020.336
viola,21,1020.342
cello,21,1020.344
violin,22,1020.853
viola,22,1020.879
cello,22,1020.862
violin,23,1021.381
viola,23,1021.366
cello,23,1021.362
violin,24,1021.882
viola,24,1021.909
cello,24,1021.933
violin,25,1022.415
viola,25,1022.437
cello,25,1022.430
violin,26,1022.950
viola,26,1022.920
cello,26,1022.916
violin,27,1023.447
viola,27,1023.493
cello,27,1023.464
violin,28,1023.996
viola,28,1023.984
cello,28,1023.981
violin,29,1024.514
viola,29,1024.463
cello,29,1024.474
violin,30,1025.007
viola,30,1025.027
cello,30,1025.024
violin,31,1025.527
viola,31,1025.540
cello,31,1025.534
violin,32,1026.058
viola,32,1026.039
cello,32,1026.015
violin,33,1026.569
viola,33,1026.572
cello,33,1026.575
violin,34,1027.073
viola,34,1027.084
cello,34,1027.080
violin,35,1027.605
viola,35,1027.566
cello,35,1027.555
violin,36,1028.112
viola,36,1028.132
cello,36,1028.109
violin,37,1028.637
viola,37,1028.643
cello,37,1028.609
violin,38,1029.159
viola,38,1029.130
cello,38,1029.114
violin,39,1029.671
viola,39,1029.668
cello,39,1029.682
violin,40,1030.193
viola,40,1030.184
cello,40,1030.199
violin,41,1030.696
viola,41,1030.666
cello,41,1030.689
violin,42,1031.192
viola,42,1031.239
cello,42,1031.212
violin,43,1031.715
viola,43,1031.756
cello,43,1031.737
violin,44,1032.254
viola,44,1032.233
cello,44,1032.225
violin,45,1032.761
viola,45,1032.789
cello,45,1032.764
violin,46,1033.291
viola,46,1033.298
cello,46,1033.269
violin,47,1033.806
viola,47,1033.767
cello,47,1033.771
violin,48,1034.301
viola,48,1034.316
cello,48,1034.344
violin,49,1034.820
viola,49,1034.843
cello,49,1034.833
violin,50,1035.342
viola,50,1035.298
cello,50,1035.302
violin,51,1035.864
viola,51,1035.863
cello,51,1035.866
violin,52,1036.367
viola,52,1036.375
cello,52,1036.372
violin,53,1036.890
viola,53,1036.866
cello,53,1036.862
violin,54,1037.380
viola,54,1037.420
cello,54,1037.395
violin,55,1037.910
viola,55,1037.916
cello,55,1037.901
violin,56,1038.427
viola,56,1038.394
cello,56,1038.374
violin,57,1038.918
viola,57,1038.938
cello,57,1038.946
violin,58,1039.463
viola,58,1039.445
cello,58,1039.440
violin,59,1039.952
viola,59,1039.930
cello,59,1039.918
violin,60,1040.436
viola,60,1040.478
cello,60,1040.489
violin,1,2010.001
viola,1,2009.999
cello,1,2010.000
violin,2,2010.514
viola,2,2010.489
cello,2,2010.490
violin,3,2011.037
viola,3,2011.020
cello,3,2011.050
violin,4,2011.545
viola,4,2011.557
cello,4,2011.559
violin,5,2012.058
viola,5,2012.010
cello,5,2012.044
violin,6,2012.558
viola,6,2012.558
cello,6,2012.592
violin,7,2013.059
viola,7,2013.064
cello,7,2013.116
violin,8,2013.585
viola,8,2013.548
cello,8,2013.580
violin,9,2014.085
viola,9,2014.095
cello,9,2014.122
violin,10,2014.616
viola,10,2014.627
cello,10,2014.647
violin,11,2015.137
viola,11,2015.106
cello,11,2015.142
violin,12,2015.622
viola,12,2015.670
cello,12,2015.689
violin,13,2016.175
viola,13,2016.184
cello,13,2016.196
violin,14,2016.678
viola,14,2016.667
cello,14,2016.690
violin,15,2017.198
viola,15,2017.220
cello,15,2017.261
violin,16,2017.723
viola,16,2017.733
cello,16,2017.766
violin,17,2018.239
viola,17,2018.211
cello,17,2018.248
violin,18,2018.754
viola,18,2018.769
cello,18,2018.806
violin,19,2019.279
viola,19,2019.273
cello,19,2019.307
violin,20,2019.793
viola,20,2019.760
cello,20,2019.780
violin,21,2020.278
viola,21,2020.326
cello,21,2020.339
violin,22,2020.803
viola,22,2020.796
cello,22,2020.834
violin,23,2021.303
viola,23,2021.277
cello,23,2021.334
violin,24,2021.816
viola,24,2021.843
cello,24,2021.880
violin,25,2022.349
viola,25,2022.354
cello,25,2022.353
violin,26,2022.835
viola,26,2022.816
cello,26,2022.850
violin,27,2023.342
viola,27,2023.352
cello,27,2023.400
violin,28,2023.865
viola,28,2023.867
cello,28,2023.904
violin,29,2024.400
viola,29,2024.351
cello,29,2024.369
violin,30,2024.887
viola,30,2024.905
cello,30,2024.910
violin,31,2025.404
viola,31,2025.398
cello,31,2025.454
violin,32,2025.958
viola,32,2025.894
cello,32,2025.912
violin,33,2026.452
viola,33,2026.452
cello,33,2026.474
violin,34,2026.973
viola,34,2026.947
cello,34,2026.993
violin,35,2027.475
viola,35,2027.436
cello,35,2027.487
violin,36,2027.966
viola,36,2027.999
cello,36,2028.037
violin,37,2028.513
viola,37,2028.487
cello,37,2028.544
violin,38,2029.034
viola,38,2029.002
cello,38,2029.025
violin,39,2029.529
viola,39,2029.546
cello,39,2029.574
violin,40,2030.045
viola,40,2030.052
cello,40,2030.098
violin,41,2030.573
viola,41,2030.539
cello,41,2030.575
violin,42,2031.085
viola,42,2031.092
cello,42,2031.133
violin,43,2031.594
viola,43,2031.608
cello,43,2031.637
violin,44,2032.095
viola,44,2032.091
cello,44,2032.108
violin,45,2032.608
viola,45,2032.613
cello,45,2032.671
violin,46,2033.142
viola,46,2033.128
cello,46,2033.151
violin,47,2033.640
viola,47,2033.623
cello,47,2033.663
violin,48,2034.164
viola,48,2034.197
cello,48,2034.201
violin,49,2034.677
viola,49,2034.690
cello,49,2034.709
violin,50,2035.209
viola,50,2035.166
cello,50,2035.220
violin,51,2035.732
viola,51,2035.743
cello,51,2035.756
violin,52,2036.255
viola,52,2036.252
cello,52,2036.272
violin,53,2036.781
viola,53,2036.745
cello,53,2036.747
violin,54,2037.252
viola,54,2037.283
cello,54,2037.312
violin,55,2037.787
viola,55,2037.804
cello,55,2037.813
violin,56,2038.317
viola,56,2038.289
cello,56,2038.298
violin,57,2038.816
viola,57,2038.840
cello,57,2038.853
violin,58,2039.342
viola,58,2039.338
cello,58,2039.351
violin,59,2039.844
viola,59,2039.842
cello,59,2039.821
violin,60,2040.345
viola,60,2040.352
cello,60,2040.385
