player,beat,seconds
violin,1,1.0130
cello,1,1.0130
violin,2,1.5271
cello,2,1.5219
violin,3,2.0553
cello,3,2.0356
violin,4,2.5627
cello,4,2.5528
violin,5,3.0886
cello,5,3.0878
violin,6,3.6289
cello,6,3.5995
violin,7,4.1344
cello,7,4.1281
violin,8,4.6445
cello,8,4.6453
violin,9,5.1743
cello,9,5.1649
violin,10,5.7000
cello,10,5.6650
violin,11,6.2211
cello,11,6.1851
violin,12,6.7173
cello,12,6.6865
violin,13,7.2242
cello,13,7.1945
violin,14,7.7401
cello,14,7.6963
violin,15,8.2428
cello,15,8.2170
violin,16,8.7537
cello,16,8.7437
violin,17,9.2627
cello,17,9.2665
violin,18,9.7860
cello,18,9.7745
violin,19,10.3222
cello,19,10.2913
violin,20,10.8115
cello,20,10.8130
violin,21,11.3481
cello,21,11.3092
violin,22,11.8167
cello,22,11.8269
violin,23,12.3527
cello,23,12.3478
violin,24,12.8822
cello,24,12.8388
violin,25,13.3746
cello,25,13.3498
violin,26,13.9016
cello,26,13.8732
violin,27,14.3946
cello,27,14.3920
violin,28,14.9056
cello,28,14.8964
violin,29,15.4354
cello,29,15.4138
violin,30,15.9567
cello,30,15.9096
violin,31,16.4441
cello,31,16.4533
violin,32,16.9808
cello,32,16.9604
violin,33,17.5020
cello,33,17.4865
violin,34,18.0246
cello,34,18.0115
violin,35,18.5369
cello,35,18.5147
violin,36,19.0560
cello,36,19.0303
violin,37,19.5791
cello,37,19.5596
violin,38,20.0779
cello,38,20.0632
violin,39,20.6043
cello,39,20.5922
violin,40,21.1157
cello,40,21.0966
violin,41,21.6307
cello,41,21.5974
violin,42,22.1192
cello,42,22.1234
violin,43,22.6629
cello,43,22.6320
violin,44,23.1528
cello,44,23.1735
violin,45,23.6979
cello,45,23.6638
violin,46,24.2020
cello,46,24.1755
violin,47,24.7040
cello,47,24.6902
violin,48,25.2118
cello,48,25.1975
violin,49,25.7318
cello,49,25.7247
violin,50,26.2656
cello,50,26.2472
violin,51,26.7698
cello,51,26.7774
violin,52,27.3089
cello,52,27.2939
violin,53,27.8152
cello,53,27.8104
violin,54,28.3509
cello,54,28.3192
violin,55,28.8218
cello,55,28.8452
violin,56,29.3738
cello,56,29.3485
violin,57,29.8814
cello,57,29.8504
violin,58,30.3802
cello,58,30.3748
violin,59,30.9229
cello,59,30.8841
violin,60,31.4233
cello,60,31.4054
violin,61,31.9356
cello,61,31.9022
violin,62,32.4382
cello,62,32.4080
violin,63,32.9514
cello,63,32.9284
violin,64,33.4675
cello,64,33.4443
violin,65,33.9770
cello,65,33.9544
violin,66,34.5036
cello,66,34.4850
violin,67,35.0258
cello,67,34.9993
violin,68,35.5353
cello,68,35.5343
violin,69,36.0404
cello,69,36.0593
violin,70,36.5835
cello,70,36.5786
violin,71,37.1075
cello,71,37.0883
violin,72,37.6084
cello,72,37.5977
violin,73,38.1509
cello,73,38.0958
violin,74,38.6386
cello,74,38.6330
violin,75,39.1531
cello,75,39.1336
violin,76,39.6636
cello,76,39.6538
violin,77,40.1907
cello,77,40.1620
violin,78,40.7052
cello,78,40.6796
violin,79,41.2060
cello,79,41.2110
violin,80,41.7271
cello,80,41.7303
violin,81,42.2593
cello,81,42.2436
violin,82,42.7728
cello,82,42.7568
violin,83,43.2762
cello,83,43.2868
violin,84,43.8228
cello,84,43.8030
violin,85,44.3407
cello,85,44.3110
violin,86,44.8489
cello,86,44.8278
violin,87,45.3655
cello,87,45.3368
violin,88,45.8693
cello,88,45.8573
violin,89,46.3976
cello,89,46.3430
violin,90,46.8759
cello,90,46.8641
violin,91,47.3915
cello,91,47.3628
violin,92,47.9111
cello,92,47.8743
violin,93,48.4164
cello,93,48.3866
violin,94,48.9198
cello,94,48.9035
violin,95,49.4313
cello,95,49.4185
violin,96,49.9554
cello,96,49.9346
violin,97,50.4538
cello,97,50.4598
violin,98,50.9729
cello,98,50.9642
violin,99,51.4883
cello,99,51.4655
violin,100,51.9878
cello,100,51.9812
violin,101,52.5301
cello,101,52.4820
violin,102,53.0188
cello,102,53.0020
violin,103,53.5471
cello,103,53.5297
violin,104,54.0501
cello,104,54.0293
violin,105,54.5643
cello,105,54.5255
violin,106,55.0711
cello,106,55.0467
violin,107,55.5807
cello,107,55.5735
violin,108,56.0941
cello,108,56.0735
violin,109,56.6199
cello,109,56.6020
violin,110,57.1319
cello,110,57.1063
violin,111,57.6450
cello,111,57.6131
violin,112,58.1335
cello,112,58.1233
violin,113,58.6672
cello,113,58.6305
violin,114,59.1720
cello,114,59.1625
violin,115,59.6917
cello,115,59.6692
violin,116,60.2088
cello,116,60.1951
violin,117,60.7311
cello,117,60.7055
violin,118,61.2294
cello,118,61.2108
violin,119,61.7379
cello,119,61.7414
violin,120,62.2691
cello,120,62.2596
violin,121,62.7962
cello,121,62.7736
violin,122,63.3096
cello,122,63.2772
violin,123,63.8287
cello,123,63.8079
violin,124,64.3123
cello,124,64.3082
violin,125,64.8420
cello,125,64.8328
violin,126,65.3539
cello,126,65.3456
violin,127,65.8637
cello,127,65.8635
violin,128,66.3917
cello,128,66.3569
violin,129,66.8907
cello,129,66.8802
violin,130,67.3922
cello,130,67.3787
violin,131,67.9196
cello,131,67.8915
violin,132,68.4219
cello,132,68.3819
violin,133,68.9084
cello,133,68.8924
violin,134,69.4116
cello,134,69.4153
violin,135,69.9337
cello,135,69.9119
violin,136,70.4224
cello,136,70.4279
violin,137,70.9468
cello,137,70.9292
violin,138,71.4800
cello,138,71.4362
violin,139,71.9747
cello,139,71.9487
violin,140,72.4756
cello,140,72.4440
violin,141,72.9837
cello,141,72.9523
violin,142,73.4683
cello,142,73.4699
violin,143,73.9925
cello,143,73.9767
violin,144,74.5072
cello,144,74.4789
violin,145,75.0157
cello,145,75.0040
violin,146,75.5473
cello,146,75.5263
violin,147,76.0447
cello,147,76.0432
violin,148,76.5647
cello,148,76.5358
violin,149,77.0722
cello,149,77.0662
violin,150,77.5998
cello,150,77.5730
violin,151,78.1037
cello,151,78.0669
violin,152,78.5879
cello,152,78.5806
violin,153,79.1130
cello,153,79.0839
violin,154,79.6312
cello,154,79.5985
violin,155,80.1223
cello,155,80.1133
violin,156,80.6515
cello,156,80.6404
violin,157,81.1726
cello,157,81.1648
violin,158,81.7009
cello,158,81.6847
violin,159,82.2139
cello,159,82.1994
violin,160,82.7325
cello,160,82.7145
violin,161,83.2577
cello,161,83.2326
violin,162,83.7799
cello,162,83.7572
violin,163,84.2783
cello,163,84.2733
violin,164,84.8044
cello,164,84.7726
violin,165,85.3017
cello,165,85.2800
violin,166,85.8194
cello,166,85.7940
violin,167,86.3170
cello,167,86.3209
violin,168,86.8346
cello,168,86.8430
violin,169,87.3718
cello,169,87.3535
violin,170,87.8932
cello,170,87.8708
violin,171,88.4133
cello,171,88.3666
violin,172,88.9039
cello,172,88.8866
violin,173,89.4173
cello,173,89.3987
violin,174,89.9233
cello,174,89.8963
violin,175,90.4111
cello,175,90.3942
violin,176,90.9459
cello,176,90.9172
violin,177,91.4409
cello,177,91.4274
violin,178,91.9531
cello,178,91.9530
violin,179,92.4651
cello,179,92.4627
violin,180,92.9880
cello,180,92.9655
violin,181,93.5127
cello,181,93.4908
violin,182,94.0250
cello,182,94.0087
violin,183,94.5209
cello,183,94.5465
violin,184,95.0588
cello,184,95.0532
violin,185,95.5848
cello,185,95.5611
violin,186,96.0971
cello,186,96.0735
violin,187,96.6050
cello,187,96.5830
violin,188,97.1184
cello,188,97.0795
violin,189,97.6146
cello,189,97.6116
violin,190,98.1447
cello,190,98.0958
violin,191,98.6305
cello,191,98.6093
violin,192,99.1413
cello,192,99.1105
violin,193,99.6532
cello,193,99.6235
violin,194,100.1496
cello,194,100.1409
violin,195,100.6880
cello,195,100.6545
violin,196,101.1851
cello,196,101.1861
violin,197,101.7050
cello,197,101.6964
violin,198,102.2237
cello,198,102.2152
violin,199,102.7219
cello,199,102.7255
violin,200,103.2595
cello,200,103.2144
violin,201,103.7499
cello,201,103.7436
violin,202,104.2809
cello,202,104.2409
violin,203,104.7878
cello,203,104.7590
violin,204,105.3066
cello,204,105.2743
violin,205,105.8035
cello,205,105.7788
violin,206,106.2971
cello,206,106.3045
violin,207,106.8231
cello,207,106.8111
violin,208,107.3319
cello,208,107.3145
violin,209,107.8548
cello,209,107.8204
violin,210,108.3640
cello,210,108.3342
violin,211,108.8579
cello,211,108.8725
violin,212,109.4072
cello,212,109.3724
violin,213,109.9239
cello,213,109.8836
violin,214,110.4281
cello,214,110.4104
violin,215,110.9396
cello,215,110.9099
violin,216,111.4578
cello,216,111.4149
violin,217,111.9584
cello,217,111.9286
violin,218,112.4620
cello,218,112.4446
violin,219,112.9891
cello,219,112.9465
violin,220,113.4659
cello,220,113.4617
violin,221,114.0002
cello,221,113.9522
violin,222,114.4857
cello,222,114.4805
violin,223,114.9868
cello,223,114.9859
violin,224,115.5263
cello,224,115.4923
violin,225,116.0113
cello,225,116.0233
violin,226,116.5652
cello,226,116.5170
violin,227,117.0330
cello,227,117.0470
violin,228,117.5638
cello,228,117.5524
violin,229,118.0778
cello,229,118.0733
violin,230,118.5975
cello,230,118.6031
violin,231,119.1351
cello,231,119.1122
violin,232,119.6438
cello,232,119.6160
violin,233,120.1490
cello,233,120.1233
violin,234,120.6584
cello,234,120.6429
violin,235,121.1744
cello,235,121.1589
violin,236,121.6816
cello,236,121.6809
violin,237,122.1802
cello,237,122.1697
violin,238,122.6885
cello,238,122.7027
violin,239,123.2158
cello,239,123.2051
violin,240,123.7306
cello,240,123.7271
violin,241,124.2692
cello,241,124.2231
violin,242,124.7478
cello,242,124.7572
violin,243,125.2878
cello,243,125.2590
violin,244,125.7757
cello,244,125.7935
violin,245,126.2999
cello,245,126.3071
violin,246,126.8087
cello,246,126.8160
violin,247,127.3434
cello,247,127.3156
violin,248,127.8679
cello,248,127.8291
violin,249,128.3548
cello,249,128.3648
violin,250,128.8966
cello,250,128.8681
violin,251,129.3979
cello,251,129.3874
violin,252,129.8925
cello,252,129.8823
violin,253,130.4198
cello,253,130.4067
violin,254,130.9349
cello,254,130.9255
violin,255,131.4507
cello,255,131.4515
violin,256,131.9742
cello,256,131.9466
violin,257,132.4740
cello,257,132.4456
violin,258,132.9717
cello,258,132.9782
violin,259,133.5116
cello,259,133.4929
violin,260,134.0174
cello,260,133.9927
violin,261,134.5310
cello,261,134.5211
violin,262,135.0498
cello,262,135.0376
violin,263,135.5719
cello,263,135.5464
violin,264,136.0734
cello,264,136.0794
violin,265,136.6031
cello,265,136.5961
violin,266,137.1264
cello,266,137.1033
violin,267,137.6392
cello,267,137.6235
violin,268,138.1555
cello,268,138.1406
violin,269,138.6691
cello,269,138.6445
violin,270,139.1703
cello,270,139.1606
violin,271,139.6942
cello,271,139.6578
violin,272,140.1966
cello,272,140.1693
violin,273,140.6885
cello,273,140.6859
violin,274,141.2263
cello,274,141.1884
violin,275,141.7181
cello,275,141.7098
violin,276,142.2306
cello,276,142.2201
violin,277,142.7412
cello,277,142.7331
violin,278,143.2496
cello,278,143.2326
violin,279,143.7660
cello,279,143.7333
violin,280,144.2639
cello,280,144.2453
violin,281,144.7824
cello,281,144.7524
violin,282,145.2749
cello,282,145.2945
violin,283,145.8097
cello,283,145.8054
violin,284,146.3305
cello,284,146.3268
violin,285,146.8810
cello,285,146.8402
violin,286,147.3653
cello,286,147.3691
violin,287,147.8923
cello,287,147.8685
violin,288,148.3953
cello,288,148.3905
violin,289,148.9323
cello,289,148.9046
violin,290,149.4390
cello,290,149.4249
violin,291,149.9555
cello,291,149.9654
violin,292,150.4942
cello,292,150.4606
violin,293,150.9945
cello,293,150.9891
violin,294,151.5203
cello,294,151.4814
violin,295,152.0131
cello,295,152.0093
violin,296,152.5426
cello,296,152.5251
violin,297,153.0605
cello,297,153.0258
violin,298,153.5555
cello,298,153.5430
violin,299,154.0796
cello,299,154.0727
violin,300,154.6006
cello,300,154.5585
violin,301,155.0773
cello,301,155.0940
violin,302,155.6266
cello,302,155.6017
violin,303,156.1311
cello,303,156.1080
violin,304,156.6452
cello,304,156.6095
violin,305,157.1340
cello,305,157.1213
violin,306,157.6537
cello,306,157.6443
violin,307,158.1790
cello,307,158.1563
violin,308,158.6932
cello,308,158.6715
violin,309,159.2132
cello,309,159.1612
violin,310,159.6880
cello,310,159.6705
violin,311,160.2002
cello,311,160.1815
violin,312,160.7220
cello,312,160.6946
violin,313,161.2330
cello,313,161.1868
violin,314,161.7086
cello,314,161.7041
violin,315,162.2492
cello,315,162.2044
violin,316,162.7345
cello,316,162.7218
violin,317,163.2601
cello,317,163.2430
violin,318,163.7698
cello,318,163.7465
violin,319,164.3012
cello,319,164.2659
violin,320,164.7923
cello,320,164.7898
violin,321,165.3070
cello,321,165.3127
violin,322,165.8341
cello,322,165.8247
violin,323,166.3603
cello,323,166.3543
violin,324,166.8663
cello,324,166.8543
violin,325,167.3833
cello,325,167.3623
violin,326,167.8869
cello,326,167.8831
violin,327,168.4186
cello,327,168.4028
violin,328,168.9218
cello,328,168.9135
violin,329,169.4338
cello,329,169.4187
violin,330,169.9473
cello,330,169.9281
violin,331,170.4577
cello,331,170.4313
violin,332,170.9748
cello,332,170.9601
violin,333,171.4797
cello,333,171.4736
violin,334,171.9938
cello,334,172.0082
violin,335,172.5281
cello,335,172.5236
violin,336,173.0505
cello,336,173.0471
violin,337,173.5644
cello,337,173.5453
violin,338,174.0923
cello,338,174.0716
violin,339,174.6211
cello,339,174.5820
violin,340,175.1095
cello,340,175.0961
violin,341,175.6401
cello,341,175.6187
violin,342,176.1364
cello,342,176.1551
violin,343,176.6774
cello,343,176.6598
violin,344,177.1876
cello,344,177.1639
violin,345,177.6948
cello,345,177.6897
violin,346,178.2038
cello,346,178.2039
violin,347,178.7238
cello,347,178.7205
violin,348,179.2535
cello,348,179.2387
violin,349,179.7691
cello,349,179.7692
violin,350,180.3043
cello,350,180.2773
violin,351,180.8032
cello,351,180.7989
violin,352,181.3275
cello,352,181.3217
violin,353,181.8417
cello,353,181.8487
violin,354,182.3874
cello,354,182.3669
violin,355,182.9057
cello,355,182.8852
violin,356,183.4303
cello,356,183.4042
violin,357,183.9088
cello,357,183.9364
violin,358,184.4528
cello,358,184.4340
violin,359,184.9766
cello,359,184.9436
violin,360,185.4631
cello,360,185.4701
