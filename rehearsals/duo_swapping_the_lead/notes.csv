player,beat,seconds
violin,1,0.9909
cello,1,0.9793
violin,2,1.4912
cello,2,1.5029
violin,3,2.0019
cello,3,2.0157
violin,4,2.4879
cello,4,2.5352
violin,5,2.9983
cello,5,3.0409
violin,6,3.5011
cello,6,3.5223
violin,7,4.0048
cello,7,4.0342
violin,8,4.5065
cello,8,4.5473
violin,9,4.9863
cello,9,5.0709
violin,10,5.4950
cello,10,5.5543
violin,11,6.0039
cello,11,6.0472
violin,12,6.5060
cello,12,6.5511
violin,13,7.0209
cello,13,7.0456
violin,14,7.5257
cello,14,7.5472
violin,15,8.0274
cello,15,8.0525
violin,16,8.5335
cello,16,8.5446
violin,17,9.0190
cello,17,9.0739
violin,18,9.5305
cello,18,9.5924
violin,19,10.0477
cello,19,10.0636
violin,20,10.5379
cello,20,10.5789
violin,21,11.0479
cello,21,11.0573
violin,22,11.5393
cello,22,11.5757
violin,23,12.0307
cello,23,12.1022
violin,24,12.5335
cello,24,12.5879
violin,25,13.0195
cello,25,13.0464
violin,26,13.5287
cello,26,13.5551
violin,27,14.0116
cello,27,14.0538
violin,28,14.5411
cello,28,14.5597
violin,29,15.0382
cello,29,15.0595
violin,30,15.5307
cello,30,15.5721
violin,31,16.0375
cello,31,16.0882
violin,32,16.5626
cello,32,16.5758
violin,33,17.0389
cello,33,17.0969
violin,34,17.5290
cello,34,17.5954
violin,35,18.0475
cello,35,18.0651
violin,36,18.5595
cello,36,18.5771
violin,37,19.0475
cello,37,19.1080
violin,38,19.5338
cello,38,19.5900
violin,39,20.0364
cello,39,20.0792
violin,40,20.5260
cello,40,20.6023
violin,41,21.0416
cello,41,21.0880
violin,42,21.5194
cello,42,21.5761
violin,43,22.0149
cello,43,22.0744
violin,44,22.5083
cello,44,22.5793
violin,45,23.0240
cello,45,23.0578
violin,46,23.5427
cello,46,23.5774
violin,47,24.0324
cello,47,24.0655
violin,48,24.5331
cello,48,24.5562
violin,49,25.0188
cello,49,25.0547
violin,50,25.5233
cello,50,25.5655
violin,51,26.0309
cello,51,26.0760
violin,52,26.5266
cello,52,26.5752
violin,53,27.0224
cello,53,27.0753
violin,54,27.5084
cello,54,27.5639
violin,55,28.0182
cello,55,28.0781
violin,56,28.5180
cello,56,28.5793
violin,57,29.0090
cello,57,29.0601
violin,58,29.4928
cello,58,29.5461
violin,59,30.0082
cello,59,30.0270
violin,60,30.4980
cello,60,30.5483
violin,61,31.0246
cello,61,31.0347
violin,62,31.5319
cello,62,31.5610
violin,63,32.0179
cello,63,32.0556
violin,64,32.5167
cello,64,32.5741
violin,65,33.0344
cello,65,33.0548
violin,66,33.5241
cello,66,33.5657
violin,67,34.0165
cello,67,34.0691
violin,68,34.5133
cello,68,34.5757
violin,69,35.0029
cello,69,35.0517
violin,70,35.5124
cello,70,35.5632
violin,71,36.0150
cello,71,36.0413
violin,72,36.5200
cello,72,36.5451
violin,73,37.0151
cello,73,37.0457
violin,74,37.5122
cello,74,37.5451
violin,75,38.0085
cello,75,38.0634
violin,76,38.5148
cello,76,38.5395
violin,77,38.9942
cello,77,39.0524
violin,78,39.5029
cello,78,39.5468
violin,79,39.9952
cello,79,40.0291
violin,80,40.4980
cello,80,40.5368
violin,81,40.9980
cello,81,41.0609
violin,82,41.4858
cello,82,41.5386
violin,83,41.9871
cello,83,42.0206
violin,84,42.4862
cello,84,42.5290
violin,85,42.9855
cello,85,43.0265
violin,86,43.4947
cello,86,43.5052
violin,87,44.0235
cello,87,44.0189
violin,88,44.5217
cello,88,44.5376
violin,89,45.0241
cello,89,45.0657
violin,90,45.5325
cello,90,45.5683
violin,91,46.0354
cello,91,46.0704
violin,92,46.5296
cello,92,46.5700
violin,93,47.0362
cello,93,47.0705
violin,94,47.5336
cello,94,47.5648
violin,95,48.0478
cello,95,48.0823
violin,96,48.5173
cello,96,48.5789
violin,97,49.0213
cello,97,49.0850
violin,98,49.5166
cello,98,49.5650
violin,99,50.0143
cello,99,50.0433
violin,100,50.5302
cello,100,50.5654
violin,101,51.0256
cello,101,51.0603
violin,102,51.5207
cello,102,51.5844
violin,103,52.0255
cello,103,52.0667
violin,104,52.5264
cello,104,52.5716
violin,105,53.0203
cello,105,53.0614
violin,106,53.5210
cello,106,53.5698
violin,107,54.0225
cello,107,54.0646
violin,108,54.5262
cello,108,54.5543
violin,109,55.0122
cello,109,55.0553
violin,110,55.5149
cello,110,55.5597
violin,111,56.0233
cello,111,56.0478
violin,112,56.4996
cello,112,56.5598
violin,113,56.9995
cello,113,57.0515
violin,114,57.4929
cello,114,57.5466
violin,115,57.9928
cello,115,58.0495
violin,116,58.5010
cello,116,58.5482
violin,117,58.9738
cello,117,59.0531
violin,118,59.4567
cello,118,59.5394
violin,119,59.9482
cello,119,60.0176
violin,120,60.4494
cello,120,60.5031
violin,121,60.9250
cello,121,61.0102
violin,122,61.4186
cello,122,61.4713
violin,123,61.9187
cello,123,61.9667
violin,124,62.4171
cello,124,62.4610
violin,125,62.9318
cello,125,62.9655
violin,126,63.4003
cello,126,63.4597
violin,127,63.9109
cello,127,63.9459
violin,128,64.4103
cello,128,64.4521
violin,129,64.9073
cello,129,64.9558
violin,130,65.4167
cello,130,65.4513
violin,131,65.9074
cello,131,65.9661
violin,132,66.4228
cello,132,66.4577
violin,133,66.9325
cello,133,66.9495
violin,134,67.4380
cello,134,67.4696
violin,135,67.9318
cello,135,67.9761
violin,136,68.4306
cello,136,68.4895
violin,137,68.9416
cello,137,68.9881
violin,138,69.4405
cello,138,69.4733
violin,139,69.9348
cello,139,69.9836
violin,140,70.4393
cello,140,70.4775
violin,141,70.9409
cello,141,70.9890
violin,142,71.4346
cello,142,71.4811
violin,143,71.9465
cello,143,71.9676
violin,144,72.4233
cello,144,72.4843
violin,145,72.9260
cello,145,72.9698
violin,146,73.4251
cello,146,73.4644
violin,147,73.9214
cello,147,73.9803
violin,148,74.4241
cello,148,74.4531
violin,149,74.9354
cello,149,74.9599
violin,150,75.4203
cello,150,75.4753
violin,151,75.9165
cello,151,75.9607
violin,152,76.4199
cello,152,76.4566
violin,153,76.9261
cello,153,76.9462
violin,154,77.4298
cello,154,77.4665
violin,155,77.9171
cello,155,77.9661
violin,156,78.3887
cello,156,78.4627
violin,157,78.9048
cello,157,78.9339
violin,158,79.3989
cello,158,79.4416
violin,159,79.9012
cello,159,79.9458
violin,160,80.3930
cello,160,80.4334
violin,161,80.8961
cello,161,80.9413
violin,162,81.3948
cello,162,81.4286
violin,163,81.9047
cello,163,81.9221
violin,164,82.4174
cello,164,82.4450
violin,165,82.9146
cello,165,82.9395
violin,166,83.4046
cello,166,83.4452
violin,167,83.8933
cello,167,83.9471
violin,168,84.3893
cello,168,84.4396
violin,169,84.8662
cello,169,84.9378
violin,170,85.3824
cello,170,85.3826
violin,171,85.8635
cello,171,85.9160
violin,172,86.3615
cello,172,86.3938
violin,173,86.8639
cello,173,86.8992
violin,174,87.3708
cello,174,87.3961
violin,175,87.8672
cello,175,87.8980
violin,176,88.3848
cello,176,88.3977
violin,177,88.8879
cello,177,88.9146
violin,178,89.3975
cello,178,89.4140
violin,179,89.8900
cello,179,89.9333
violin,180,90.3844
cello,180,90.4089
violin,181,90.8742
cello,181,90.9211
violin,182,91.3761
cello,182,91.4097
violin,183,91.8651
cello,183,91.9174
violin,184,92.3786
cello,184,92.4242
violin,185,92.8942
cello,185,92.9209
violin,186,93.3844
cello,186,93.4293
violin,187,93.8947
cello,187,93.9242
violin,188,94.4040
cello,188,94.4253
violin,189,94.8906
cello,189,94.9352
violin,190,95.3752
cello,190,95.4155
violin,191,95.8933
cello,191,95.9170
violin,192,96.3745
cello,192,96.4476
violin,193,96.8846
cello,193,96.9432
violin,194,97.3884
cello,194,97.4394
violin,195,97.9008
cello,195,97.9456
violin,196,98.3959
cello,196,98.4138
violin,197,98.9088
cello,197,98.9164
violin,198,99.4223
cello,198,99.4503
violin,199,99.9092
cello,199,99.9595
violin,200,100.4171
cello,200,100.4624
violin,201,199.9842
cello,201,200.0109
violin,202,200.7917
cello,202,200.7596
violin,203,201.5397
cello,203,201.5358
violin,204,202.3127
cello,204,202.2754
violin,205,203.0464
cello,205,203.0412
violin,206,203.8176
cello,206,203.8117
violin,207,204.5989
cello,207,204.5814
violin,208,205.3708
cello,208,205.3476
violin,209,206.1365
cello,209,206.1140
violin,210,206.9072
cello,210,206.8815
violin,211,207.6662
cello,211,207.6388
violin,212,208.4099
cello,212,208.4080
violin,213,209.1894
cello,213,209.1959
violin,214,209.9838
cello,214,209.9567
violin,215,210.7304
cello,215,210.7264
violin,216,211.4971
cello,216,211.4889
violin,217,212.2670
cello,217,212.2511
violin,218,213.0127
cello,218,213.0212
violin,219,213.7678
cello,219,213.8046
violin,220,214.5799
cello,220,214.5761
violin,221,215.3644
cello,221,215.3350
violin,222,216.1109
cello,222,216.1023
violin,223,216.8888
cello,223,216.8759
violin,224,217.6707
cello,224,217.6261
violin,225,218.4232
cello,225,218.3738
violin,226,219.1641
cello,226,219.1690
violin,227,219.9486
cello,227,219.9410
violin,228,220.7094
cello,228,220.7139
violin,229,221.5050
cello,229,221.4689
violin,230,222.2450
cello,230,222.2315
violin,231,222.9904
cello,231,222.9830
violin,232,223.7604
cello,232,223.7537
violin,233,224.5203
cello,233,224.5185
violin,234,225.2796
cello,234,225.2823
violin,235,226.0746
cello,235,226.0484
violin,236,226.8271
cello,236,226.8183
violin,237,227.5834
cello,237,227.5614
violin,238,228.3449
cello,238,228.3004
violin,239,229.0796
cello,239,229.0787
violin,240,229.8379
cello,240,229.8441
violin,241,230.6260
cello,241,230.5979
violin,242,231.3877
cello,242,231.3733
violin,243,232.1596
cello,243,232.1477
violin,244,232.9250
cello,244,232.9147
violin,245,233.6895
cello,245,233.6933
violin,246,234.4744
cello,246,234.4434
violin,247,235.2307
cello,247,235.2157
violin,248,235.9997
cello,248,235.9777
violin,249,236.7586
cello,249,236.7299
violin,250,237.5179
cello,250,237.4862
violin,251,238.2646
cello,251,238.2492
violin,252,239.0255
cello,252,239.0109
violin,253,239.8047
cello,253,239.7812
violin,254,240.5509
cello,254,240.5482
violin,255,241.3370
cello,255,241.3161
violin,256,242.0971
cello,256,242.0746
violin,257,242.8588
cello,257,242.8268
violin,258,243.6121
cello,258,243.6067
violin,259,244.3861
cello,259,244.3680
violin,260,245.1361
cello,260,245.1372
violin,261,245.9215
cello,261,245.9048
violin,262,246.6674
cello,262,246.6624
violin,263,247.4293
cello,263,247.4214
violin,264,248.1935
cello,264,248.1723
violin,265,248.9515
cello,265,248.9478
violin,266,249.7299
cello,266,249.6997
violin,267,250.4900
cello,267,250.4662
violin,268,251.2607
cello,268,251.2403
violin,269,252.0434
cello,269,252.0177
violin,270,252.7994
cello,270,252.7756
violin,271,253.5616
cello,271,253.5406
violin,272,254.3245
cello,272,254.3064
violin,273,255.1061
cello,273,255.0622
violin,274,255.8546
cello,274,255.8414
violin,275,256.6154
cello,275,256.6024
violin,276,257.4015
cello,276,257.3545
violin,277,258.1418
cello,277,258.1210
violin,278,258.9141
cello,278,258.8860
violin,279,259.6435
cello,279,259.6445
violin,280,260.3984
cello,280,260.4035
violin,281,261.1905
cello,281,261.1537
violin,282,261.9416
cello,282,261.9269
violin,283,262.6819
cello,283,262.6982
violin,284,263.4706
cello,284,263.4735
violin,285,264.2519
cello,285,264.2180
violin,286,265.0011
cello,286,264.9744
violin,287,265.7573
cello,287,265.7426
violin,288,266.5081
cello,288,266.4943
violin,289,267.2830
cello,289,267.2650
violin,290,268.0634
cello,290,268.0352
violin,291,268.8072
cello,291,268.8096
violin,292,269.6031
cello,292,269.5565
violin,293,270.3454
cello,293,270.3237
violin,294,271.1103
cello,294,271.0845
violin,295,271.8703
cello,295,271.8527
violin,296,272.6373
cello,296,272.6078
violin,297,273.3899
cello,297,273.3629
violin,298,274.1428
cello,298,274.1175
violin,299,274.8998
cello,299,274.8816
violin,300,275.6609
cello,300,275.6464
violin,301,276.4375
cello,301,276.4145
violin,302,277.1927
cello,302,277.1980
violin,303,277.9708
cello,303,277.9529
violin,304,278.7263
cello,304,278.7037
violin,305,279.4775
cello,305,279.4732
violin,306,280.2348
cello,306,280.2277
violin,307,281.0169
cello,307,280.9904
violin,308,281.7740
cello,308,281.7576
violin,309,282.5284
cello,309,282.5233
violin,310,283.2995
cello,310,283.2831
violin,311,284.0467
cello,311,284.0351
violin,312,284.8294
cello,312,284.7895
violin,313,285.5789
cello,313,285.5592
violin,314,286.3476
cello,314,286.3298
violin,315,287.1190
cello,315,287.0968
violin,316,287.8789
cello,316,287.8619
violin,317,288.6341
cello,317,288.6222
violin,318,289.3983
cello,318,289.3861
violin,319,290.1607
cello,319,290.1265
violin,320,290.9278
cello,320,290.8799
violin,321,291.6606
cello,321,291.6394
violin,322,292.4117
cello,322,292.4105
violin,323,293.1824
cello,323,293.1562
violin,324,293.9451
cello,324,293.9139
violin,325,294.6914
cello,325,294.6846
violin,326,295.4697
cello,326,295.4547
violin,327,296.2117
cello,327,296.2090
violin,328,296.9896
cello,328,296.9695
violin,329,297.7634
cello,329,297.7370
violin,330,298.5253
cello,330,298.4942
violin,331,299.2673
cello,331,299.2628
violin,332,300.0450
cello,332,300.0201
violin,333,300.8150
cello,333,300.7910
violin,334,301.5685
cello,334,301.5496
violin,335,302.3227
cello,335,302.3325
violin,336,303.1043
cello,336,303.0870
violin,337,303.8540
cello,337,303.8338
violin,338,304.6031
cello,338,304.5987
violin,339,305.3787
cello,339,305.3715
violin,340,306.1492
cello,340,306.1412
violin,341,306.9276
cello,341,306.8998
violin,342,307.6843
cello,342,307.6654
violin,343,308.4458
cello,343,308.4212
violin,344,309.1890
cello,344,309.1996
violin,345,309.9850
cello,345,309.9599
violin,346,310.7463
cello,346,310.7160
violin,347,311.5051
cello,347,311.4718
violin,348,312.2498
cello,348,312.2329
violin,349,312.9948
cello,349,313.0062
violin,350,313.7721
cello,350,313.7554
violin,351,314.5372
cello,351,314.5168
violin,352,315.3011
cello,352,315.2791
violin,353,316.0573
cello,353,316.0580
violin,354,316.8368
cello,354,316.8227
violin,355,317.6123
cello,355,317.5705
violin,356,318.3627
cello,356,318.3563
violin,357,319.1495
cello,357,319.1313
violin,358,319.9338
cello,358,319.8875
violin,359,320.6822
cello,359,320.6532
violin,360,321.4295
cello,360,321.4277
violin,361,322.2134
cello,361,322.1849
violin,362,322.9535
cello,362,322.9550
violin,363,323.7507
cello,363,323.7170
violin,364,324.4842
cello,364,324.4866
violin,365,325.2677
cello,365,325.2400
violin,366,326.0387
cello,366,326.0252
violin,367,326.8024
cello,367,326.8004
violin,368,327.5946
cello,368,327.5614
violin,369,328.3519
cello,369,328.3340
violin,370,329.1107
cello,370,329.1004
violin,371,329.8985
cello,371,329.8603
violin,372,330.6442
cello,372,330.6256
violin,373,331.4110
cello,373,331.3890
violin,374,332.1818
cello,374,332.1542
violin,375,332.9347
cello,375,332.9068
violin,376,333.6776
cello,376,333.6844
violin,377,334.4603
cello,377,334.4538
violin,378,335.2341
cello,378,335.2238
violin,379,336.0080
cello,379,335.9719
violin,380,336.7484
cello,380,336.7444
violin,381,337.5273
cello,381,337.5005
violin,382,338.2784
cello,382,338.2634
violin,383,339.0414
cello,383,339.0315
violin,384,339.8101
cello,384,339.8165
violin,385,340.6001
cello,385,340.5765
violin,386,341.3370
cello,386,341.3449
violin,387,342.1259
cello,387,342.1088
violin,388,342.9042
cello,388,342.8836
violin,389,343.6465
cello,389,343.6467
violin,390,344.4126
cello,390,344.3967
violin,391,345.1637
cello,391,345.1609
violin,392,345.9275
cello,392,345.9276
violin,393,346.7046
cello,393,346.6858
violin,394,347.4773
cello,394,347.4537
violin,395,348.2362
cello,395,348.2182
violin,396,348.9996
cello,396,348.9804
violin,397,349.7696
cello,397,349.7392
violin,398,350.5154
cello,398,350.5023
violin,399,351.2721
cello,399,351.2652
violin,400,352.0379
cello,400,352.0298
violin,401,352.8023
cello,401,352.8072
violin,402,353.5769
cello,402,353.5527
violin,403,354.3284
cello,403,354.3078
violin,404,355.0863
cello,404,355.0663
violin,405,355.8347
cello,405,355.8300
violin,406,356.5831
cello,406,356.6002
violin,407,357.3841
cello,407,357.3496
violin,408,358.1484
cello,408,358.1299
violin,409,358.9185
cello,409,358.8791
violin,410,359.6547
cello,410,359.6359
violin,411,360.4112
cello,411,360.4003
violin,412,361.1978
cello,412,361.1584
violin,413,361.9281
cello,413,361.9193
violin,414,362.6926
cello,414,362.6588
violin,415,363.4428
cello,415,363.4179
violin,416,364.1916
cello,416,364.1937
violin,417,364.9754
cello,417,364.9528
violin,418,365.7325
cello,418,365.7280
violin,419,366.5010
cello,419,366.4941
violin,420,367.2789
cello,420,367.2553
violin,421,368.0380
cello,421,367.9973
violin,422,368.7788
cello,422,368.7800
violin,423,369.5523
cello,423,369.5412
violin,424,370.3272
cello,424,370.3053
violin,425,371.0933
cello,425,371.0668
violin,426,371.8586
cello,426,371.8272
violin,427,372.6247
cello,427,372.5903
violin,428,373.3790
cello,428,373.3638
violin,429,374.1556
cello,429,374.1234
violin,430,374.9009
cello,430,374.8966
violin,431,375.6707
cello,431,375.6584
violin,432,376.4298
cello,432,376.4405
violin,433,377.2241
cello,433,377.2002
violin,434,377.9634
cello,434,377.9619
violin,435,378.7377
cello,435,378.7288
violin,436,379.5048
cello,436,379.4900
violin,437,380.2705
cello,437,380.2640
violin,438,381.0515
cello,438,381.0167
violin,439,381.8095
cello,439,381.7798
violin,440,382.5865
cello,440,382.5490
violin,441,383.3424
cello,441,383.3205
violin,442,384.1048
cello,442,384.0963
violin,443,384.8809
cello,443,384.8647
violin,444,385.6275
cello,444,385.6359
violin,445,386.4171
cello,445,386.3805
violin,446,387.1759
cello,446,387.1479
violin,447,387.9435
cello,447,387.9109
violin,448,388.6807
cello,448,388.6597
violin,449,389.4367
cello,449,389.4342
violin,450,390.2014
cello,450,390.1947
violin,451,390.9862
cello,451,390.9453
violin,452,391.7519
cello,452,391.7249
violin,453,392.5036
cello,453,392.4727
violin,454,393.2564
cello,454,393.2329
violin,455,394.0210
cello,455,393.9978
violin,456,394.7683
cello,456,394.7769
violin,457,395.5503
cello,457,395.5285
violin,458,396.3178
cello,458,396.3030
violin,459,397.0765
cello,459,397.0730
violin,460,397.8393
cello,460,397.8290
violin,461,398.6206
cello,461,398.5856
violin,462,399.3598
cello,462,399.3465
violin,463,400.1295
cello,463,400.1230
violin,464,400.8978
cello,464,400.8765
violin,465,401.6714
cello,465,401.6451
violin,466,402.4187
cello,466,402.3892
violin,467,403.1766
cello,467,403.1561
violin,468,403.9326
cello,468,403.9410
violin,469,404.7305
cello,469,404.7180
violin,470,405.4975
cello,470,405.4714
violin,471,406.2660
cello,471,406.2346
violin,472,407.0171
cello,472,406.9960
violin,473,407.7676
cello,473,407.7538
violin,474,408.5466
cello,474,408.4942
violin,475,409.2746
cello,475,409.2664
violin,476,410.0597
cello,476,410.0479
violin,477,410.8171
cello,477,410.8070
violin,478,411.5975
cello,478,411.5827
violin,479,412.3703
cello,479,412.3284
violin,480,413.1258
cello,480,413.1161
violin,481,413.8947
cello,481,413.8682
violin,482,414.6528
cello,482,414.6217
violin,483,415.4009
cello,483,415.3782
violin,484,416.1595
cello,484,416.1545
violin,485,416.9251
cello,485,416.9090
violin,486,417.6837
cello,486,417.6778
violin,487,418.4610
cello,487,418.4449
violin,488,419.2215
cello,488,419.1953
violin,489,419.9662
cello,489,419.9750
violin,490,420.7493
cello,490,420.7323
violin,491,421.5224
cello,491,421.4906
violin,492,422.2800
cello,492,422.2549
violin,493,423.0469
cello,493,423.0238
violin,494,423.8055
cello,494,423.7845
violin,495,424.5708
cello,495,424.5735
violin,496,425.3454
cello,496,425.3431
violin,497,426.1346
cello,497,426.1177
violin,498,426.8967
cello,498,426.8986
violin,499,427.6783
cello,499,427.6724
violin,500,428.4517
cello,500,428.4395
violin,501,429.2292
cello,501,429.2055
violin,502,429.9982
cello,502,429.9732
violin,503,430.7462
cello,503,430.7325
violin,504,431.5038
cello,504,431.4878
violin,505,432.2830
cello,505,432.2655
violin,506,433.0588
cello,506,433.0192
violin,507,433.7992
cello,507,433.7919
violin,508,434.5594
cello,508,434.5619
violin,509,435.3405
cello,509,435.3188
violin,510,436.0975
cello,510,436.0887
violin,511,436.8525
cello,511,436.8580
violin,512,437.6345
cello,512,437.6201
violin,513,438.4080
cello,513,438.3801
violin,514,439.1566
cello,514,439.1570
violin,515,439.9271
cello,515,439.9258
violin,516,440.7052
cello,516,440.6976
violin,517,441.4715
cello,517,441.4612
violin,518,442.2401
cello,518,442.2341
violin,519,443.0067
cello,519,442.9961
violin,520,443.7811
cello,520,443.7474
violin,521,444.5369
cello,521,444.5156
violin,522,445.3019
cello,522,445.2741
violin,523,446.0611
cello,523,446.0297
violin,524,446.8084
cello,524,446.8028
violin,525,447.5746
cello,525,447.5718
violin,526,448.3655
cello,526,448.3142
violin,527,449.0730
cello,527,449.0648
violin,528,449.8169
cello,528,449.8288
violin,529,450.5962
cello,529,450.6008
violin,530,451.4157
cello,530,451.3591
violin,531,452.1564
cello,531,452.1352
violin,532,452.9153
cello,532,452.9084
violin,533,453.6976
cello,533,453.6832
violin,534,454.4604
cello,534,454.4395
violin,535,455.2308
cello,535,455.1945
violin,536,455.9671
cello,536,455.9725
violin,537,456.7350
cello,537,456.7348
violin,538,457.5162
cello,538,457.5068
violin,539,458.2835
cello,539,458.2808
violin,540,459.0724
cello,540,459.0365
violin,541,459.8147
cello,541,459.8039
violin,542,460.5748
cello,542,460.5478
violin,543,461.3175
cello,543,461.3242
violin,544,462.0906
cello,544,462.0821
violin,545,462.8669
cello,545,462.8312
violin,546,463.6069
cello,546,463.5917
violin,547,464.3623
cello,547,464.3598
violin,548,465.1229
cello,548,465.1174
violin,549,465.8987
cello,549,465.9051
violin,550,466.6770
cello,550,466.6731
violin,551,467.4648
cello,551,467.4564
violin,552,468.2347
cello,552,468.2119
violin,553,468.9987
cello,553,468.9716
violin,554,469.7706
cello,554,469.7383
violin,555,470.5266
cello,555,470.5150
violin,556,471.3235
cello,556,471.2938
violin,557,472.0922
cello,557,472.0684
violin,558,472.8414
cello,558,472.8207
violin,559,473.6042
cello,559,473.5932
violin,560,474.3642
cello,560,474.3301
