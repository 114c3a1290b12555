player,beat,seconds
violin,1,1.0104
viola,1,1.0077
cello,1,1.0038
violin,2,1.5223
viola,2,1.5107
violin,3,2.0345
viola,3,2.0560
violin,4,2.5591
viola,4,2.5653
violin,5,3.0798
viola,5,3.0870
cello,5,3.0389
violin,6,3.6055
viola,6,3.6072
violin,7,4.1161
viola,7,4.1451
violin,8,4.6453
viola,8,4.6453
violin,9,5.1532
viola,9,5.1697
cello,9,5.0887
violin,10,5.6832
viola,10,5.6838
violin,11,6.1914
viola,11,6.1751
violin,12,6.6928
viola,12,6.7016
violin,13,7.2186
viola,13,7.2149
cello,13,7.1797
violin,14,7.7203
viola,14,7.7039
violin,15,8.2327
viola,15,8.2423
violin,16,8.7622
viola,16,8.7492
violin,17,9.2858
viola,17,9.2670
cello,17,9.2157
violin,18,9.7742
viola,18,9.7852
violin,19,10.2795
viola,19,10.2936
violin,20,10.7966
viola,20,10.7972
violin,21,11.3099
viola,21,11.3121
cello,21,11.2955
violin,22,11.8141
viola,22,11.8530
violin,23,12.3290
viola,23,12.3649
violin,24,12.8568
viola,24,12.8434
violin,25,13.3632
viola,25,13.3505
cello,25,13.3474
violin,26,13.8780
viola,26,13.8748
violin,27,14.4037
viola,27,14.3841
violin,28,14.9046
viola,28,14.9071
violin,29,15.4175
viola,29,15.4259
cello,29,15.3567
violin,30,15.9265
viola,30,15.9584
violin,31,16.4365
viola,31,16.4670
violin,32,16.9469
viola,32,16.9689
violin,33,17.4815
viola,33,17.4782
cello,33,17.4345
violin,34,17.9977
viola,34,17.9958
violin,35,18.5163
viola,35,18.5032
violin,36,19.0155
viola,36,19.0197
violin,37,19.5400
viola,37,19.5258
cello,37,19.4648
violin,38,20.0494
viola,38,20.0627
violin,39,20.5667
viola,39,20.5599
violin,40,21.0939
viola,40,21.0785
violin,41,21.5991
viola,41,21.5951
cello,41,21.5246
violin,42,22.1133
viola,42,22.1055
violin,43,22.6211
viola,43,22.6099
violin,44,23.1312
viola,44,23.1343
violin,45,23.6475
viola,45,23.6491
cello,45,23.6005
violin,46,24.1599
viola,46,24.1560
violin,47,24.6394
viola,47,24.6710
violin,48,25.1637
viola,48,25.1789
violin,49,25.6686
viola,49,25.6665
cello,49,25.6685
violin,50,26.1916
viola,50,26.1847
violin,51,26.7156
viola,51,26.7098
violin,52,27.2228
viola,52,27.2355
violin,53,27.7434
viola,53,27.7217
cello,53,27.6697
violin,54,28.2426
viola,54,28.2440
violin,55,28.7306
viola,55,28.7767
violin,56,29.2734
viola,56,29.2853
violin,57,29.7807
viola,57,29.8019
cello,57,29.7498
violin,58,30.2776
viola,58,30.3040
violin,59,30.7761
viola,59,30.8147
violin,60,31.2900
viola,60,31.2895
violin,61,31.8076
viola,61,31.8193
cello,61,31.7839
violin,62,32.3200
viola,62,32.3117
violin,63,32.8428
viola,63,32.8111
violin,64,33.3339
viola,64,33.3354
violin,65,33.8513
viola,65,33.8656
cello,65,33.8004
violin,66,34.3751
viola,66,34.3737
violin,67,34.8811
viola,67,34.8881
violin,68,35.3988
viola,68,35.3955
violin,69,35.8981
viola,69,35.8898
cello,69,35.8706
violin,70,36.4116
viola,70,36.4059
violin,71,36.9028
viola,71,36.9081
violin,72,37.4188
viola,72,37.4254
violin,73,37.9189
viola,73,37.9334
cello,73,37.9232
violin,74,38.4422
viola,74,38.4352
violin,75,38.9609
viola,75,38.9308
violin,76,39.4596
viola,76,39.4532
violin,77,39.9764
viola,77,39.9694
cello,77,39.9351
violin,78,40.4949
viola,78,40.5021
violin,79,41.0009
viola,79,41.0243
violin,80,41.5059
viola,80,41.5371
violin,81,42.0300
viola,81,42.0307
cello,81,42.0003
violin,82,42.5280
viola,82,42.5423
violin,83,43.0396
viola,83,43.0276
violin,84,43.5407
viola,84,43.5299
violin,85,44.0498
viola,85,44.0356
cello,85,44.0497
violin,86,44.5862
viola,86,44.5419
violin,87,45.0901
viola,87,45.0633
violin,88,45.6076
viola,88,45.6050
violin,89,46.1286
viola,89,46.1347
cello,89,46.0649
violin,90,46.6338
viola,90,46.6696
violin,91,47.1625
viola,91,47.1674
violin,92,47.6833
viola,92,47.6908
violin,93,48.1859
viola,93,48.2169
cello,93,48.1537
violin,94,48.7246
viola,94,48.7178
violin,95,49.2111
viola,95,49.2574
violin,96,49.7255
viola,96,49.7640
violin,97,50.2809
viola,97,50.2616
cello,97,50.1849
violin,98,50.7969
viola,98,50.7920
violin,99,51.3007
viola,99,51.3115
violin,100,51.8266
viola,100,51.8189
violin,101,52.3469
viola,101,52.3525
cello,101,52.2759
violin,102,52.8615
viola,102,52.8562
violin,103,53.3729
viola,103,53.3642
violin,104,53.8831
viola,104,53.8903
violin,105,54.4058
viola,105,54.4056
cello,105,54.3614
violin,106,54.9001
viola,106,54.8956
violin,107,55.4172
viola,107,55.4167
violin,108,55.9347
viola,108,55.9413
violin,109,56.4463
viola,109,56.4601
cello,109,56.4045
violin,110,56.9830
viola,110,56.9725
violin,111,57.4929
viola,111,57.4948
violin,112,58.0199
viola,112,57.9911
violin,113,58.5146
viola,113,58.5227
cello,113,58.4403
violin,114,59.0479
viola,114,59.0301
violin,115,59.5543
viola,115,59.5753
violin,116,60.0632
viola,116,60.0903
violin,117,60.6061
viola,117,60.5910
cello,117,60.5176
violin,118,61.1334
viola,118,61.1178
violin,119,61.6408
viola,119,61.6276
violin,120,62.1696
viola,120,62.1343
