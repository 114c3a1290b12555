player,beat,seconds
violin1,1,1.0235
violin2,1,1.0015
viola,1,1.0019
cello,1,1.0034
violin1,2,1.5157
violin2,2,1.5094
viola,2,1.5073
cello,2,1.4909
violin1,3,2.0319
violin2,3,1.9957
viola,3,2.0179
cello,3,1.9865
violin1,4,2.5090
violin2,4,2.4898
viola,4,2.5105
cello,4,2.5044
violin1,5,3.0360
violin2,5,3.0098
viola,5,3.0315
cello,5,3.0031
violin1,6,3.5279
violin2,6,3.5247
viola,6,3.5292
cello,6,3.4827
violin1,7,4.0296
violin2,7,4.0154
viola,7,4.0340
cello,7,3.9698
violin1,8,4.5279
violin2,8,4.4873
viola,8,4.5266
cello,8,4.4798
violin1,9,5.0095
violin2,9,5.0105
viola,9,5.0096
cello,9,4.9917
violin1,10,5.5028
violin2,10,5.5037
viola,10,5.5416
cello,10,5.4749
violin1,11,6.0206
violin2,11,5.9998
viola,11,6.0360
cello,11,5.9852
violin1,12,6.5090
violin2,12,6.5324
viola,12,6.5246
cello,12,6.4730
violin1,13,6.9980
violin2,13,7.0086
viola,13,7.0330
cello,13,6.9762
violin1,14,7.5218
violin2,14,7.5025
viola,14,7.5254
cello,14,7.4731
violin1,15,8.0164
violin2,15,7.9924
viola,15,8.0028
cello,15,7.9581
violin1,16,8.5096
violin2,16,8.4963
viola,16,8.4878
cello,16,8.4395
violin1,17,8.9850
violin2,17,8.9850
viola,17,8.9790
cello,17,8.9503
violin1,18,9.4739
violin2,18,9.4651
viola,18,9.4841
cello,18,9.4618
violin1,19,9.9868
violin2,19,9.9706
viola,19,9.9874
cello,19,9.9640
violin1,20,10.4844
violin2,20,10.4982
viola,20,10.4989
cello,20,10.4582
violin1,21,11.0003
violin2,21,10.9634
viola,21,11.0049
cello,21,10.9626
violin1,22,11.5003
violin2,22,11.4929
viola,22,11.4987
cello,22,11.4604
violin1,23,12.0151
violin2,23,11.9741
viola,23,12.0179
cello,23,11.9631
violin1,24,12.5016
violin2,24,12.4847
viola,24,12.5156
cello,24,12.4436
violin1,25,12.9951
violin2,25,12.9844
viola,25,12.9963
cello,25,12.9323
violin1,26,13.5074
violin2,26,13.4624
viola,26,13.4907
cello,26,13.4310
violin1,27,13.9695
violin2,27,13.9481
viola,27,13.9582
cello,27,13.9482
violin1,28,14.4547
violin2,28,14.4641
viola,28,14.4727
cello,28,14.4518
violin1,29,14.9914
violin2,29,14.9563
viola,29,14.9811
cello,29,14.9454
violin1,30,15.4894
violin2,30,15.4826
viola,30,15.4714
cello,30,15.4504
violin1,31,15.9945
violin2,31,15.9827
viola,31,15.9983
cello,31,15.9498
violin1,32,16.4796
violin2,32,16.4912
viola,32,16.4900
cello,32,16.4453
violin1,33,16.9755
violin2,33,16.9697
viola,33,16.9898
cello,33,16.9409
violin1,34,17.4798
violin2,34,17.4507
viola,34,17.4686
cello,34,17.4517
violin1,35,17.9856
violin2,35,17.9681
viola,35,17.9628
cello,35,17.9490
violin1,36,18.4892
violin2,36,18.4691
viola,36,18.5040
cello,36,18.4398
violin1,37,18.9723
violin2,37,18.9409
viola,37,18.9923
cello,37,18.9236
violin1,38,19.4742
violin2,38,19.4538
viola,38,19.4724
cello,38,19.4157
violin1,39,19.9769
violin2,39,19.9429
viola,39,19.9803
cello,39,19.9292
violin1,40,20.4746
violin2,40,20.4530
viola,40,20.4689
cello,40,20.4095
violin1,41,20.9686
violin2,41,20.9519
viola,41,20.9414
cello,41,20.9170
violin1,42,21.4574
violin2,42,21.4367
viola,42,21.4484
cello,42,21.4213
violin1,43,21.9672
violin2,43,21.9303
viola,43,21.9482
cello,43,21.9087
violin1,44,22.4480
violin2,44,22.4449
viola,44,22.4594
cello,44,22.4072
violin1,45,22.9284
violin2,45,22.9449
viola,45,22.9497
cello,45,22.9195
violin1,46,23.4277
violin2,46,23.4186
viola,46,23.4472
cello,46,23.4302
violin1,47,23.9575
violin2,47,23.9388
viola,47,23.9462
cello,47,23.9393
violin1,48,24.4759
violin2,48,24.4738
viola,48,24.4547
cello,48,24.4302
violin1,49,24.9616
violin2,49,24.9525
viola,49,24.9657
cello,49,24.9275
violin1,50,25.4678
violin2,50,25.4758
viola,50,25.4582
cello,50,25.4073
violin1,51,25.9606
violin2,51,25.9761
viola,51,25.9648
cello,51,25.8916
violin1,52,26.4449
violin2,52,26.4350
viola,52,26.4607
cello,52,26.3953
violin1,53,26.9509
violin2,53,26.9299
viola,53,26.9443
cello,53,26.9015
violin1,54,27.4442
violin2,54,27.4275
viola,54,27.4379
cello,54,27.4163
violin1,55,27.9492
violin2,55,27.9312
viola,55,27.9436
cello,55,27.8946
violin1,56,28.4380
violin2,56,28.4360
viola,56,28.4536
cello,56,28.3972
violin1,57,28.9329
violin2,57,28.9099
viola,57,28.9452
cello,57,28.9020
violin1,58,29.4335
violin2,58,29.4258
viola,58,29.4384
cello,58,29.3892
violin1,59,29.9326
violin2,59,29.9079
viola,59,29.9348
cello,59,29.8929
violin1,60,30.4252
violin2,60,30.4012
viola,60,30.4282
cello,60,30.4076
violin1,61,30.9282
violin2,61,30.9078
viola,61,30.9297
cello,61,30.9227
violin1,62,31.4575
violin2,62,31.4290
viola,62,31.4546
cello,62,31.4218
violin1,63,31.9399
violin2,63,31.9526
viola,63,31.9605
cello,63,31.9057
violin1,64,32.4329
violin2,64,32.4380
viola,64,32.4588
cello,64,32.4034
violin1,65,32.9407
violin2,65,32.9223
viola,65,32.9321
cello,65,32.9040
violin1,66,33.4617
violin2,66,33.4251
viola,66,33.4239
cello,66,33.3936
violin1,67,33.9298
violin2,67,33.9215
viola,67,33.9347
cello,67,33.9056
violin1,68,34.4104
violin2,68,34.4091
viola,68,34.4496
cello,68,34.4068
violin1,69,34.9250
violin2,69,34.9378
viola,69,34.9175
cello,69,34.8981
violin1,70,35.4428
violin2,70,35.4059
viola,70,35.4473
cello,70,35.3844
violin1,71,35.9392
violin2,71,35.9064
viola,71,35.9331
cello,71,35.8828
violin1,72,36.4284
violin2,72,36.4206
viola,72,36.4191
cello,72,36.3740
violin1,73,36.9243
violin2,73,36.8921
viola,73,36.9242
cello,73,36.8927
violin1,74,37.4214
violin2,74,37.4042
viola,74,37.4345
cello,74,37.3899
violin1,75,37.9276
violin2,75,37.9190
viola,75,37.9298
cello,75,37.8968
violin1,76,38.4307
violin2,76,38.4192
viola,76,38.4173
cello,76,38.3983
violin1,77,38.9560
violin2,77,38.9263
viola,77,38.9301
cello,77,38.8978
violin1,78,39.4490
violin2,78,39.4224
viola,78,39.4396
cello,78,39.3911
violin1,79,39.9353
violin2,79,39.9337
viola,79,39.9330
cello,79,39.8699
violin1,80,40.4224
violin2,80,40.4120
viola,80,40.4357
cello,80,40.3823
violin1,81,40.9295
violin2,81,40.8966
viola,81,40.9338
cello,81,40.8781
violin1,82,41.4118
violin2,82,41.4308
viola,82,41.4299
cello,82,41.3797
violin1,83,41.9108
violin2,83,41.9144
viola,83,41.9291
cello,83,41.8700
violin1,84,42.4203
violin2,84,42.4015
viola,84,42.4087
cello,84,42.3805
violin1,85,42.9124
violin2,85,42.8946
viola,85,42.9124
cello,85,42.8676
violin1,86,43.3947
violin2,86,43.4050
viola,86,43.4022
cello,86,43.3580
violin1,87,43.9014
violin2,87,43.8797
viola,87,43.9215
cello,87,43.8564
violin1,88,44.4095
violin2,88,44.3805
viola,88,44.3979
cello,88,44.3538
violin1,89,44.9033
violin2,89,44.8999
viola,89,44.8951
cello,89,44.8568
violin1,90,45.3796
violin2,90,45.3869
viola,90,45.3823
cello,90,45.3425
violin1,91,45.8881
violin2,91,45.8795
viola,91,45.9114
cello,91,45.8473
violin1,92,46.3887
violin2,92,46.3789
viola,92,46.3788
cello,92,46.3399
violin1,93,46.8784
violin2,93,46.8782
viola,93,46.8855
cello,93,46.8228
violin1,94,47.3730
violin2,94,47.3627
viola,94,47.3708
cello,94,47.3292
violin1,95,47.8606
violin2,95,47.8447
viola,95,47.8706
cello,95,47.8431
violin1,96,48.3766
violin2,96,48.3548
viola,96,48.3841
cello,96,48.3297
violin1,97,48.8575
violin2,97,48.8605
viola,97,48.9031
cello,97,48.8247
violin1,98,49.3815
violin2,98,49.3584
viola,98,49.3722
cello,98,49.3480
violin1,99,49.8667
violin2,99,49.8669
viola,99,49.8927
cello,99,49.8609
violin1,100,50.3834
violin2,100,50.3647
viola,100,50.4084
cello,100,50.3661
violin1,101,50.8855
violin2,101,50.8544
viola,101,50.9185
cello,101,50.8621
violin1,102,51.3814
violin2,102,51.3747
viola,102,51.4001
cello,102,51.3683
violin1,103,51.8967
violin2,103,51.8906
viola,103,51.8946
cello,103,51.8712
violin1,104,52.4127
violin2,104,52.3901
viola,104,52.4075
cello,104,52.3604
violin1,105,52.9028
violin2,105,52.8924
viola,105,52.8969
cello,105,52.8663
violin1,106,53.4025
violin2,106,53.4087
viola,106,53.3878
cello,106,53.3638
violin1,107,53.9137
violin2,107,53.8783
viola,107,53.8943
cello,107,53.8731
violin1,108,54.3965
violin2,108,54.3872
viola,108,54.4160
cello,108,54.3727
violin1,109,54.8938
violin2,109,54.8823
viola,109,54.9147
cello,109,54.8649
violin1,110,55.3879
violin2,110,55.3595
viola,110,55.3975
cello,110,55.3555
violin1,111,55.8915
violin2,111,55.8710
viola,111,55.8922
cello,111,55.8627
violin1,112,56.3968
violin2,112,56.3746
viola,112,56.3784
cello,112,56.3566
violin1,113,56.9170
violin2,113,56.8805
viola,113,56.8805
cello,113,56.8718
violin1,114,57.4061
violin2,114,57.3951
viola,114,57.3947
cello,114,57.3834
violin1,115,57.9100
violin2,115,57.9183
viola,115,57.9020
cello,115,57.8930
violin1,116,58.4249
violin2,116,58.4034
viola,116,58.4000
cello,116,58.3885
violin1,117,58.9123
violin2,117,58.9381
viola,117,58.9214
cello,117,58.8919
violin1,118,59.4338
violin2,118,59.4599
viola,118,59.4389
cello,118,59.4042
violin1,119,59.9391
violin2,119,59.9390
viola,119,59.9462
cello,119,59.9022
violin1,120,60.4403
violin2,120,60.4297
viola,120,60.4386
cello,120,60.4084
violin1,121,60.9575
violin2,121,60.9289
viola,121,60.9428
cello,121,60.9190
violin1,122,61.4542
violin2,122,61.4356
viola,122,61.4230
cello,122,61.4443
violin1,123,61.9579
violin2,123,61.9656
viola,123,61.9541
cello,123,61.9326
violin1,124,62.4742
violin2,124,62.4503
viola,124,62.4568
cello,124,62.4161
violin1,125,62.9687
violin2,125,62.9541
viola,125,62.9518
cello,125,62.9196
violin1,126,63.4759
violin2,126,63.4464
viola,126,63.4639
cello,126,63.3895
violin1,127,63.9391
violin2,127,63.9374
viola,127,63.9519
cello,127,63.9045
violin1,128,64.4400
violin2,128,64.4334
viola,128,64.4700
cello,128,64.4098
violin1,129,64.9366
violin2,129,64.9506
viola,129,64.9407
cello,129,64.9093
violin1,130,65.4401
violin2,130,65.4379
viola,130,65.4222
cello,130,65.3971
violin1,131,65.9487
violin2,131,65.9356
viola,131,65.9380
cello,131,65.8884
violin1,132,66.4173
violin2,132,66.4296
viola,132,66.4213
cello,132,66.3710
violin1,133,66.9130
violin2,133,66.9116
viola,133,66.9075
cello,133,66.8792
violin1,134,67.4245
violin2,134,67.4242
viola,134,67.4114
cello,134,67.3777
violin1,135,67.8983
violin2,135,67.8976
viola,135,67.9037
cello,135,67.8710
violin1,136,68.3900
violin2,136,68.3991
viola,136,68.4096
cello,136,68.3691
violin1,137,68.9142
violin2,137,68.8823
viola,137,68.9117
cello,137,68.8656
violin1,138,69.4020
violin2,138,69.3933
viola,138,69.3937
cello,138,69.3677
violin1,139,69.9227
violin2,139,69.8819
viola,139,69.9126
cello,139,69.8726
violin1,140,70.4016
violin2,140,70.4093
viola,140,70.4186
cello,140,70.3568
violin1,141,70.9138
violin2,141,70.9016
viola,141,70.9205
cello,141,70.8677
violin1,142,71.4035
violin2,142,71.3987
viola,142,71.4044
cello,142,71.3716
violin1,143,71.9064
violin2,143,71.9000
viola,143,71.8926
cello,143,71.8902
violin1,144,72.4161
violin2,144,72.3821
viola,144,72.4222
cello,144,72.3814
violin1,145,72.9250
violin2,145,72.9134
viola,145,72.9300
cello,145,72.8961
violin1,146,73.4232
violin2,146,73.4295
viola,146,73.4406
cello,146,73.3997
violin1,147,73.9290
violin2,147,73.9327
viola,147,73.9403
cello,147,73.9094
violin1,148,74.4408
violin2,148,74.4342
viola,148,74.4354
cello,148,74.4000
violin1,149,74.9427
violin2,149,74.9429
viola,149,74.9294
cello,149,74.9129
violin1,150,75.4544
violin2,150,75.4308
viola,150,75.4295
cello,150,75.4107
violin1,151,75.9598
violin2,151,75.8980
viola,151,75.9230
cello,151,75.9368
violin1,152,76.4663
violin2,152,76.4158
viola,152,76.4530
cello,152,76.4461
violin1,153,76.9590
violin2,153,76.9556
viola,153,76.9602
cello,153,76.9337
violin1,154,77.4656
violin2,154,77.4739
viola,154,77.4756
cello,154,77.4272
violin1,155,77.9688
violin2,155,77.9636
viola,155,77.9699
cello,155,77.9274
violin1,156,78.4603
violin2,156,78.4585
viola,156,78.4799
cello,156,78.4329
violin1,157,78.9771
violin2,157,78.9633
viola,157,78.9696
cello,157,78.9316
violin1,158,79.4737
violin2,158,79.4585
viola,158,79.4460
cello,158,79.4227
violin1,159,79.9648
violin2,159,79.9625
viola,159,79.9593
cello,159,79.9213
violin1,160,80.4646
violin2,160,80.4556
viola,160,80.4598
cello,160,80.4142
