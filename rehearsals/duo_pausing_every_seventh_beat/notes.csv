player,beat,seconds
violin,1,2.0146
cello,1,2.0068
violin,2,2.5067
cello,2,2.5217
violin,3,3.0314
cello,3,3.0134
violin,4,3.5125
cello,4,3.5321
violin,5,4.0131
cello,5,4.0191
violin,6,4.5179
cello,6,4.5258
violin,7,5.0142
cello,7,5.0572
violin,8,6.5471
cello,8,6.5525
violin,9,7.0513
cello,9,7.0492
violin,10,7.5345
cello,10,7.5608
violin,11,8.0578
cello,11,8.0544
violin,12,8.5611
cello,12,8.5577
violin,13,9.0674
cello,13,9.0742
violin,14,9.5662
cello,14,9.5740
violin,15,11.0930
cello,15,11.0710
violin,16,11.5986
cello,16,11.6053
violin,17,12.0962
cello,17,12.1143
violin,18,12.5886
cello,18,12.6320
violin,19,13.1138
cello,19,13.1244
violin,20,13.6255
cello,20,13.6390
violin,21,14.1408
cello,21,14.1520
violin,22,15.6419
cello,22,15.6686
violin,23,16.1558
cello,23,16.1838
violin,24,16.6673
cello,24,16.6861
violin,25,17.1644
cello,25,17.1968
violin,26,17.7033
cello,26,17.6858
violin,27,18.2251
cello,27,18.1950
violin,28,18.7283
cello,28,18.6880
violin,29,20.2300
cello,29,20.2117
violin,30,20.7322
cello,30,20.7393
violin,31,21.2321
cello,31,21.2136
violin,32,21.7266
cello,32,21.7252
violin,33,22.2252
cello,33,22.2464
violin,34,22.7532
cello,34,22.7442
violin,35,23.2682
cello,35,23.2365
violin,36,24.7720
cello,36,24.7625
violin,37,25.2846
cello,37,25.2434
violin,38,25.7941
cello,38,25.7653
violin,39,26.2884
cello,39,26.2856
violin,40,26.7836
cello,40,26.7950
violin,41,27.3061
cello,41,27.3053
violin,42,27.8026
cello,42,27.8026
violin,43,29.3067
cello,43,29.3120
violin,44,29.8136
cello,44,29.8267
violin,45,30.3092
cello,45,30.3223
violin,46,30.8199
cello,46,30.8274
violin,47,31.3186
cello,47,31.3441
violin,48,31.8262
cello,48,31.8501
violin,49,32.3372
cello,49,32.3476
violin,50,33.8421
cello,50,33.8433
violin,51,34.3647
cello,51,34.3361
violin,52,34.8711
cello,52,34.8351
violin,53,35.3827
cello,53,35.3304
violin,54,35.8619
cello,54,35.8382
violin,55,36.3687
cello,55,36.3548
violin,56,36.8793
cello,56,36.8639
violin,57,38.3783
cello,57,38.3682
violin,58,38.8956
cello,58,38.8565
violin,59,39.3791
cello,59,39.3728
violin,60,39.8678
cello,60,39.8808
violin,61,40.3743
cello,61,40.3816
violin,62,40.8907
cello,62,40.8763
violin,63,41.3778
cello,63,41.3734
violin,64,42.8784
cello,64,42.8836
violin,65,43.3561
cello,65,43.3899
violin,66,43.8861
cello,66,43.8900
violin,67,44.3776
cello,67,44.3921
violin,68,44.8966
cello,68,44.8948
violin,69,45.3925
cello,69,45.4055
