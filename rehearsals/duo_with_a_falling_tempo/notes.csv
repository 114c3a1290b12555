player,beat,seconds
violin,1,10.001
cello,1,9.997
violin,2,10.506
cello,2,10.501
violin,3,11.015
cello,3,11.017
violin,4,11.547
cello,4,11.528
violin,5,12.058
cello,5,12.060
violin,6,12.577
cello,6,12.586
violin,7,13.105
cello,7,13.081
violin,8,13.623
cello,8,13.609
violin,9,14.145
cello,9,14.130
violin,10,14.652
cello,10,14.649
violin,11,15.174
cello,11,15.173
violin,12,15.677
cello,12,15.696
violin,13,16.233
cello,13,16.212
violin,14,16.715
cello,14,16.736
violin,15,17.219
cello,15,17.249
violin,16,17.763
cello,16,17.753
violin,17,18.284
cello,17,18.273
violin,18,18.799
cello,18,18.799
violin,19,19.314
cello,19,19.316
violin,20,19.856
cello,20,19.848
violin,21,20.375
cello,21,20.399
violin,22,20.919
cello,22,20.912
violin,23,21.449
cello,23,21.450
violin,24,21.977
cello,24,21.984
violin,25,22.520
cello,25,22.520
violin,26,23.060
cello,26,23.053
violin,27,23.582
cello,27,23.578
violin,28,24.109
cello,28,24.115
violin,29,24.665
cello,29,24.640
violin,30,25.171
cello,30,25.199
violin,31,25.723
cello,31,25.711
violin,32,26.266
cello,32,26.232
violin,33,26.791
cello,33,26.797
violin,34,27.325
cello,34,27.344
violin,35,27.882
cello,35,27.870
violin,36,28.402
cello,36,28.390
violin,37,28.904
cello,37,28.940
violin,38,29.462
cello,38,29.444
violin,39,29.993
cello,39,29.995
violin,40,30.539
cello,40,30.544
violin,41,31.082
cello,41,31.064
violin,42,31.615
cello,42,31.602
violin,43,32.157
cello,43,32.145
violin,44,32.700
cello,44,32.683
violin,45,33.242
cello,45,33.224
violin,46,33.786
cello,46,33.789
violin,47,34.343
cello,47,34.335
violin,48,34.884
cello,48,34.872
violin,49,35.453
cello,49,35.406
violin,50,35.988
cello,50,35.960
violin,51,36.526
cello,51,36.528
violin,52,37.066
cello,52,37.055
violin,53,37.600
cello,53,37.620
violin,54,38.142
cello,54,38.153
violin,55,38.696
cello,55,38.693
violin,56,39.222
cello,56,39.242
violin,57,39.785
cello,57,39.763
violin,58,40.337
cello,58,40.335
violin,59,40.883
cello,59,40.891
violin,60,41.450
cello,60,41.412
violin,61,41.984
cello,61,41.964
violin,62,42.520
cello,62,42.513
violin,63,43.065
cello,63,43.067
violin,64,43.622
cello,64,43.627
violin,65,44.165
cello,65,44.182
violin,66,44.718
cello,66,44.711
violin,67,45.262
cello,67,45.275
violin,68,45.828
cello,68,45.835
violin,69,46.398
cello,69,46.396
violin,70,46.941
cello,70,46.959
violin,71,47.521
cello,71,47.511
violin,72,48.072
cello,72,48.058
violin,73,48.648
cello,73,48.642
violin,74,49.194
cello,74,49.219
violin,75,49.746
cello,75,49.756
violin,76,50.325
cello,76,50.299
violin,77,50.876
cello,77,50.861
violin,78,51.439
cello,78,51.445
violin,79,51.993
cello,79,51.989
violin,80,52.552
cello,80,52.572
violin,81,53.129
cello,81,53.117
violin,82,53.696
cello,82,53.692
violin,83,54.230
cello,83,54.233
violin,84,54.785
cello,84,54.801
violin,85,55.350
cello,85,55.365
violin,86,55.908
cello,86,55.921
violin,87,56.469
cello,87,56.462
violin,88,57.037
cello,88,57.013
violin,89,57.588
cello,89,57.591
violin,90,58.137
cello,90,58.163
violin,91,58.703
cello,91,58.718
violin,92,59.281
cello,92,59.271
violin,93,59.845
cello,93,59.835
violin,94,60.412
cello,94,60.399
violin,95,60.957
cello,95,60.978
violin,96,61.516
cello,96,61.532
