player,beat,seconds
violin,1,9.997
cello,1,10.001
violin,2,10.510
cello,2,10.500
violin,3,11.019
cello,3,11.026
violin,4,11.541
cello,4,11.521
violin,5,12.039
cello,5,12.033
violin,6,12.534
cello,6,12.552
violin,7,13.053
cello,7,13.033
violin,8,13.557
cello,8,13.555
violin,9,14.076
cello,9,14.079
violin,10,14.568
cello,10,14.593
violin,11,15.094
cello,11,15.079
violin,12,15.585
cello,12,15.586
violin,13,16.088
cello,13,16.087
violin,14,16.625
cello,14,16.582
violin,15,17.118
cello,15,17.094
violin,16,17.627
cello,16,17.615
violin,17,18.139
cello,17,18.119
violin,18,18.651
cello,18,18.655
violin,19,19.168
cello,19,19.162
violin,20,19.684
cello,20,19.660
violin,21,20.173
cello,21,20.181
violin,22,20.703
cello,22,20.680
violin,23,21.219
cello,23,21.197
violin,24,21.717
cello,24,21.716
violin,25,22.232
cello,25,22.227
violin,26,22.737
cello,26,22.724
violin,27,23.237
cello,27,23.249
violin,28,23.742
cello,28,23.752
violin,29,24.257
cello,29,24.250
violin,30,24.767
cello,30,24.792
violin,31,25.278
cello,31,25.277
violin,32,25.796
cello,32,25.793
violin,33,26.314
cello,33,26.293
violin,34,26.819
cello,34,26.805
violin,35,27.317
cello,35,27.309
violin,36,27.814
cello,36,27.828
violin,37,28.320
cello,37,28.323
violin,38,28.832
cello,38,28.849
violin,39,29.348
cello,39,29.349
violin,40,29.880
cello,40,29.877
violin,41,30.401
cello,41,30.370
violin,42,30.907
cello,42,30.879
violin,43,31.433
cello,43,31.388
violin,44,31.926
cello,44,31.895
violin,45,32.430
cello,45,32.430
violin,46,32.937
cello,46,32.929
violin,47,33.442
cello,47,33.450
violin,48,33.964
cello,48,33.959
violin,49,34.476
cello,49,34.470
violin,50,34.974
cello,50,34.988
violin,51,35.507
cello,51,35.481
violin,52,36.018
cello,52,36.000
violin,53,36.508
cello,53,36.515
violin,54,37.007
cello,54,37.051
violin,55,37.548
cello,55,37.539
violin,56,38.068
cello,56,38.067
violin,57,38.580
cello,57,38.584
violin,58,39.097
cello,58,39.091
violin,59,39.615
cello,59,39.594
violin,60,40.115
cello,60,40.114
violin,61,40.637
cello,61,40.623
violin,62,41.143
cello,62,41.112
violin,63,41.652
cello,63,41.633
violin,64,42.164
cello,64,42.158
violin,65,42.658
cello,65,42.657
violin,66,43.168
cello,66,43.168
violin,67,43.681
cello,67,43.664
violin,68,44.198
cello,68,44.182
violin,69,44.710
cello,69,44.697
violin,70,45.231
cello,70,45.211
violin,71,45.715
cello,71,45.722
violin,72,46.218
cello,72,46.243
violin,73,46.750
cello,73,46.745
violin,74,47.241
cello,74,47.269
violin,75,47.768
cello,75,47.767
violin,76,48.293
cello,76,48.279
violin,77,48.803
cello,77,48.787
violin,78,49.311
cello,78,49.291
violin,79,49.800
cello,79,49.807
violin,80,50.330
cello,80,50.322
violin,81,50.828
cello,81,50.845
violin,82,51.346
cello,82,51.342
violin,83,51.864
cello,83,51.852
violin,84,52.376
cello,84,52.374
violin,85,52.887
cello,85,52.878
violin,86,53.403
cello,86,53.389
violin,87,53.914
cello,87,53.900
violin,88,54.425
cello,88,54.409
violin,89,54.933
cello,89,54.917
violin,90,55.459
cello,90,55.413
violin,91,55.956
cello,91,55.950
violin,92,56.467
cello,92,56.463
violin,93,56.978
cello,93,56.973
violin,94,57.483
cello,94,57.484
violin,95,57.972
cello,95,57.998
violin,96,58.489
cello,96,58.496
violin,97,58.989
cello,97,59.009
violin,98,59.502
cello,98,59.504
violin,99,60.016
cello,99,60.003
violin,100,60.520
cello,100,60.508
violin,101,61.045
cello,101,61.029
violin,102,61.546
cello,102,61.548
violin,103,62.057
cello,103,62.048
violin,104,62.568
cello,104,62.589
violin,105,63.068
cello,105,63.081
violin,106,63.590
cello,106,63.573
violin,107,64.093
cello,107,64.073
violin,108,64.584
cello,108,64.592
violin,109,65.113
cello,109,65.100
violin,110,65.605
cello,110,65.618
violin,111,66.109
cello,111,66.107
violin,112,66.639
cello,112,66.611
violin,113,67.140
cello,113,67.140
violin,114,67.658
cello,114,67.644
violin,115,68.182
cello,115,68.145
violin,116,68.688
cello,116,68.674
violin,117,69.192
cello,117,69.194
violin,118,69.692
cello,118,69.688
violin,119,70.194
cello,119,70.208
violin,120,70.731
cello,120,70.704
violin,121,71.239
cello,121,71.227
violin,122,71.754
cello,122,71.724
violin,123,72.256
cello,123,72.242
violin,124,72.761
cello,124,72.763
violin,125,73.269
cello,125,73.271
violin,126,73.784
cello,126,73.793
violin,127,74.291
cello,127,74.307
violin,128,74.809
cello,128,74.816
violin,129,75.308
cello,129,75.323
violin,130,75.841
cello,130,75.841
violin,131,76.334
cello,131,76.354
violin,132,76.838
cello,132,76.856
violin,133,77.359
cello,133,77.353
violin,134,77.853
cello,134,77.852
violin,135,78.381
cello,135,78.378
violin,136,78.899
cello,136,78.906
violin,137,79.411
cello,137,79.409
violin,138,79.920
cello,138,79.914
violin,139,80.444
cello,139,80.423
violin,140,80.954
cello,140,80.954
violin,141,81.455
cello,141,81.459
violin,142,81.962
cello,142,81.968
violin,143,82.482
cello,143,82.473
violin,144,82.990
cello,144,82.956
violin,145,83.485
cello,145,83.458
violin,146,83.989
cello,146,83.990
violin,147,84.503
cello,147,84.496
violin,148,85.021
cello,148,85.009
violin,149,85.520
cello,149,85.530
violin,150,86.034
cello,150,86.026
violin,151,86.551
cello,151,86.528
violin,152,87.056
cello,152,87.038
violin,153,87.551
cello,153,87.570
violin,154,88.075
cello,154,88.089
violin,155,88.579
cello,155,88.589
violin,156,89.111
cello,156,89.080
violin,157,89.603
cello,157,89.606
violin,158,90.112
cello,158,90.124
violin,159,90.644
cello,159,90.623
violin,160,91.150
cello,160,91.130
violin,1,209.999
cello,1,209.997
violin,2,210.540
cello,2,210.512
violin,3,211.033
cello,3,211.006
violin,4,211.529
cello,4,211.520
violin,5,212.030
cello,5,212.017
violin,6,212.527
cello,6,212.525
violin,7,213.042
cello,7,213.015
violin,8,213.514
cello,8,213.543
violin,9,214.037
cello,9,214.015
violin,10,214.520
cello,10,214.516
violin,11,215.022
cello,11,215.006
violin,12,215.535
cello,12,215.500
violin,13,216.015
cello,13,216.016
violin,14,216.522
cello,14,216.512
violin,15,216.999
cello,15,217.007
violin,16,217.518
cello,16,217.533
violin,17,218.015
cello,17,218.020
violin,18,218.533
cello,18,218.506
violin,19,219.029
cello,19,219.014
violin,20,219.523
cello,20,219.505
violin,21,220.029
cello,21,220.023
violin,22,220.534
cello,22,220.526
violin,23,221.038
cello,23,221.028
violin,24,221.534
cello,24,221.511
violin,25,222.020
cello,25,222.026
violin,26,222.525
cello,26,222.527
violin,27,223.026
cello,27,223.016
violin,28,223.525
cello,28,223.536
violin,29,224.022
cello,29,224.040
violin,30,224.539
cello,30,224.538
violin,31,225.049
cello,31,225.031
violin,32,225.533
cello,32,225.546
violin,33,226.020
cello,33,226.017
violin,34,226.504
cello,34,226.528
violin,35,227.031
cello,35,227.011
violin,36,227.526
cello,36,227.516
violin,37,228.038
cello,37,228.021
violin,38,228.541
cello,38,228.528
violin,39,229.034
cello,39,229.022
violin,40,229.514
cello,40,229.528
violin,41,230.028
cello,41,230.015
violin,42,230.551
cello,42,230.522
violin,43,231.037
cello,43,231.055
violin,44,231.553
cello,44,231.516
violin,45,232.026
cello,45,232.033
violin,46,232.538
cello,46,232.504
violin,47,233.023
cello,47,233.027
violin,48,233.535
cello,48,233.510
violin,49,234.016
cello,49,234.027
violin,50,234.541
cello,50,234.506
violin,51,235.017
cello,51,235.007
violin,52,235.517
cello,52,235.525
violin,53,236.012
cello,53,236.023
violin,54,236.516
cello,54,236.525
violin,55,237.045
cello,55,237.022
violin,56,237.525
cello,56,237.536
violin,57,238.033
cello,57,238.014
violin,58,238.504
cello,58,238.531
violin,59,239.015
cello,59,239.029
violin,60,239.513
cello,60,239.525
violin,61,240.025
cello,61,240.020
violin,62,240.511
cello,62,240.535
violin,63,241.017
cello,63,241.011
violin,64,241.510
cello,64,241.498
violin,65,242.021
cello,65,242.022
violin,66,242.527
cello,66,242.521
violin,67,243.028
cello,67,243.002
violin,68,243.545
cello,68,243.495
violin,69,243.996
cello,69,244.044
violin,70,244.538
cello,70,244.512
violin,71,245.001
cello,71,245.019
violin,72,245.528
cello,72,245.522
violin,73,246.040
cello,73,246.013
violin,74,246.527
cello,74,246.526
violin,75,247.043
cello,75,247.039
violin,76,247.537
cello,76,247.521
violin,77,248.027
cello,77,248.032
violin,78,248.534
cello,78,248.514
violin,79,249.024
cello,79,249.021
violin,80,249.530
cello,80,249.542
violin,81,250.022
cello,81,250.028
violin,82,250.538
cello,82,250.525
violin,83,251.025
cello,83,251.015
violin,84,251.519
cello,84,251.499
violin,85,252.019
cello,85,252.027
violin,86,252.527
cello,86,252.530
violin,87,253.013
cello,87,253.025
violin,88,253.532
cello,88,253.509
violin,89,254.037
cello,89,254.035
violin,90,254.515
cello,90,254.542
violin,91,255.048
cello,91,255.020
violin,92,255.536
cello,92,255.532
violin,93,256.026
cello,93,256.034
violin,94,256.508
cello,94,256.515
violin,95,257.014
cello,95,257.043
violin,96,257.532
cello,96,257.516
violin,97,258.021
cello,97,258.025
violin,98,258.503
cello,98,258.511
violin,99,259.032
cello,99,258.995
violin,100,259.498
cello,100,259.530
violin,101,260.021
cello,101,260.019
violin,102,260.526
cello,102,260.521
violin,103,261.003
cello,103,261.017
violin,104,261.523
cello,104,261.515
violin,105,262.001
cello,105,262.019
violin,106,262.511
cello,106,262.529
violin,107,263.042
cello,107,263.018
violin,108,263.512
cello,108,263.529
violin,109,264.012
cello,109,264.003
violin,110,264.498
cello,110,264.512
violin,111,265.013
cello,111,264.997
violin,112,265.509
cello,112,265.512
violin,113,266.002
cello,113,266.030
violin,114,266.498
cello,114,266.507
violin,115,267.020
cello,115,267.014
violin,116,267.513
cello,116,267.526
violin,117,268.034
cello,117,268.006
violin,118,268.520
cello,118,268.535
violin,119,269.013
cello,119,269.020
violin,120,269.515
cello,120,269.498
violin,121,270.019
cello,121,270.016
violin,122,270.526
cello,122,270.514
violin,123,270.997
cello,123,271.020
violin,124,271.529
cello,124,271.510
violin,125,272.030
cello,125,272.051
violin,126,272.523
cello,126,272.548
violin,127,273.025
cello,127,273.015
violin,128,273.523
cello,128,273.518
violin,129,274.005
cello,129,274.015
violin,130,274.526
cello,130,274.508
violin,131,275.016
cello,131,275.023
violin,132,275.517
cello,132,275.536
violin,133,276.025
cello,133,276.025
violin,134,276.523
cello,134,276.526
violin,135,277.012
cello,135,277.024
violin,136,277.511
cello,136,277.492
violin,137,278.003
cello,137,278.048
violin,138,278.550
cello,138,278.486
violin,139,279.020
cello,139,278.998
violin,140,279.514
cello,140,279.518
violin,141,280.009
cello,141,280.030
violin,142,280.533
cello,142,280.523
violin,143,281.032
cello,143,281.015
violin,144,281.503
cello,144,281.507
violin,145,282.018
cello,145,282.016
violin,146,282.508
cello,146,282.539
violin,147,283.024
cello,147,283.014
violin,148,283.530
cello,148,283.503
violin,149,284.023
cello,149,284.028
violin,150,284.543
cello,150,284.520
violin,151,285.020
cello,151,285.033
violin,152,285.540
cello,152,285.507
violin,153,286.026
cello,153,286.023
violin,154,286.534
cello,154,286.499
violin,155,287.022
cello,155,287.028
violin,156,287.538
cello,156,287.525
violin,157,288.033
cello,157,288.024
violin,158,288.518
cello,158,288.531
violin,159,289.040
cello,159,289.027
violin,160,289.536
cello,160,289.514
violin,161,290.022
cello,161,290.038
violin,162,290.542
cello,162,290.516
violin,163,291.012
cello,163,291.035
violin,164,291.516
cello,164,291.534
violin,165,292.023
cello,165,292.000
violin,166,292.488
cello,166,292.516
violin,167,293.026
cello,167,293.003
violin,168,293.540
cello,168,293.518
violin,169,294.027
cello,169,294.030
violin,170,294.533
cello,170,294.528
violin,171,295.018
cello,171,295.019
violin,172,295.529
cello,172,295.515
violin,173,296.029
cello,173,296.005
violin,174,296.526
cello,174,296.544
violin,175,297.012
cello,175,297.010
violin,176,297.551
cello,176,297.528
violin,177,298.025
cello,177,298.029
violin,178,298.521
cello,178,298.531
violin,179,299.014
cello,179,299.015
violin,180,299.523
cello,180,299.517
violin,181,300.035
cello,181,300.010
violin,182,300.528
cello,182,300.505
violin,183,301.021
cello,183,301.010
violin,184,301.527
cello,184,301.525
violin,185,302.000
cello,185,302.037
violin,186,302.512
cello,186,302.527
violin,187,303.030
cello,187,303.023
violin,188,303.550
cello,188,303.504
violin,189,304.038
cello,189,304.046
violin,190,304.524
cello,190,304.528
violin,191,305.042
cello,191,305.023
violin,192,305.535
cello,192,305.515
violin,193,306.018
cello,193,306.027
violin,194,306.518
cello,194,306.530
violin,195,307.015
cello,195,307.028
violin,196,307.531
cello,196,307.509
violin,197,308.001
cello,197,308.012
violin,198,308.522
cello,198,308.497
violin,199,309.007
cello,199,309.036
violin,200,309.515
cello,200,309.518
violin,201,310.008
cello,201,310.013
violin,202,310.511
cello,202,310.521
violin,203,311.021
cello,203,311.004
violin,204,311.532
cello,204,311.508
violin,205,312.024
cello,205,312.021
violin,206,312.544
cello,206,312.510
violin,207,313.011
cello,207,313.028
violin,208,313.505
cello,208,313.520
violin,209,314.009
cello,209,314.001
violin,210,314.505
cello,210,314.517
violin,211,315.017
cello,211,315.002
violin,212,315.503
cello,212,315.509
violin,213,315.997
cello,213,316.012
violin,214,316.514
cello,214,316.503
violin,215,317.005
cello,215,317.010
violin,216,317.534
cello,216,317.521
violin,217,318.013
cello,217,318.012
violin,218,318.512
cello,218,318.505
violin,219,319.014
cello,219,319.009
violin,220,319.521
cello,220,319.501
violin,221,320.012
cello,221,320.023
violin,222,320.497
cello,222,320.510
violin,223,321.015
cello,223,321.017
violin,224,321.524
cello,224,321.513
violin,225,322.013
cello,225,322.020
violin,226,322.520
cello,226,322.532
violin,227,323.029
cello,227,323.030
violin,228,323.537
cello,228,323.531
violin,229,324.017
cello,229,324.050
violin,230,324.533
cello,230,324.532
violin,231,325.018
cello,231,325.026
violin,232,325.544
cello,232,325.498
violin,233,326.000
cello,233,326.021
violin,234,326.513
cello,234,326.506
violin,235,327.010
cello,235,327.008
violin,236,327.503
cello,236,327.509
violin,237,328.030
cello,237,328.019
violin,238,328.519
cello,238,328.515
violin,239,329.037
cello,239,329.035
violin,240,329.517
cello,240,329.521
violin,241,330.021
cello,241,330.005
violin,242,330.493
cello,242,330.496
violin,243,331.009
cello,243,331.011
violin,244,331.519
cello,244,331.496
violin,245,332.001
cello,245,332.020
violin,246,332.519
cello,246,332.522
violin,247,333.028
cello,247,333.030
violin,248,333.537
cello,248,333.547
violin,249,334.047
cello,249,334.038
violin,250,334.531
cello,250,334.530
violin,251,335.033
cello,251,335.016
violin,252,335.519
cello,252,335.537
violin,253,336.028
cello,253,336.019
violin,254,336.516
cello,254,336.532
violin,255,337.021
cello,255,337.010
violin,256,337.522
cello,256,337.525
violin,257,338.017
cello,257,338.005
violin,258,338.508
cello,258,338.532
violin,259,339.030
cello,259,339.011
violin,260,339.517
cello,260,339.525
violin,261,340.037
cello,261,340.036
violin,262,340.525
cello,262,340.529
violin,263,341.041
cello,263,341.026
violin,264,341.515
cello,264,341.508
violin,265,342.017
cello,265,342.006
violin,266,342.504
cello,266,342.510
violin,267,343.008
cello,267,343.018
violin,268,343.499
cello,268,343.516
violin,269,344.023
cello,269,344.008
violin,270,344.511
cello,270,344.536
violin,271,345.029
cello,271,345.006
violin,272,345.492
cello,272,345.506
violin,273,345.999
cello,273,346.004
violin,274,346.530
cello,274,346.517
violin,275,347.027
cello,275,347.025
violin,276,347.525
cello,276,347.526
violin,277,348.028
cello,277,348.032
violin,278,348.530
cello,278,348.503
violin,279,349.020
cello,279,349.003
violin,280,349.522
cello,280,349.526
violin,281,350.021
cello,281,350.038
violin,282,350.517
cello,282,350.517
violin,283,351.036
cello,283,351.016
violin,284,351.523
cello,284,351.495
violin,285,352.031
cello,285,352.004
violin,286,352.517
cello,286,352.504
violin,287,353.028
cello,287,353.030
violin,288,353.516
cello,288,353.529
violin,289,354.045
cello,289,354.028
violin,290,354.527
cello,290,354.538
violin,291,355.022
cello,291,355.019
violin,292,355.514
cello,292,355.531
violin,293,356.014
cello,293,356.008
violin,294,356.530
cello,294,356.514
violin,295,357.027
cello,295,357.014
violin,296,357.519
cello,296,357.507
violin,297,358.034
cello,297,358.012
violin,298,358.527
cello,298,358.527
violin,299,359.034
cello,299,359.009
violin,300,359.509
cello,300,359.505
