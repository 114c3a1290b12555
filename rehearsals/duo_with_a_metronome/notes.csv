player,beat,seconds
violin,1,9.997
cello,1,10.001
violin,2,10.502
cello,2,10.494
violin,3,11.004
cello,3,11.014
violin,4,11.515
cello,4,11.498
violin,5,12.004
cello,5,12.001
violin,6,12.491
cello,6,12.512
violin,7,13.002
cello,7,12.986
violin,8,13.502
cello,8,13.503
violin,9,14.012
cello,9,14.019
violin,10,14.491
cello,10,14.520
violin,11,15.008
cello,11,14.996
violin,12,15.491
cello,12,15.496
violin,13,15.989
cello,13,15.992
violin,14,16.524
cello,14,16.484
violin,15,17.008
cello,15,16.988
violin,16,17.511
cello,16,17.503
violin,17,18.013
cello,17,17.997
violin,18,18.516
cello,18,18.524
violin,19,19.018
cello,19,19.015
violin,20,19.521
cello,20,19.500
violin,21,19.998
cello,21,20.010
violin,22,20.520
cello,22,20.500
violin,23,21.025
cello,23,21.006
violin,24,21.510
cello,24,21.512
violin,25,22.013
cello,25,22.011
violin,26,22.506
cello,26,22.497
violin,27,22.999
cello,27,23.014
violin,28,23.495
cello,28,23.508
violin,29,24.002
cello,29,23.999
violin,30,24.505
cello,30,24.533
violin,31,25.001
cello,31,25.003
violin,32,25.511
cello,32,25.511
violin,33,26.018
cello,33,26.000
violin,34,26.512
cello,34,26.501
violin,35,27.000
cello,35,26.996
violin,36,27.491
cello,36,27.508
violin,37,27.991
cello,37,27.997
violin,38,28.498
cello,38,28.518
violin,39,29.004
cello,39,29.008
violin,40,29.526
cello,40,29.527
violin,41,30.030
cello,41,30.002
violin,42,30.523
cello,42,30.498
violin,43,31.037
cello,43,30.996
violin,44,31.517
cello,44,31.489
violin,45,32.012
cello,45,32.015
violin,46,32.507
cello,46,32.502
violin,47,33.003
cello,47,33.014
violin,48,33.515
cello,48,33.513
violin,49,34.014
cello,49,34.011
violin,50,34.501
cello,50,34.518
violin,51,35.022
cello,51,34.999
violin,52,35.522
cello,52,35.508
violin,53,36.000
cello,53,36.010
violin,54,36.489
cello,54,36.536
violin,55,37.019
cello,55,37.013
violin,56,37.525
cello,56,37.527
violin,57,38.019
cello,57,38.027
violin,58,38.521
cello,58,38.518
violin,59,39.024
cello,59,39.006
violin,60,39.510
cello,60,39.513
violin,61,40.021
cello,61,40.010
violin,62,40.514
cello,62,40.486
violin,63,41.016
cello,63,41.000
violin,64,41.518
cello,64,41.515
violin,65,41.999
cello,65,42.000
violin,66,42.501
cello,66,42.504
violin,67,43.006
cello,67,42.993
violin,68,43.516
cello,68,43.504
violin,69,44.017
cello,69,44.008
violin,70,44.526
cello,70,44.509
violin,71,44.996
cello,71,45.007
violin,72,45.491
cello,72,45.520
violin,73,46.015
cello,73,46.013
violin,74,46.493
cello,74,46.524
violin,75,47.009
cello,75,47.011
violin,76,47.524
cello,76,47.513
violin,77,48.019
cello,77,48.006
violin,78,48.515
cello,78,48.498
violin,79,48.995
cello,79,49.005
violin,80,49.517
cello,80,49.513
violin,81,50.002
cello,81,50.022
violin,82,50.509
cello,82,50.508
violin,83,51.016
cello,83,51.007
violin,84,51.516
cello,84,51.518
violin,85,52.014
cello,85,52.008
violin,86,52.518
cello,86,52.508
violin,87,53.017
cello,87,53.006
violin,88,53.516
cello,88,53.504
violin,89,54.013
cello,89,54.001
violin,90,54.529
cello,90,54.487
violin,91,55.016
cello,91,55.014
violin,92,55.514
cello,92,55.513
violin,93,56.012
cello,93,56.011
violin,94,56.506
cello,94,56.511
violin,95,56.985
cello,95,57.014
violin,96,57.495
cello,96,57.505
violin,97,57.988
cello,97,58.011
violin,98,58.495
cello,98,58.499
violin,99,59.002
cello,99,58.993
violin,100,59.500
cello,100,59.492
violin,101,60.020
cello,101,60.007
violin,102,60.508
cello,102,60.514
violin,103,61.008
cello,103,61.003
violin,104,61.510
cello,104,61.535
violin,105,61.994
cello,105,62.011
violin,106,62.508
cello,106,62.495
violin,107,63.003
cello,107,62.987
violin,108,63.490
cello,108,63.501
violin,109,64.013
cello,109,64.003
violin,110,64.495
cello,110,64.511
violin,111,64.991
cello,111,64.992
violin,112,65.517
cello,112,65.492
violin,113,66.009
cello,113,66.013
violin,114,66.516
cello,114,66.505
violin,115,67.029
cello,115,66.995
violin,116,67.523
cello,116,67.512
violin,117,68.013
cello,117,68.019
violin,118,68.500
cello,118,68.499
violin,119,68.995
cello,119,69.012
violin,120,69.523
cello,120,69.500
violin,121,70.019
cello,121,70.011
violin,122,70.522
cello,122,70.495
violin,123,71.013
cello,123,71.002
violin,124,71.508
cello,124,71.514
violin,125,72.005
cello,125,72.010
violin,126,72.510
cello,126,72.522
violin,127,73.003
cello,127,73.022
violin,128,73.509
cello,128,73.519
violin,129,73.995
cello,129,74.014
violin,130,74.520
cello,130,74.523
violin,131,74.998
cello,131,75.021
violin,132,75.490
cello,132,75.512
violin,133,76.004
cello,133,76.001
violin,134,76.490
cello,134,76.492
violin,135,77.014
cello,135,77.015
violin,136,77.520
cello,136,77.531
violin,137,78.015
cello,137,78.016
violin,138,78.510
cello,138,78.508
violin,139,79.024
cello,139,79.006
violin,140,79.521
cello,140,79.525
violin,141,80.006
cello,141,80.013
violin,142,80.502
cello,142,80.511
violin,143,81.013
cello,143,81.007
violin,144,81.510
cello,144,81.479
violin,145,82.000
cello,145,81.976
violin,146,82.502
cello,146,82.506
violin,147,83.007
cello,147,83.004
violin,148,83.516
cello,148,83.507
violin,149,84.004
cello,149,84.017
violin,150,84.506
cello,150,84.502
violin,151,85.014
cello,151,84.995
violin,152,85.511
cello,152,85.496
violin,153,85.998
cello,153,86.020
violin,154,86.511
cello,154,86.528
violin,155,87.000
cello,155,87.013
violin,156,87.522
cello,156,87.495
violin,157,88.004
cello,157,88.011
violin,158,88.503
cello,158,88.519
violin,159,89.024
cello,159,89.007
violin,160,89.517
cello,160,89.500
violin,161,90.008
cello,161,89.989
violin,162,90.508
cello,162,90.499
violin,163,90.989
cello,163,91.025
violin,164,91.486
cello,164,91.533
violin,165,92.006
cello,165,92.007
violin,166,92.507
cello,166,92.495
violin,167,93.027
cello,167,93.016
violin,168,93.520
cello,168,93.504
violin,169,94.014
cello,169,94.006
violin,170,94.517
cello,170,94.493
violin,171,95.032
cello,171,95.002
violin,172,95.524
cello,172,95.518
violin,173,96.000
cello,173,96.001
violin,174,96.497
cello,174,96.510
violin,175,97.013
cello,175,97.001
violin,176,97.513
cello,176,97.539
violin,177,97.996
cello,177,98.021
violin,178,98.522
cello,178,98.506
violin,179,99.008
cello,179,99.028
violin,180,99.518
cello,180,99.520
violin,181,100.003
cello,181,100.033
violin,182,100.507
cello,182,100.511
violin,183,100.998
cello,183,101.005
violin,184,101.528
cello,184,101.503
violin,185,102.029
cello,185,102.020
violin,186,102.522
cello,186,102.515
violin,187,103.016
cello,187,103.007
violin,188,103.492
cello,188,103.496
violin,189,104.005
cello,189,103.996
violin,190,104.544
cello,190,104.488
violin,191,105.014
cello,191,104.988
violin,192,105.497
cello,192,105.493
violin,193,105.990
cello,193,105.984
violin,194,106.501
cello,194,106.493
violin,195,106.979
cello,195,106.994
violin,196,107.493
cello,196,107.496
violin,197,108.001
cello,197,108.013
violin,198,108.505
cello,198,108.505
violin,199,108.999
cello,199,108.990
violin,200,109.503
cello,200,109.512
violin,201,110.002
cello,201,109.999
violin,202,110.504
cello,202,110.505
violin,203,111.004
cello,203,111.022
violin,204,111.504
cello,204,111.508
violin,205,111.996
cello,205,112.014
violin,206,112.505
cello,206,112.500
violin,207,113.017
cello,207,112.999
violin,208,113.513
cello,208,113.507
violin,209,114.007
cello,209,114.010
violin,210,114.512
cello,210,114.505
violin,211,115.020
cello,211,115.014
violin,212,115.492
cello,212,115.529
violin,213,115.996
cello,213,116.017
violin,214,116.499
cello,214,116.516
violin,215,116.996
cello,215,116.998
violin,216,117.485
cello,216,117.495
violin,217,118.001
cello,217,117.996
violin,218,118.479
cello,218,118.517
violin,219,119.002
cello,219,119.014
violin,220,119.485
cello,220,119.512
violin,221,120.003
cello,221,119.995
violin,222,120.492
cello,222,120.498
violin,223,121.000
cello,223,121.001
violin,224,121.517
cello,224,121.506
violin,225,122.020
cello,225,122.025
violin,226,122.527
cello,226,122.498
violin,227,123.030
cello,227,122.994
violin,228,123.515
cello,228,123.517
violin,229,124.021
cello,229,124.006
violin,230,124.538
cello,230,124.497
violin,231,125.011
cello,231,124.984
violin,232,125.501
cello,232,125.479
violin,233,126.004
cello,233,125.982
violin,234,126.486
cello,234,126.508
violin,235,126.987
cello,235,126.997
violin,236,127.503
cello,236,127.476
violin,237,127.999
cello,237,127.985
violin,238,128.481
cello,238,128.486
violin,239,128.979
cello,239,128.994
violin,240,129.490
cello,240,129.493
violin,241,130.000
cello,241,129.990
violin,242,130.495
cello,242,130.497
violin,243,131.015
cello,243,131.012
violin,244,131.520
cello,244,131.498
violin,245,131.994
cello,245,132.003
violin,246,132.507
cello,246,132.500
violin,247,133.002
cello,247,133.001
violin,248,133.514
cello,248,133.495
violin,249,134.003
cello,249,134.017
violin,250,134.482
cello,250,134.516
violin,251,134.997
cello,251,135.012
violin,252,135.487
cello,252,135.515
violin,253,136.003
cello,253,136.016
violin,254,136.496
cello,254,136.498
violin,255,136.999
cello,255,137.010
violin,256,137.522
cello,256,137.499
violin,257,138.025
cello,257,138.018
violin,258,138.518
cello,258,138.507
violin,259,139.027
cello,259,139.010
violin,260,139.509
cello,260,139.543
violin,261,140.019
cello,261,140.012
violin,262,140.508
cello,262,140.492
violin,263,141.002
cello,263,141.012
violin,264,141.505
cello,264,141.507
violin,265,142.020
cello,265,142.023
violin,266,142.507
cello,266,142.531
violin,267,142.998
cello,267,143.017
violin,268,143.496
cello,268,143.501
violin,269,143.995
cello,269,144.011
violin,270,144.511
cello,270,144.517
violin,271,145.039
cello,271,145.011
violin,272,145.511
cello,272,145.527
violin,273,146.023
cello,273,146.002
violin,274,146.514
cello,274,146.497
violin,275,147.007
cello,275,146.998
violin,276,147.506
cello,276,147.500
violin,277,148.012
cello,277,148.013
violin,278,148.524
cello,278,148.519
violin,279,149.009
cello,279,149.021
violin,280,149.526
cello,280,149.515
violin,281,149.998
cello,281,150.017
violin,282,150.485
cello,282,150.503
violin,283,151.005
cello,283,151.013
violin,284,151.527
cello,284,151.508
violin,285,152.014
cello,285,152.003
violin,286,152.505
cello,286,152.500
violin,287,153.005
cello,287,153.008
violin,288,153.512
cello,288,153.507
violin,289,154.006
cello,289,154.012
violin,290,154.526
cello,290,154.505
violin,291,155.012
cello,291,155.022
violin,292,155.518
cello,292,155.505
violin,293,156.034
cello,293,156.009
violin,294,156.513
cello,294,156.519
violin,295,156.991
cello,295,157.005
violin,296,157.495
cello,296,157.464
violin,297,158.000
cello,297,157.995
violin,298,158.514
cello,298,158.474
violin,299,159.005
cello,299,158.994
violin,300,159.517
cello,300,159.509
violin,301,160.001
cello,301,160.008
violin,302,160.536
cello,302,160.519
violin,303,161.024
cello,303,161.009
violin,304,161.499
cello,304,161.504
violin,305,162.027
cello,305,162.000
violin,306,162.504
cello,306,162.504
violin,307,163.014
cello,307,163.005
violin,308,163.519
cello,308,163.508
violin,309,164.013
cello,309,164.007
violin,310,164.492
cello,310,164.512
violin,311,164.994
cello,311,165.015
violin,312,165.512
cello,312,165.505
violin,313,166.013
cello,313,166.020
violin,314,166.522
cello,314,166.512
violin,315,167.018
cello,315,166.999
violin,316,167.501
cello,316,167.502
violin,317,168.032
cello,317,168.015
violin,318,168.502
cello,318,168.523
violin,319,169.020
cello,319,169.020
violin,320,169.499
cello,320,169.510
violin,321,170.005
cello,321,170.019
violin,322,170.493
cello,322,170.512
violin,323,170.997
cello,323,171.015
violin,324,171.513
cello,324,171.494
violin,325,172.006
cello,325,171.979
violin,326,172.503
cello,326,172.511
violin,327,173.018
cello,327,172.993
violin,328,173.502
cello,328,173.512
violin,329,174.009
cello,329,174.012
violin,330,174.525
cello,330,174.493
violin,331,175.016
cello,331,174.999
violin,332,175.517
cello,332,175.493
violin,333,176.003
cello,333,176.009
violin,334,176.498
cello,334,176.521
violin,335,177.006
cello,335,177.015
violin,336,177.534
cello,336,177.500
violin,337,178.021
cello,337,178.000
violin,338,178.505
cello,338,178.495
violin,339,179.000
cello,339,179.024
violin,340,179.514
cello,340,179.514
violin,341,180.011
cello,341,180.009
violin,342,180.506
cello,342,180.499
violin,343,181.004
cello,343,181.003
violin,344,181.495
cello,344,181.508
violin,345,181.996
cello,345,182.017
violin,346,182.510
cello,346,182.503
violin,347,183.000
cello,347,183.015
violin,348,183.505
cello,348,183.494
violin,349,184.014
cello,349,183.996
violin,350,184.520
cello,350,184.488
violin,351,185.037
cello,351,185.004
violin,352,185.515
cello,352,185.519
violin,353,186.002
cello,353,186.034
violin,354,186.502
cello,354,186.528
violin,355,187.002
cello,355,187.025
violin,356,187.516
cello,356,187.523
violin,357,188.012
cello,357,188.026
violin,358,188.509
cello,358,188.527
violin,359,189.017
cello,359,189.021
violin,360,189.525
cello,360,189.508
violin,361,190.003
cello,361,190.014
violin,362,190.498
cello,362,190.533
violin,363,191.003
cello,363,191.014
violin,364,191.524
cello,364,191.497
violin,365,192.013
cello,365,191.997
violin,366,192.522
cello,366,192.492
violin,367,193.010
cello,367,193.005
violin,368,193.520
cello,368,193.494
violin,369,194.016
cello,369,194.025
violin,370,194.520
cello,370,194.525
violin,371,195.007
cello,371,195.015
violin,372,195.500
cello,372,195.496
violin,373,196.007
cello,373,196.014
violin,374,196.535
cello,374,196.516
violin,375,197.007
cello,375,197.018
violin,376,197.520
cello,376,197.502
violin,377,198.011
cello,377,197.993
violin,378,198.502
cello,378,198.497
violin,379,199.036
cello,379,199.020
violin,380,199.516
cello,380,199.518
violin,381,200.011
cello,381,200.007
violin,382,200.527
cello,382,200.500
violin,383,201.037
cello,383,201.002
violin,384,201.517
cello,384,201.523
violin,385,202.022
cello,385,202.013
violin,386,202.527
cello,386,202.534
violin,387,203.034
cello,387,203.001
violin,388,203.524
cello,388,203.510
violin,389,204.011
cello,389,204.021
violin,390,204.515
cello,390,204.495
violin,391,205.015
cello,391,204.997
violin,392,205.520
cello,392,205.496
violin,393,205.984
cello,393,206.017
violin,394,206.493
cello,394,206.514
violin,395,207.000
cello,395,207.008
violin,396,207.494
cello,396,207.502
violin,397,208.020
cello,397,208.016
violin,398,208.510
cello,398,208.513
violin,399,209.014
cello,399,209.017
violin,400,209.507
cello,400,209.517
