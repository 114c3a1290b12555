player,beat,seconds
violin,1,1.000
Violin,1,1.040
cello,1,1.030
violin,2,1.600
cello,2,1.630
violin,2.333,1.800
CELLO,2.3333,1.830
violin,2.667,2.000
cello,2.66,2.026
violin,3,2.200
cello,3,2.230
cello,3,2.300
violin,4,2.800
cello,4,2.830
