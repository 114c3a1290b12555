player,beat,seconds
violin,1,1.0090
cello,1,0.9990
violin,2,1.5210
cello,2,1.5160
violin,3,2.0440
cello,3,2.0240
violin,4,2.5340
cello,4,2.5260
violin,5,3.0500
cello,5,3.0380
violin,6,3.5600
cello,6,3.5580
violin,7,4.0930
cello,7,4.0640
violin,8,4.5950
cello,8,4.5740
violin,9,5.1000
cello,9,5.1050
violin,10,5.6290
cello,10,5.6280
violin,11,6.1610
cello,11,6.1440
violin,12,6.6570
cello,12,6.6600
violin,13,7.1830
cello,13,7.1650
violin,14,7.6900
cello,14,7.6940
violin,15,8.2070
cello,15,8.1940
violin,16,8.7090
cello,16,8.7170
violin,17,9.2420
cello,17,9.2200
violin,18,9.7560
cello,18,9.7340
violin,19,10.2630
cello,19,10.2610
violin,20,10.7620
cello,20,10.7680
violin,21,11.2790
cello,21,11.2740
violin,22,11.8070
cello,22,11.7790
violin,23,12.3030
cello,23,12.2980
violin,24,12.8000
cello,24,12.8120
violin,25,13.3250
cello,25,13.3000
violin,26,13.8470
cello,26,13.8210
violin,27,14.3620
cello,27,14.3550
violin,28,14.9030
cello,28,14.8750
violin,29,15.4130
cello,29,15.4020
violin,30,15.9250
cello,30,15.9210
violin,31,16.4340
cello,31,16.4460
violin,32,16.9640
cello,32,16.9550
violin,33,17.4800
cello,33,17.4810
violin,34,17.9970
cello,34,17.9800
violin,35,18.5080
cello,35,18.4990
violin,36,19.0350
cello,36,19.0040
violin,37,19.5380
cello,37,19.5230
violin,38,20.0490
cello,38,20.0360
violin,39,20.5670
cello,39,20.5470
violin,40,21.0670
cello,40,21.0810
violin,41,21.5800
cello,41,21.5980
violin,42,22.1120
cello,42,22.0940
violin,43,22.6180
cello,43,22.6100
violin,44,23.1380
cello,44,23.1100
violin,45,23.6510
cello,45,23.6330
violin,46,24.1640
cello,46,24.1380
violin,47,24.6740
cello,47,24.6620
violin,48,25.1620
cello,48,25.1740
