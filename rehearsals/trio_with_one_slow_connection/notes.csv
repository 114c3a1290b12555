player,beat,seconds
violin,1,1.0070
viola,1,1.0100
cello,1,0.9720
violin,2,1.4960
viola,2,1.5080
cello,2,1.5180
violin,3,1.9990
viola,3,2.0410
cello,3,2.0320
violin,4,2.5060
viola,4,2.5430
cello,4,2.5430
violin,5,3.0110
viola,5,3.0450
cello,5,3.0500
violin,6,3.5430
viola,6,3.5480
cello,6,3.5630
violin,7,4.0470
viola,7,4.0720
cello,7,4.0790
violin,8,4.5700
viola,8,4.5750
cello,8,4.6060
violin,9,5.0720
viola,9,5.1160
cello,9,5.1120
violin,10,5.5710
viola,10,5.6250
cello,10,5.6310
violin,11,6.1020
viola,11,6.1250
cello,11,6.1230
violin,12,6.6080
viola,12,6.6230
cello,12,6.6250
violin,13,7.1150
viola,13,7.1300
cello,13,7.1270
violin,14,7.6140
viola,14,7.6420
cello,14,7.6530
violin,15,8.1330
viola,15,8.1690
cello,15,8.1600
violin,16,8.6410
viola,16,8.6580
cello,16,8.6640
violin,17,9.1560
viola,17,9.1660
cello,17,9.1900
violin,18,9.6660
viola,18,9.6930
cello,18,9.6960
violin,19,10.1710
viola,19,10.2130
cello,19,10.1900
violin,20,10.6850
viola,20,10.7190
cello,20,10.7320
violin,21,11.1910
viola,21,11.2420
cello,21,11.2350
violin,22,11.7200
viola,22,11.7400
cello,22,11.7520
violin,23,12.2480
viola,23,12.2350
cello,23,12.2730
violin,24,12.7600
viola,24,12.7660
cello,24,12.7840
violin,25,13.2640
viola,25,13.2890
cello,25,13.2940
violin,26,13.7510
viola,26,13.7930
cello,26,13.7950
violin,27,14.2660
viola,27,14.3170
cello,27,14.2800
violin,28,14.7670
viola,28,14.8340
cello,28,14.8010
violin,29,15.2810
viola,29,15.3320
cello,29,15.3160
violin,30,15.8080
viola,30,15.8270
cello,30,15.8320
violin,31,16.3300
viola,31,16.3250
cello,31,16.3520
violin,32,16.8410
viola,32,16.8460
cello,32,16.8520
violin,33,17.3470
viola,33,17.3760
cello,33,17.3660
violin,34,17.8710
viola,34,17.8640
cello,34,17.8870
violin,35,18.3690
viola,35,18.3840
cello,35,18.4040
violin,36,18.8810
viola,36,18.8990
cello,36,18.9210
violin,37,19.4040
viola,37,19.4150
cello,37,19.4300
violin,38,19.9070
viola,38,19.9160
cello,38,19.9410
violin,39,20.4090
viola,39,20.4510
cello,39,20.4400
violin,40,20.9160
viola,40,20.9770
cello,40,20.9550
violin,41,21.4470
viola,41,21.4840
cello,41,21.4740
violin,42,21.9620
viola,42,21.9840
cello,42,21.9920
violin,43,22.4930
viola,43,22.4960
cello,43,22.4850
violin,44,23.0020
viola,44,23.0000
cello,44,22.9970
violin,45,23.4900
viola,45,23.5010
cello,45,23.5290
violin,46,23.9880
viola,46,24.0010
cello,46,24.0310
violin,47,24.5120
viola,47,24.5050
cello,47,24.5240
violin,48,25.0260
viola,48,25.0340
cello,48,25.0260
violin,49,25.5230
viola,49,25.5320
cello,49,25.5300
violin,50,26.0320
viola,50,26.0420
cello,50,26.0490
violin,51,26.5120
viola,51,26.5490
cello,51,26.5810
violin,52,27.0280
viola,52,27.0610
cello,52,27.0650
violin,53,27.5320
viola,53,27.5760
cello,53,27.5660
violin,54,28.0300
viola,54,28.0770
cello,54,28.0770
violin,55,28.5650
viola,55,28.5930
cello,55,28.5760
violin,56,29.0900
viola,56,29.0920
cello,56,29.0940
violin,57,29.5880
viola,57,29.5930
cello,57,29.6230
violin,58,30.0940
viola,58,30.1070
cello,58,30.1290
violin,59,30.6150
viola,59,30.6170
cello,59,30.6400
violin,60,31.1270
viola,60,31.1410
cello,60,31.1470
violin,61,31.6160
viola,61,31.6540
cello,61,31.6630
violin,62,32.1310
viola,62,32.1500
cello,62,32.1630
violin,63,32.6440
viola,63,32.6750
cello,63,32.6610
violin,64,33.1510
viola,64,33.1800
cello,64,33.1740
