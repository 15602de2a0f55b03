date,hour,sun,price
2027-01-06,0,0,0.110
2027-01-06,1,0,0.090
2027-01-06,2,0,0.080
2027-01-06,3,0,0.080
2027-01-06,4,0,0.090
2027-01-06,5,0,0.120
2027-01-06,6,0,0.180
2027-01-06,7,0,0.260
2027-01-06,8,0.2,0.280
2027-01-06,9,0.6,0.240
2027-01-06,10,1.1,0.200
2027-01-06,11,1.4,0.170
2027-01-06,12,1.4,0.150
2027-01-06,13,1.1,0.150
2027-01-06,14,0.6,0.170
2027-01-06,15,0.2,0.220
2027-01-06,16,0,0.310
2027-01-06,17,0,0.360
2027-01-06,18,0,0.340
2027-01-06,19,0,0.280
2027-01-06,20,0,0.220
2027-01-06,21,0,0.170
2027-01-06,22,0,0.130
2027-01-06,23,0,0.120
2027-01-07,0,0,0.132
2027-01-07,1,0,0.108
2027-01-07,2,0,0.096
2027-01-07,3,0,0.096
2027-01-07,4,0,0.108
2027-01-07,5,0,0.144
2027-01-07,6,0,0.216
2027-01-07,7,0,0.312
2027-01-07,8,0.06,0.336
2027-01-07,9,0.18,0.288
2027-01-07,10,0.33,0.240
2027-01-07,11,0.42,0.204
2027-01-07,12,0.42,0.180
2027-01-07,13,0.33,0.180
2027-01-07,14,0.18,0.204
2027-01-07,15,0.06,0.264
2027-01-07,16,0,0.372
2027-01-07,17,0,0.432
2027-01-07,18,0,0.408
2027-01-07,19,0,0.336
2027-01-07,20,0,0.264
2027-01-07,21,0,0.204
2027-01-07,22,0,0.156
2027-01-07,23,0,0.144
2027-01-08,0,0,0.099
2027-01-08,1,0,0.081
2027-01-08,2,0,0.072
2027-01-08,3,0,0.072
2027-01-08,4,0,0.081
2027-01-08,5,0,0.108
2027-01-08,6,0,0.162
2027-01-08,7,0,0.234
2027-01-08,8,0.26,0.252
2027-01-08,9,0.78,0.216
2027-01-08,10,1.43,0.180
2027-01-08,11,1.82,0.153
2027-01-08,12,1.82,0.135
2027-01-08,13,1.43,0.135
2027-01-08,14,0.78,0.153
2027-01-08,15,0.26,0.198
2027-01-08,16,0,0.279
2027-01-08,17,0,0.324
2027-01-08,18,0,0.306
2027-01-08,19,0,0.252
2027-01-08,20,0,0.198
2027-01-08,21,0,0.153
2027-01-08,22,0,0.117
2027-01-08,23,0,0.108
