date,hour,sun,price
2027-06-16,0,0,0.09
2027-06-16,1,0,0.081
2027-06-16,2,0,0.08
2027-06-16,3,0,0.07
2027-06-16,4,0,0.082
2027-06-16,5,0.1,0.091
2027-06-16,6,0.25,0.13
2027-06-16,7,0.4,0.19
2027-06-16,8,0.6,0.21
2027-06-16,9,0.7,0.17
2027-06-16,10,0.8,0.14
2027-06-16,11,0.9,0.12
2027-06-16,12,0.9,0.11
2027-06-16,13,0.9,0.111
2027-06-16,14,0.8,0.121
2027-06-16,15,0.7,0.15
2027-06-16,16,0.5,0.211
2027-06-16,17,0.45,0.27
2027-06-16,18,0.3,0.28
2027-06-16,19,0.15,0.23
2027-06-16,20,0.05,0.18
2027-06-16,21,0,0.141
2027-06-16,22,0,0.122
2027-06-16,23,0,0.1
2027-06-17,0,0,0.095
2027-06-17,1,0,0.086
2027-06-17,2,0,0.084
2027-06-17,3,0,0.075
2027-06-17,4,0,0.087
2027-06-17,5,0.1,0.096
2027-06-17,6,0.25,0.135
2027-06-17,7,0.4,0.195
2027-06-17,8,0.6,0.215
2027-06-17,9,0.7,0.175
2027-06-17,10,0.8,0.145
2027-06-17,11,0.9,0.125
2027-06-17,12,0.9,0.115
2027-06-17,13,0.9,0.116
2027-06-17,14,0.8,0.126
2027-06-17,15,0.7,0.155
2027-06-17,16,0.5,0.216
2027-06-17,17,0.45,0.275
2027-06-17,18,0.3,0.285
2027-06-17,19,0.15,0.235
2027-06-17,20,0.05,0.185
2027-06-17,21,0,0.146
2027-06-17,22,0,0.127
2027-06-17,23,0,0.105
