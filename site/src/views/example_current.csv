time_s,current_mA
0,4
19.9,54
20,204
22,304
23,104
25,44
35,4
59.9,54
60,204
62,44
72,4
90,94
94,4
105,74
106,4
120,4
