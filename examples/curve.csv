hz,base_db,target_db,ceiling_db
250,14,10,45
350,15.5,11,45
500,17,14,45
750,18,19,45
1000,18.5,22,44
1500,19,28,42
2000,21,31,38
3000,24,35,36
4000,22,33,36
6000,18,30,36
8000,14,23,38
