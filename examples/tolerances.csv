hz,base_db,target_db,ceiling_db,tolerance_db
250,14,10,45,
500,17,14,45,1
1000,18.5,22,44,1
1500,19,28,42,1
2000,21,31,38,1
3000,24,35,36,1
4000,22,33,36,1
6000,18,32,36,
8000,14,,24,
