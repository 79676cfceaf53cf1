name,walk,single,double,triple,home_run,out
Ames,31,112,20,8,3,436
Boyd,42,104,24,3,8,419
Cruz,58,92,33,2,27,408
Diaz,44,71,26,1,36,422
Egan,39,88,27,2,17,407
Ford,88,101,31,3,14,363
Gray,96,90,36,2,38,368
Hale,27,76,17,1,9,360
Ito,3,9,1,0,0,62
Jung,24,41,12,1,9,163
Kemp,11,33,6,2,1,127
