name,walk,single,double,triple,home_run,out,fielding
Ames,31,112,20,8,3,436,CF/LF
Boyd,42,104,24,3,8,419,SS/2B
Cruz,58,92,33,2,27,408,RF/CF
Diaz,44,71,26,1,36,422,1B
Egan,39,88,27,2,17,407,3B/1B
Ford,88,101,31,3,14,363,2B/SS
Gray,96,90,36,2,38,368,LF/RF
Hale,27,76,17,1,9,360,C
Kemp,11,33,6,2,1,127,DH/SS
Jung,24,41,12,1,9,163,C/1B
Lund,40,48,15,1,14,190,LF
Moss,30,35,11,0,12,150,
