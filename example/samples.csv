hole,from_m,to_m,cu_ppm,limit_ppm,round
DDH-1,0.000,5.000,-2,,1
DDH-1,5.000,15.000,4000,,1
DDH-1,15.000,18.000,-1,,1
DDH-1,18.000,30.000,9000,,1
DDH-1,8.000,10.000,7000,,2
DDH-2,0.000,10.000,-3,100,1
DDH-2,10.000,40.000,6000,,1
