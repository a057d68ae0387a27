hole,from_m,to_m,rock
DDH-1,0.000,5.000,gravel
DDH-1,5.000,30.000,porphyry
DDH-2,0.000,12.500,andesite
DDH-2,12.500,42.000,porphyry
