hole,collar_m,dip_deg,length_m
DDH-1,1205.000,-90.00,30.000
DDH-2,1200.000,-30.00,45.000
