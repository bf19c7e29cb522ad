reinsurer,attachment,limit,share_percent
Aare Re,1000000,4000000,60
Rhone Re,1000000,4000000,40
Gotthard Re,5000000,20000000,90
