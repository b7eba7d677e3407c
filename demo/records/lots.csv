lot,product,quantity
TUBE-1,Tubing,1000
TUBE-2,Tubing,600
HUB-1,Hub,900
CATH-1,Catheter,400
CATH-2,Catheter,300
CATH-3,Catheter,200
PACK-1,Export catheter,150
