from_lot,to_lot,quantity
TUBE-1,CATH-1,400
TUBE-1,CATH-2,100
TUBE-2,CATH-2,200
TUBE-2,CATH-3,200
HUB-1,CATH-1,400
HUB-1,CATH-2,300
HUB-1,CATH-3,200
