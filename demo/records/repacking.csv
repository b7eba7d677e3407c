from_lot,to_lot,quantity
CATH-1,PACK-1,100
CATH-2,PACK-1,50
