lot,item,quantity,cost,salvage,price,sell_by
L-102,lettuce,40,0.90,0.25,2.49,2027-01-11
L-101,lettuce,20,0.90,0.25,2.49,2027-01-08
