lot,item,quantity,cost,salvage,price,sell_by
L-101,lettuce,60,0.90,0.25,2.49,2027-01-10
B-207,berries,45,2.20,1.50,4.99,2027-01-09
R-330,bread,80,1.10,1.25,3.50,2027-01-08
