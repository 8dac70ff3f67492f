item,price,days_left,sold
lettuce,2.49,5,14
lettuce,2.49,3,12
lettuce,2.49,1,9
lettuce,1.99,2,17
lettuce,1.49,1,23
lettuce,0.99,0,26
berries,4.99,4,11
berries,4.99,2,9
berries,3.99,2,16
berries,3.49,1,19
berries,2.49,0,24
bread,3.49,2,15
bread,3.49,0,10
bread,2.49,1,22
bread,1.99,0,24
