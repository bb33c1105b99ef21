type,up_to,decline,cost
playground,100,5,60000
playground,45,8,75000
playground,30,10,95000
path,100,3.5,70
path,40,6,85.50
path,20,8,130
bench,100,6,900
bench,30,9,1200
