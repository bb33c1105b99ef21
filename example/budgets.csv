year,budget
2027,120000
2028,120000
2029,90000
2030,150000
