id,name,type,quantity,condition
PG-1,Elm Street play area,playground,1,28
PG-2,Riverside adventure park,playground,1,36
PG-3,Mill Lane toddler park,playground,1,58
PA-1,Lakeside loop,path,420,19
PA-2,Rose garden walk,path,150,38
PA-3,North gate avenue,path,260,47
BE-1,Bandstand benches,bench,6,24
BE-2,Duck pond benches,bench,3,41
