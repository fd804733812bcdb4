from,start,end,to
Ashby,07:00,09:00,Dunmore
Ashby,07:00,09:00,Fenwick
Fenwick,07:00,09:00,Ashby
