from,time,to
Ashby,07:50,Dunmore
Brook Junction,08:00,Dunmore
Fenwick,08:00,Ashby
