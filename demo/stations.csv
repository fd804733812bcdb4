station,transfer_minutes
Ashby,2
Brook Junction,5
Carlow,3
Dunmore,2
Elmstead,1.5
Fenwick,2
