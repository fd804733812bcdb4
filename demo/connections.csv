from,departs,to,arrives,trip
Ashby,08:00,Brook Junction,08:20,Local 1
Brook Junction,08:21,Carlow,08:45,Local 1
Carlow,08:46,Dunmore,09:10,Local 1
Ashby,08:15,Carlow,08:40,Express 3
Carlow,08:41,Dunmore,08:55,Express 3
Ashby,09:00,Brook Junction,09:20,Local 5
Brook Junction,09:21,Carlow,09:45,Local 5
Carlow,09:46,Dunmore,10:10,Local 5
Brook Junction,08:24,Elmstead,08:39,Branch 11
Elmstead,08:40,Fenwick,08:52,Branch 11
Brook Junction,08:54,Elmstead,09:09,Branch 13
Elmstead,09:10,Fenwick,09:22,Branch 13
Dunmore,23:30,Carlow,23:54,Night 2
Carlow,23:55,Brook Junction,24:19,Night 2
Brook Junction,24:20,Ashby,24:40,Night 2
