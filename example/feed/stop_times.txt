trip_id,arrival_time,departure_time,stop_id,stop_sequence
M1-2210,22:10:00,22:10:00,STADIUM_1,1
M1-2210,22:15:00,22:15:00,MARKET,2
M1-2210,22:22:00,22:23:00,CENTRAL_M,3
M1-2210,22:35:00,22:35:00,HARBOUR,4
M1-2230,22:30:00,22:30:00,STADIUM_1,1
M1-2230,22:35:00,22:35:00,MARKET,2
M1-2230,22:42:00,22:43:00,CENTRAL_M,3
M1-2230,22:55:00,22:55:00,HARBOUR,4
R-2255,22:55:00,22:55:00,CENTRAL_R,1
R-2255,23:10:00,23:11:00,MILLBROOK,2
R-2255,23:25:00,23:25:00,AIRPORT,3
R-2350,23:50:00,23:50:00,CENTRAL_R,1
R-2350,24:05:00,24:05:00,MILLBROOK,2
42-2235,22:35:00,22:35:00,COACH,1
42-2235,22:44:00,22:44:00,UNIVERSITY,2
42-2235,23:00:00,23:00:00,HILLTOP,3
42-2405,24:05:00,24:05:00,COACH,1
42-2405,24:14:00,24:14:00,UNIVERSITY,2
