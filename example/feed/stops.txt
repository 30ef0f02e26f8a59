stop_id,stop_name,stop_lat,stop_lon,location_type,parent_station
STADIUM,Stadium,53.480,-2.200,1,
STADIUM_1,Stadium platform 1,53.480,-2.200,0,STADIUM
GATE,Stadium North Gate,53.484,-2.201,0,
MARKET,Market Street,53.481,-2.220,0,
CENTRAL,Central,53.478,-2.240,1,
CENTRAL_M,Central metro,53.478,-2.240,0,CENTRAL
CENTRAL_R,Central rail,53.477,-2.241,0,CENTRAL
HARBOUR,Harbour,53.470,-2.290,0,
COACH,Coach Station,53.476,-2.238,0,
MILLBROOK,Millbrook,53.410,-2.250,0,
AIRPORT,Airport,53.360,-2.270,0,
UNIVERSITY,University,53.465,-2.230,0,
HILLTOP,Hilltop,53.440,-2.210,0,
PARKWAY,Parkway Park and Ride,53.520,-2.160,0,
