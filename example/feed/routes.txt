route_id,agency_id,route_short_name,route_long_name,route_type
METRO,RT,M1,Stadium to Harbour,1
RAIL,RT,,Airport Line,2
BUS,RT,42,Coach Station to Hilltop,3
