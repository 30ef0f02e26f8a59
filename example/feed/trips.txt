route_id,service_id,trip_id,trip_headsign
METRO,DAILY,M1-2210,Harbour
METRO,DAILY,M1-2230,Harbour
RAIL,WEEKDAY,R-2255,Airport
RAIL,WEEKDAY,R-2350,Millbrook
BUS,DAILY,42-2235,Hilltop
BUS,DAILY,42-2405,University
