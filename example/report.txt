Match night 2027-03-16, boarding until 28:00

New trip               Route          From                      To                           Note
M1-2230_20270316       M1             22:45 Stadium platform 1  23:10 Harbour                in place of M1-2230
shuttle_2210_20270316  Park and Ride  22:10 Stadium North Gate  22:28 Parkway Park and Ride  shuttle
shuttle_2250_20270316  Park and Ride  22:50 Stadium North Gate  23:08 Parkway Park and Ride  shuttle

After a normal finish (21:50), fans can reach 8 stops (7 without the plan)
Stop                             Leave by  Departs  Arrives  Journey
Airport [AIRPORT]                22:00     22:10    23:25    M1 [M1-2210] from Stadium platform 1, then Airport Line [R-2255] from Central rail at 22:55
Central [CENTRAL]                22:35     22:45    22:57    M1 [M1-2230_20270316] from Stadium platform 1
Harbour [HARBOUR]                22:35     22:45    23:10    M1 [M1-2230_20270316] from Stadium platform 1
Hilltop [HILLTOP]                22:00     22:10    23:00    M1 [M1-2210] from Stadium platform 1, then 42 [42-2235] from Coach Station at 22:35
Market Street [MARKET]           22:35     22:45    22:50    M1 [M1-2230_20270316] from Stadium platform 1
Millbrook [MILLBROOK]            22:35     22:45    24:05    M1 [M1-2230_20270316] from Stadium platform 1, then Airport Line [R-2350] from Central rail at 23:50
Parkway Park and Ride [PARKWAY]  22:45     22:50    23:08    Park and Ride [shuttle_2250_20270316] from Stadium North Gate
University [UNIVERSITY]          22:35     22:45    24:14    M1 [M1-2230_20270316] from Stadium platform 1, then 42 [42-2405] from Coach Station at 24:05

After extra time (22:30), fans can reach 6 stops (0 without the plan)
Stop                             Leave by  Departs  Arrives  Journey
Central [CENTRAL]                22:35     22:45    22:57    M1 [M1-2230_20270316] from Stadium platform 1
Harbour [HARBOUR]                22:35     22:45    23:10    M1 [M1-2230_20270316] from Stadium platform 1
Market Street [MARKET]           22:35     22:45    22:50    M1 [M1-2230_20270316] from Stadium platform 1
Millbrook [MILLBROOK]            22:35     22:45    24:05    M1 [M1-2230_20270316] from Stadium platform 1, then Airport Line [R-2350] from Central rail at 23:50
Parkway Park and Ride [PARKWAY]  22:45     22:50    23:08    Park and Ride [shuttle_2250_20270316] from Stadium North Gate
University [UNIVERSITY]          22:35     22:45    24:14    M1 [M1-2230_20270316] from Stadium platform 1, then 42 [42-2405] from Coach Station at 24:05
Only after an earlier whistle: Airport [AIRPORT]
Only after an earlier whistle: Hilltop [HILLTOP]
