{
  "date": "2027-03-16",
  "whistles": { "a normal finish": "21:50", "extra time": "22:30" },
  "stadium_walk_minutes": { "STADIUM": 10, "GATE": 5 },
  "transfer_minutes": 3,
  "delays": [
    { "trip": "M1-2230", "at": "STADIUM", "minutes": 15 }
  ],
  "shuttles": [
    {
      "name": "Park and Ride",
      "stops": [{ "stop": "GATE", "minutes": 0 }, { "stop": "PARKWAY", "minutes": 18 }],
      "departures": ["22:10", "22:50"]
    }
  ]
}
