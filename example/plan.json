{
  "date": "2027-03-16",
  "delays": [
    { "trip": "M1-2230", "at": "STADIUM", "minutes": 15 }
  ]
}
