{
  "starts": "2027-03-01",
  "junior_curfew": "19:00",
  "sunsets": {"2027-03-02": "18:30"},
  "courts": [
    {"name": "Court 1", "venue": "Park", "lit": true,
     "open": [{"days": ["tue"], "from": "17:00", "until": "20:00"}]}
  ],
  "teams": [
    {"name": "Sparks", "kind": "junior_club", "players": 11},
    {"name": "Owls", "kind": "senior_club", "players": 10, "shares": true},
    {"name": "Swifts", "kind": "senior_club", "players": 9, "shares": true},
    {"name": "Comets", "kind": "senior_club", "players": 14, "requests": [{"from": "19:00"}]}
  ],
  "fixtures": [
    {"home": "Owls", "away": "Swifts", "when": [{"date": "2027-03-02", "from": "19:00"}]}
  ],
  "rain": [{"date": "2027-03-02", "from": "17:00", "until": "17:20"}]
}
