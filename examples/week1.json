{
  "starts": "2027-03-01",
  "junior_curfew": "19:00",
  "twilight_minutes": 15,
  "travel_minutes": 20,
  "values": {"daylight": 3, "floodlit": 2},
  "sunsets": {"2027-03-02": "17:45", "2027-03-04": "17:49"},
  "courts": [
    {"name": "Park 1", "venue": "Park", "lit": true,
     "open": [{"days": ["tue", "thu"], "from": "17:00", "until": "21:00"}]},
    {"name": "School Yard", "venue": "School", "lit": false,
     "open": [{"days": ["tue", "thu"], "from": "16:00", "until": "19:00"}]}
  ],
  "coaches": ["Jo", "Kim"],
  "teams": [
    {"name": "Hill Primary", "kind": "school", "players": 10, "coaches": ["Jo"], "shares": true,
     "requests": [{"until": "18:00", "at": ["School"]}]},
    {"name": "Vale High", "kind": "school", "players": 16, "coaches": ["Kim"],
     "requests": [{"days": ["thu"], "until": "18:00"}, {"days": ["tue"], "until": "18:00"}]},
    {"name": "Sparks U13", "kind": "junior_club", "players": 11, "coaches": ["Jo"], "shares": true,
     "requests": [{"from": "17:00", "at": ["Park"]}]},
    {"name": "Comets", "kind": "senior_club", "players": 14, "coaches": ["Kim"],
     "requests": [{"days": ["tue"], "from": "19:00"}, {"days": ["thu"], "from": "18:00"}]},
    {"name": "Swifts", "kind": "senior_club", "players": 9, "shares": true,
     "requests": [{"from": "19:00"}]},
    {"name": "Owls", "kind": "senior_club", "players": 10, "shares": true,
     "requests": [{"from": "19:00"}]},
    {"name": "Masters", "kind": "senior_club", "players": 12, "practices": 1,
     "requests": [{"days": ["thu"], "from": "19:00", "until": "20:00"}]}
  ],
  "fixtures": [
    {"home": "Comets", "away": "Swifts",
     "when": [{"date": "2027-03-04", "from": "19:00", "until": "20:00"}]}
  ],
  "rain": [{"date": "2027-03-02", "from": "16:00", "until": "17:30"}]
}
