import ./samples { at, date_of, period, request, slot, team, week_of }

test "a junior has the week's curfew unless it has its own" {
  week = week_of([], [])
  expect week.curfew(team("Ants")) == end_of_day
  junior = Team { ..team("Ants"), kind: each(Kind.school, Kind.junior_club) }
  expect week.curfew(junior) == at("19:00")
  expect week.curfew(Team { ..junior, curfew: at("20:30") }) == at("20:30")
}

test "dusk follows sunset by the twilight" {
  expect Week { ..week_of([], []), twilight_minutes: 20 }.dusk(date_of(:mon)) == 18 * 60 + 20
}

test "a request covers the slots that are wholly inside it" {
  ants = team("Ants", [Request { ..request(:mon, "17:00", "19:00"), at: ["Park", "Hill 2"] }])
  expect ants.asks_for(slot(each("Park 1", "Hill 2"), :mon, "18:00", "19:00"))
  expect not ants.asks_for(slot("Hill 1", :mon, "18:00", "19:00"))
  expect not ants.asks_for(slot("Park 1", :tue, "18:00", "19:00"))
  expect not ants.asks_for(slot("Park 1", :mon, "18:30", "19:30"))
  expect not ants.asks_for(slot("Park 1", :mon, "16:30", "17:30"))
}

test "a week can start on any day, and run into a new year" {
  week = Week { ..week_of([], []), starts: Date { year: 2027, month: 12, day: 29 } }
  expect week.dates().map(date => "{date} {weekday(date).name}").join(", ")
    == "2027-12-29 wed, 2027-12-30 thu, 2027-12-31 fri, 2028-01-01 sat, 2028-01-02 sun, "
      + "2028-01-03 mon, 2028-01-04 tue"
}

test "a field that's left out has the value that the README gives" {
  week = json.decode_strict<Week>("""
    \{"starts": "2027-03-01", "junior_curfew": "19:00", "sunsets": \{}, "courts": [],
     "teams": [\{"name": "Ants", "kind": "school", "players": 9}],
     "fixtures": [\{"home": "Ants", "away": "Bees"}]}
    """)
  expect week.values == Values { daylight: 1, floodlit: 1 }
  expect week.practice_minutes == 60 and week.fixtures[0].minutes == 60
  expect week.twilight_minutes == 0 and week.travel_minutes == 0 and week.half_court_players == 12
  expect week.teams[0].practices == 2 and not week.teams[0].shares and week.teams[0].curfew is none
  expect not week.keep_slots and week.teams[0].regular is none
  expect week.teams[0].formerly is none
}

test "a period that ends before it starts isn't read" {
  expect json.decode<Period>(`{"date": "2027-03-01", "from": "17:00", "until": "18:00"}`)
    == period(:mon, "17:00", "18:00")
  expect json.try_decode<Period>(`{"date": "2027-03-01", "from": "18:00", "until": "17:00"}`)
    is none
}
