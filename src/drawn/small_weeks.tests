// Draws crowded weeks that are small enough for the model to search exhaustively.
import random
import ../clock { Time, Weekday }
import ../models/uses { suitable_regulars }
import ../samples { at, court, date_of, day_of, fixture, team, week_of }
import ../week { Court, Credit, Fixture, Kind, Name, Opening, Period, Request, Team, Values, Week }

const court_names: List<Text> = ["Park 1", "Park 2", "Hill 1"]
const days: List<Weekday> = [:mon, :tue]

fn on_the_hour(hour: Int) -> Time { Time { minutes: hour * 60 } }

fn random_request(edit rng: random.Rng) -> Request {
  first = 17 + rng.below(3)
  Request {
    days: [days[rng.below(2)]],
    from: on_the_hour(first),
    until: on_the_hour(first + 1 + rng.below(2)),
    at: [["Park", "Park 1", "Park 1", "Hill"][rng.below(4)]],
  }
}

fn random_team(edit rng: random.Rng, name: Str) -> Team {
  Team {
    ..team(name, List.filled_by(1 + rng.below(3), _ => random_request(edit rng))),
    kind: if rng.below(3) == 0 { :school } else { :senior_club },
    players: u16(8 + rng.below(7)),
    coaches: ["Jo", "Kim"].filter(_ => rng.below(3) == 0).map(coach => "{coach}"),
    shares: rng.below(2) == 0,
    practices: u8(1 + rng.below(2)),
  }
}

fn random_period(edit rng: random.Rng) -> Period {
  Request { days: [day], from, until, at: places } =
    random_request(edit rng) else panic("it has one day")
  Period { date: date_of(day), from, until, at: places }
}

// All three courts are open for the hours that start at 17:00, 18:00 and 19:00 on two days.
pub fn small_week(seed: u32) -> Week {
  var rng = random.new(seed)
  courts =
    court_names.map(name => Court { ..court(name, days, "17:00", "20:00"), lit: rng.below(3) > 0 })
  teams = List.filled_by(4 + rng.below(7), number => random_team(edit rng, "Team {number}"))
  Week {
    ..week_of(courts, teams),
    fixtures: List.filled_by(rng.below(3), number => {
      fixture("Team {number}", "Team {number + 1}", [random_period(edit rng)])
    }),
    closures: List.filled_by(rng.below(2), _ => random_period(edit rng)),
    travel_minutes: 15 * rng.below(2),
  }
}

// One of `count` times that are five minutes apart.
fn random_time(edit rng: random.Rng, earliest: Str, count: Int) -> Time {
  Time { minutes: at(earliest).minutes + 5 * rng.below(count) }
}

// From `shortest` to twice as long, on one of these days.
fn uneven_period(edit rng: random.Rng, open_days: [Weekday], shortest: Int) -> Period {
  from = random_time(edit rng, "16:00", 36)
  places: List<List<Name>> = [[], ["Park"], ["Park 1"], ["Park 1", "Hill 1"], ["Hill"]]
  Period {
    date: date_of(open_days[rng.below(open_days.size)]),
    from,
    until: Time { minutes: from.minutes + rng.between(shortest, 2 * shortest) },
    at: places[rng.below(places.size)],
  }
}

fn uneven_court(edit rng: random.Rng, name: Str, open_days: [Weekday]) -> Court {
  from = random_time(edit rng, "16:30", 7)
  until = random_time(edit rng, "19:15", 10)
  open: List<Opening> = if rng.below(4) > 0 {
    [Opening { days: open_days, from, until }]
  } else {
    [
      Opening { days: open_days, from, until: at("18:00") },
      Opening { days: open_days[..1], from: random_time(edit rng, "18:00", 3), until },
    ]
  }

  Court { name, venue: name.cut(' ').0, lit: rng.below(3) > 0, open }
}

fn uneven_team(edit rng: random.Rng, name: Str, open_days: [Weekday]) -> Team {
  requests = List.filled_by(rng.below(2 * open_days.size), _ => {
    Period { date, from, until, at: places } = uneven_period(edit rng, open_days, 75)
    Request { days: if rng.below(6) == 0 { [] } else { [day_of(date)] }, from, until, at: places }
  })

  Team {
    ..random_team(edit rng, name),
    kind: Kind.all[rng.below(3)],
    curfew: if rng.below(5) == 0 { random_time(edit rng, "18:00", 24) } else { none },
    practices: if rng.below(8) == 0 { 0 } else { u8(rng.between(1, open_days.size + 1)) },
    requests,
  }
}

// Sessions have several lengths and start at odd times, dusk and showers come in the middle of
// them, and the two lights have different values.
fn uneven_week(edit rng: random.Rng, open_days: [Weekday], team_count: Size) -> Week {
  courts = court_names.map(name => uneven_court(edit rng, name, open_days))
  teams = List.filled_by(team_count, number => uneven_team(edit rng, "Team {number}", open_days))
  Week {
    ..week_of(courts, teams),
    junior_curfew: random_time(edit rng, "18:30", 12),
    sunsets: Map.of(open_days, day => (date_of(day), Time { minutes: rng.between(1020, 1140) })),
    fixtures: List.filled_by(rng.below(3), number => Fixture {
      home: "Team {number}",
      away: "Team {number + 1}",
      minutes: [40, 60, 75, 75][rng.below(4)],
      when: List.filled_by(rng.below(3), _ => uneven_period(edit rng, open_days, 75)),
    }),
    closures: List.filled_by(rng.below(3), _ => uneven_period(edit rng, open_days, 40)),
    rain: List.filled_by(rng.below(5), _ => {
      uneven_period(edit rng, open_days, [5, 20, 90][rng.below(3)])
    }),
    credits: List.filled_by(rng.below(4), _ => Credit {
      date: date_of(:sun),
      team: "Team {rng.below(3)}",
      daylight: u16(rng.below(40)),
      floodlit: u16(rng.below(40)),
    }),
    values: Values { daylight: u16(rng.between(1, 3)), floodlit: u16(rng.between(1, 3)) },
    practice_minutes: [45, 45, 50, 60][rng.below(4)],
    twilight_minutes: rng.below(25),
    travel_minutes: 10 * rng.below(3),
    half_court_players: u16(rng.between(10, 13)),
  }
}

pub fn crowded_uneven_week(seed: u32) -> Week {
  var rng = random.new(seed)
  uneven_week(edit rng, days[..1 + rng.below(2)], Size(rng.between(4, 9)))
}

// Each request is for about one practice, or a little more, and brief closures cut into them.
pub fn week_of_narrow_requests(seed: u32) -> Week {
  var rng = random.new(seed), week = crowded_uneven_week(seed)
  for edit side in week.teams {
    for edit asked in side.requests {
      minutes = week.practice_minutes + [-1, 0, 1, 10, 30][rng.below(5)]
      asked.until = Time { minutes: asked.from.minutes + minutes }
    }
  }

  week.closures += List.filled_by(rng.below(5), _ => uneven_period(edit rng, days, 3))
  week
}

// One evening, on which six teams play several matches and share two coaches. Park and Hill each
// have a court for every team.
pub fn week_of_busy_people(seed: u32) -> Week {
  var rng = random.new(seed)
  courts = List.filled_by(12, n => court("{["Park", "Hill"][n % 2]} {n}", [:mon], "17:00", "20:00"))
  teams = List.filled_by(6, number => {
    Period { from, until, at: places, .. } = evening_period(edit rng)
    Team {
      ..team("Team {number}", [Request { from, until, at: places }]),
      coaches: ["Jo", "Kim"].filter(_ => rng.below(5) < 2).map(coach => "{coach}"),
      practices: u8(rng.below(2)),
    }
  })

  fixtures = List.filled_by(rng.between(2, 4), _ => {
    home = rng.below(6)
    away = (home + rng.between(1, 5)) % 6
    fixture("Team {home}", "Team {away}", [evening_period(edit rng)])
  })

  Week { ..week_of(courts, teams), fixtures }
}

fn evening_period(edit rng: random.Rng) -> Period {
  first = rng.between(17, 19)
  Period {
    date: date_of(:mon),
    from: on_the_hour(first),
    until: on_the_hour(first + rng.between(1, 2)),
    at: [["Park", "Hill"][rng.below(2)]],
  }
}

// A roomy week has a few teams and many days, so it has several rounds of make-ups and extras.
pub type Shape = on_the_hour | uneven | roomy

pub fn week_with_rain(edit rng: random.Rng, shape: Shape) -> Week {
  match shape {
    :on_the_hour => {
      rain = List.filled_by(rng.below(5), _ => random_period(edit rng))
      Week { ..small_week(u32(rng.below(1_000_000))), rain }
    }
    :uneven => crowded_uneven_week(u32(rng.below(1_000_000)))
    :roomy => {
      open_days = Weekday.all[..rng.between(3, 7)]
      team_count = Size(rng.between(3, 6))
      uneven_week(edit rng, open_days, team_count)
    }
  }
}

// A week with the courts and most of the teams of `first`, so that their regular slots mostly still
// suit. Most such weeks keep slots, and a few regular slots are entered by hand.
pub fn week_like(edit rng: random.Rng, first: Week, shape: Shape) -> Week {
  Week { fixtures, closures, rain, .. } = week_with_rain(edit rng, shape)
  var week = Week { ..first, fixtures, closures, rain, keep_slots: rng.below(8) > 0 }
  for _, edit sunset in week.sunsets { sunset.minutes += [0, 0, -30, 60][rng.below(4)] }
  if week.teams.size > 3 and rng.below(4) == 0 { _ = week.teams.pop() }
  rng.shuffle(edit week.teams)
  for number in 0..week.teams.size {
    if week.keep_slots and rng.below(8) == 0 {
      week.teams[number].regular = rng.choice(suitable_regulars(week, number))
    }
  }

  week
}

// The week with its teams' present names, a third of which are new. `names` has those for each team
// that's been seen so far. There are few to choose from, so one that's given up is often reused.
pub fn with_renamings(
  edit rng: random.Rng,
  edit names: Map<Text, Text>,
  first_named: Week,
) -> Week {
  var week = first_named
  var unused = List.filled_by(20, i => "Name {i}").filter(name => not names.values().has(name))
  rng.shuffle(edit unused)
  for edit side in week.teams {
    if not names.has(side.name) {
      names[side.name] = side.name
    } else if rng.below(3) == 0 {
      side.formerly = names[side.name]
      names[side.name] = unused.pop() else panic("there are at most ten teams")
    }

    side.name = names[side.name]
  }

  for edit entered in week.fixtures {
    entered.home = names[entered.home]
    entered.away = names[entered.away]
  }

  for edit credit in week.credits { credit.team = names[credit.team] }

  week
}
