import json
import ./plans { after, owed_to, practice_count, season }
import ./samples {
  at, court, date_of, days_later, fixture, monday, owls_and_swifts, period, request, team, visitors,
  week_of,
}
import ./tally { Account }
import ./week { Court, Credit, Period, Team, Values }

test "time lost to rain is owed in its own light, and adds up" {
  wet = Week {
    ..monday("19:00", [team("Ants"), team("Bees")]),
    rain: [period(:mon, "17:40", "18:10")],
  }

  first = plan(wet)
  expect owed_to(first, "Ants") == CourtTime { daylight: 20 }
  expect owed_to(first, "Bees") == CourtTime { floodlit: 10 }
  expect owed_to(after(first, wet), "Ants") == CourtTime { daylight: 40 }
}

test "each side of a rained-off match is owed half of it" {
  week = Week {
    ..monday("18:00", visitors()),
    fixtures: [fixture("Emus", "Owls")],
    rain: [period(:mon, "00:00", "24:00")],
  }

  expect owed_to(plan(week), each("Emus", "Owls")) == CourtTime { daylight: 30 }
}

test "a team that's away for a week is still owed" {
  wet = Week { ..monday("18:00", [team("Ants")]), rain: [period(:mon, "17:00", "18:00")] }
  expect owed_to(after(plan(wet), monday("18:00", [team("Bees")])), "Ants")
    == CourtTime { daylight: 60 }
}

test "in a week that starts on Thursday, Friday comes before Monday" {
  courts = [court("Park 1", [:mon, :fri], "17:00", "18:00")]
  planned = plan(days_later(3, week_of(courts, [team("Owls"), team("Swifts")])))
  expect planned.timetable.bookings.map(booking => "{booking.teams[0]} {booking.slot.span.date}")
    == ["Owls 2027-03-05", "Swifts 2027-03-08"]
}

test "when there aren't enough sessions, teams take it in turns to miss out" {
  week = monday("19:00", [team("Ants"), Team { ..team("Bees"), players: 20 }, team("Cubs")])
  var planned = plan(week), missed = List<Text>()
  for _ in 0..6 {
    missed.extend(
      week.teams.map(side => side.name).filter(name => practice_count(planned, name) == 0)
    )
    planned = after(planned, week)
  }

  expect missed == ["Cubs", "Ants", "Bees", "Cubs", "Ants", "Bees"]
}

// The week, once for each list of showers.
fn with_showers(week: Week, rain_by_week: [List<Period>]) -> List<Week> {
  rain_by_week.map(rain => Week { ..week, rain })
}

// The teams that were given basic sessions, week after week.
fn turns(plans: [Plan]) -> List<Text> {
  plans
    .flat_map(planned => planned.timetable.bookings)
    .filter(booking => booking.purpose is :basic(_))
    .map(session => session.teams[0])
}

fn tuesday_until(time: Str) -> List<Period> { [period(:tue, "00:00", time)] }

test "a team that's rained off keeps its turn, and is still owed" {
  plans = season(with_showers(owls_and_swifts(), [
    tuesday_until("24:00"),
    [],
    tuesday_until("24:00"),
    [],
  ]))
  expect turns(plans) == ["Owls", "Owls", "Swifts", "Swifts"]
  expect owed_to(plans[3], each("Owls", "Swifts")) == CourtTime { daylight: 60 }
  expect plans[0].teams_without_practice() == [("Swifts", :all_taken)]
}

test "a team keeps its turn if half of its session is rained off" {
  plans = season(with_showers(owls_and_swifts(), [[], tuesday_until("17:30"), []]))
  expect turns(plans) == ["Owls", "Swifts", "Swifts"]
  expect owed_to(plans[2], "Swifts") == CourtTime { daylight: 30 }
}

test "a team has had its turn if less than half of its session is rained off" {
  plans = season(with_showers(owls_and_swifts(), [[], tuesday_until("17:29"), []]))
  expect turns(plans) == ["Owls", "Swifts", "Owls"]
  expect owed_to(plans[2], "Swifts") == CourtTime { daylight: 29 }
}

test "half of a session goes by the clock, on half a court and in either light" {
  teams = ["Owls", "Swifts", "Emus", "Ants"].map(name => Team { ..team(name), shares: true })
  week = Week {
    ..owls_and_swifts(),
    teams,
    practice_minutes: 45,
    sunsets: Map.of_pairs([(date_of(:tue), at("17:20"))]),
    values: Values { daylight: 9, floodlit: 1 },
  }

  expect turns(season(with_showers(week, [[], tuesday_until("17:22"), []]))[2..])
    == ["Owls", "Swifts"]
  expect turns(season(with_showers(week, [[], tuesday_until("17:23"), []]))[2..])
    == ["Emus", "Ants"]
}

test "the dry part of a rained-off session still counts when teams have waited as long" {
  expect turns(season(with_showers(owls_and_swifts(), [tuesday_until("17:30"), []])))
    == ["Owls", "Swifts"]
}

test "only rain on the basic session matters to a team's turn" {
  ants = Team { ..team("Ants"), practices: 2 }
  week = Week {
    ..week_of([court("Park 1", [:mon, :tue, :wed, :thu], "17:00", "18:00")], [ants] + visitors()),
    fixtures: [fixture("Ants", "Emus", [period(:thu, "17:00", "18:00")])],
  }

  tally = Tally { accounts: Map.of_pairs([("Ants", Account { owed: CourtTime { daylight: 60 } })]) }
  bookings = plan(week, tally).timetable.bookings
  expect bookings.size == 4
  for booking in bookings {
    wet = plan(Week { ..week, rain: [Period { date: booking.slot.span.date }] }, tally)
    expect wet.tally.account("Ants").streak == if booking.purpose is :basic(_) { -1 } else { 1 }
  }
}

test "a saved tally opens with its queue and its debts" {
  saved = `{"last_day":"2027-02-28","accounts":{"Owls":{"owed":{"daylight":60.0,"floodlit":0.0},`
    + `"practised":{"daylight":0.0,"floodlit":0.0},"player_weeks":10,"streak":1}}}`
  planned = plan(owls_and_swifts(), json.decode_strict<Tally>(saved))
  expect turns([planned]) == ["Swifts"] and owed_to(planned, "Owls") == CourtTime { daylight: 60 }
}

test "a venue with a similar name is another venue, and stays open" {
  var week = Week { ..owls_and_swifts(), closures: [Period { date: date_of(:tue), at: ["Park"] }] }
  week.courts.push(Court { ..week.courts[0], name: "Court 2", venue: "Park 2" })
  planned = plan(week)
  expect turns([planned]) == ["Owls"] and planned.timetable.bookings[0].slot.court == "Court 2"
  expect planned.teams_without_practice() == [("Swifts", :displaced)]
  expect owed_to(planned, "Swifts") == CourtTime { daylight: 60 }
}

// Owls ask for just 17:30 to 18:30, on an empty court that's open from 17:00 to 21:00.
fn between_sessions() -> Week {
  var week = Week { ..owls_and_swifts(), teams: [team("Owls", [request(:tue, "17:30", "18:30")])] }
  week.courts[0].open[0].until = at("21:00")
  week
}

fn Plan.reasons(self) -> List<Text> {
  @teams_without_practice().map(((_, reason)) => "{reason.message}")
}

test "a team that can only come between the usual times is told so" {
  planned = plan(between_sessions())
  expect practice_count(planned, "Owls") == 0 and owed_to(planned, "Owls") == CourtTime {}
  expect planned.reasons() == ["a court is open when it can come, but no session starts then"]
}

test "being displaced comes before having no session that starts in time" {
  week = Week {
    ..between_sessions(),
    teams: [team("Owls", [request(:tue, "17:00", "18:30")])],
    closures: [period(:tue, "17:00", "17:10")],
  }

  expect plan(week).teams_without_practice() == [("Owls", :displaced)]
  teams = [team("Swifts", [request(:tue, "17:00", "18:00")])] + week.teams
  expect plan(Week { ..week, teams }).teams_without_practice()
    == [("Swifts", :displaced), ("Owls", :no_session_starts)]
}

test "a team that's a minute short of a practice at any time is told that no court suits" {
  week = between_sessions()
  short = each(
    Week { ..week, teams: [team("Owls", [request(:tue, "17:30", "18:29")])] },
    Week { ..week, teams: [Team { ..week.teams[0], kind: :junior_club, curfew: at("18:29") }] },
    Week { ..week, closures: [period(:tue, "18:29", "24:00")] },
    Week {
      ..week,
      courts: [Court { ..week.courts[0], lit: false }],
      sunsets: Map.of_pairs([(date_of(:tue), at("18:29"))]),
    },
  )
  expect plan(short).reasons() == ["no open court suits its requests and its curfew"]
}

test "a week can't be counted twice" {
  week = week_of([], [])
  tally = plan(week).tally
  expect plan(Week { ..week, starts: date_of(:sun) }, tally) fails :already_planned(date_of(:sun))
  _ = plan(Week { ..week, starts: Date { year: 2027, month: 3, day: 8 } }, tally)
}

test "a credit leaves its own week's timetable alone, and is repaid in the next" {
  week = monday("19:00", [team("Ants")])
  credit = Credit { date: date_of(:mon), team: "Ants", daylight: 10, floodlit: 20 }
  first = plan(Week { ..week, credits: [credit, credit] })
  expect practice_count(first, "Ants") == 1
    and owed_to(first, "Ants") == CourtTime { daylight: 20, floodlit: 40 }
  expect practice_count(after(first, week), "Ants") == 2
    and owed_to(after(first, week), "Ants") == CourtTime {}
}

test "each of a team's credits counts, and nobody else's does" {
  date = date_of(:mon)
  credits = [
    Credit { date, team: "Ants", daylight: 10 },
    Credit { date, team: "Bees", daylight: 1, floodlit: 2 },
    Credit { date: date_of(:fri), team: "Ants", daylight: 5, floodlit: 20 },
  ]
  planned = plan(Week { ..monday("19:00", [team("Ants"), team("Bees"), team("Cubs")]), credits })
  expect owed_to(planned, "Ants") == CourtTime { daylight: 15, floodlit: 20 }
  expect owed_to(planned, "Bees") == CourtTime { daylight: 1, floodlit: 2 }
  expect owed_to(planned, "Cubs") == CourtTime {}
}

test "a team that has just missed out chooses first, however long it had a session before" {
  teams = [team("Ants"), team("Bees")]
  var planned = plan(monday("18:00", [team("Ants")]))
  for _ in 0..3 { planned = after(planned, monday("18:00", [team("Ants")])) }

  planned = after(planned, monday("18:00", teams))
  expect practice_count(planned, "Ants") == 0
  expect practice_count(after(planned, monday("18:00", teams)), "Ants") == 1
}

test "a team that has just had a session chooses last, however long it waited for it" {
  teams = [team("Ants"), team("Bees")]
  var planned = plan(week_of([], [team("Ants")]))
  for _ in 0..3 { planned = after(planned, week_of([], [team("Ants")])) }

  planned = after(planned, monday("18:00", teams))
  expect practice_count(planned, "Ants") == 1
  expect practice_count(after(planned, monday("18:00", teams)), "Ants") == 0
}

fn with_account(account: Account) -> Tally { Tally { accounts: Map.of_pairs([("Ants", account)]) } }

test "a damaged tally is refused" {
  account = Account { owed: CourtTime { daylight: 0.2, floodlit: 922337203685477580.6 } }
  expect plan(monday("20:00", [team("Ants")]), with_account(account)) fails :damaged_account("Ants")
}

test "a damaged tally is named after a week that's been counted, and before an old name" {
  week = monday("20:00", [samples.renamed("Hawks", "Kites")])
  damaged = with_account(Account { streak: Int.max_value() })
  expect plan(week, Tally { ..damaged, last_day: date_of(:sun) }) fails :already_planned(_)
  expect plan(week, damaged) fails :damaged_account("Ants")
}

test "the largest account that's accepted can be planned at the highest values" {
  most = 1_000_000_000_000
  huge = CourtTime { daylight: court_time.Tenths(most), floodlit: court_time.Tenths(most) }
  account = Account { owed: huge, practised: huge, player_weeks: most, streak: each(most, -most) }
  teams = ["Ants", "Bees"].map(name => Team { ..team(name), practices: 2 })
  week = Week { ..monday("20:00", teams), values: Values { daylight: 65535, floodlit: 65535 } }
  expect practice_count(plan(week, with_account(account)), "Ants") == 2
}

test "a week is planned or refused, whatever its tally and values" (
  account: Account,
  values: Values,
) {
  week = week_of(
    [court("Park 1", [], "17:00", "19:00")],
    [Team { ..team("Ants"), practices: 2 }, team("Bees")],
  )
  planned = plan(Week { ..week, values }, with_account(account)) catch _ { return }
  expect practice_count(planned, "Ants") >= 2 and practice_count(planned, "Bees") == 1
}
