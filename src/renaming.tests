// Seasons in which teams change their names.
import ./court_time { CourtTime }
import ./netball { plan }
import ./regulars { Regular }
import ./report
import ./plans { season, summaries, summary }
import ./samples { at, date_of, fixture, tuesday_evening, period, regular, renamed, team }
import ./week { Credit, Period, Team }

fn first_week(rain: [Period] = []) -> Week {
  Week { ..tuesday_evening(0, [team("Owls"), team("Swifts")]), rain }
}

fn owls_become_hawks(weeks: Int) -> Week {
  tuesday_evening(weeks, [renamed("Hawks", "Owls"), team("Swifts")])
}

fn keeping(week: Week) -> Week { Week { ..week, keep_slots: true } }

test "a renamed team is repaid, and a new team with its old name starts afresh" {
  plans = season([
    first_week([period(:tue, "17:00", "18:00")]),
    owls_become_hawks(1),
    tuesday_evening(2, [team("Hawks"), team("Swifts"), team("Owls")]),
  ])
  expect summary(plans[1]) == "Hawks 17:00, Swifts 18:00, Hawks 19:00"
  hawks = plans[1].statements[0]
  expect hawks.brought_forward == CourtTime { daylight: 60 }
  expect hawks.repaid == CourtTime { daylight: 60 } and hawks.owed == CourtTime {}
  expect not report.text(plans[1]).contains("Owls")
  expect plans[1].tally.accounts.keys() == ["Hawks", "Swifts"]

  expect summary(plans[2]) == "Owls 17:00, Hawks 18:00, Swifts 19:00"
  expect plans[2].tally.accounts.all((_, account) => account.owed == CourtTime {})
}

test "renamed teams keep their places in the queue" {
  var weeks: List<Week> = [
    first_week(),
    tuesday_evening(1, [renamed("Hawks", "Owls"), renamed("Terns", "Swifts")]),
    tuesday_evening(2, [team("Hawks"), team("Terns")]),
  ]
  for edit week in weeks { week.courts[0].open[0].until = at("18:00") }
  expect summaries(weeks) == ["Owls 17:00", "Terns 17:00", "Hawks 17:00"]
  expect season(weeks)[1].teams_without_practice() == [("Hawks", :all_taken)]
}

test "a renamed team's practice this season still counts" {
  second = season([
    first_week([period(:tue, "18:00", "18:10")]),
    tuesday_evening(1, [team("Owls"), renamed("Terns", "Swifts")]),
  ])[1]
  expect summary(second) == "Terns 17:00, Owls 18:00"
  expect second.tally.account("Terns").owed == CourtTime { daylight: 10 }
}

test "a renamed team keeps its regular slot and count of moves, and being renamed isn't a move" {
  var weeks = [
    first_week(),
    tuesday_evening(1, [team("Owls"), team("Swifts")]),
    owls_become_hawks(2),
    tuesday_evening(3, [team("Hawks"), team("Swifts")]),
  ].map(week => keeping(week))
  expect summaries(weeks)[2..] == ["Hawks 17:00, Swifts 18:00", "Hawks 17:00, Swifts 18:00"]

  for edit week in weeks[1..] {
    week.closures = [Period { date: week.dates()[1], from: at("17:00"), until: at("18:00") }]
  }

  moved = "Swifts 18:00, Hawks 19:00; Hawks  from Tuesday 17:00 at Park  to Tuesday 19:00 at Park"
  expect summaries(weeks)[2..] == ["{moved}  this week", "{moved}  from now on"]
}

test "a regular slot outlasts a renaming in a week that doesn't keep slots" {
  expect season([keeping(first_week()), owls_become_hawks(1)])[1].tally.regular_slot("Hawks")
    == regular(:tue, "17:00")
}

test "a regular slot that's entered as a team is renamed replaces its old one" {
  var week = keeping(owls_become_hawks(1))
  week.teams[0].regular = regular(:tue, "19:00")
  second = season([keeping(first_week()), week])[1]
  expect summary(second) == "Swifts 18:00, Hawks 19:00"
  expect second.tally.regular_slot("Hawks") == regular(:tue, "19:00")
}

test "a team that was left out can come back renamed, and a credit has to use its new name" {
  var first = first_week([period(:tue, "17:00", "18:00")]), third = owls_become_hawks(2)
  first.sunsets[date_of(:tue)] = at("17:20")
  tally = season([first, tuesday_evening(1, [team("Swifts")])])[1].tally
  third.teams[0].practices = 0
  third.credits = [Credit { date: third.starts, team: "Hawks", daylight: 5 }]
  planned = plan(third, tally)
  expect planned.statements[0].brought_forward == CourtTime { daylight: 20, floodlit: 40 }
  expect planned.statements[0].owed == CourtTime { daylight: 25, floodlit: 40 }
  expect not report.text(planned).contains("Owls")

  third.credits[0].team = "Owls"
  expect plan(third, tally) fails :unknown_team("Owls")
}

test "a fixture has to use a renamed team's new name" {
  var week = Week { ..owls_become_hawks(1), fixtures: [fixture("Hawks", "Swifts")] }
  expect summary(season([first_week(), week])[1]).contains("Hawks v Swifts")
  week.fixtures[0].home = "Owls"
  expect season([first_week(), week]) fails :unknown_team("Owls")
}

test "a team inherits nothing from an earlier one that had its new name" {
  earlier = Account {
    practised: CourtTime { daylight: 600 },
    player_weeks: 50,
    streak: 5,
    regular: Regular { slot: regular(:tue, "19:00"), sessions_away: 2 },
  }

  clean = plan(first_week()).tally
  var accounts = clean.accounts.into_list()
  accounts.insert(each(0..3), ("Hawks", earlier))
  week = Week { ..owls_become_hawks(1), keep_slots: each(true, false) }
  planned = plan(week, Tally { ..clean, accounts: Map.of_pairs(accounts) })
  expect planned.tally == plan(week, clean).tally
  expect report.text(planned) == report.text(plan(week, clean))
}

test "renaming a team leaves the rows for absent teams in their order" {
  var first = tuesday_evening(0, ["Owls", "Swifts", "Kites", "Wrens"].map(name => team(name)))
  first.credits =
    first.teams.map(side => Credit { date: first.starts, team: side.name, daylight: 5 })
  last = season([first, owls_become_hawks(1), tuesday_evening(2, [])])[2]
  expect report.text(last).lines().last_items(4).filter_map(line => line.words().first())
    == ["Hawks", "Swifts", "Kites", "Wrens"]
}
