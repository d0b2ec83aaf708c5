import ./clock { Weekday }
import ./netball { Plan, plan }
import ./plans { after, owed_to }
import ./samples { at, court, date_of, period, request, slot, team, week_of }
import ./tally { Account }
import ./week { Request, Team, Values, Week }

// Everyone's basic session is on Monday, and there are a few spare hours on later days.
fn with_spare(days: [Weekday], until: Str, teams: [Team]) -> Week {
  courts = [court("Hill 1", [:mon], "09:00", "17:00"), court("Park 1", days, "17:00", until)]
  week_of(courts, teams)
}

fn keen(name: Str) -> Team { Team { ..team(name), practices: 3 } }

fn seconds(planned: Plan) -> List<Text> {
  second_practices = planned.timetable.bookings.filter(booking => booking.is_second())
  second_practices
    .map(practice => {
      "{practice.teams[0]} {if practice.portion == :whole { "whole" } else { "half" }}"
    })
    .sorted()
}

test "everyone has a second practice before anyone has a third" {
  large = Team { ..keen("Ants"), players: 100 }
  expect seconds(plan(with_spare([:tue, :wed], "18:00", [large, keen("Bees")])))
    == ["Ants whole", "Bees whole"]
}

test "a team has no more practices than it wants, and no two on one day" {
  expect seconds(plan(with_spare([:tue, :wed, :thu], "20:00", [keen("Ants"), team("Bees")])))
    == ["Ants whole", "Ants whole"]
  expect seconds(plan(with_spare([:tue], "20:00", [keen("Ants")]))) == ["Ants whole"]
}

test "with courts to spare, a team has all the practices that it wants, up to one a day" {
  wanted = each(1..=8)
  ants = Team { ..team("Ants"), practices: u8(wanted) }
  planned = plan(week_of([court("Park 1", [], "17:00", "19:00")], [ants]))
  expect planned.timetable.bookings.size == min(wanted, 7)
}

test "willing teams pair up so that more of them have a second practice" {
  teams = ["Ants", "Bees"].map(name => Team { ..keen(name), shares: true }) + [keen("Cubs")]
  expect seconds(plan(with_spare([:tue], "19:00", teams)))
    == ["Ants half", "Bees half", "Cubs whole"]
}

test "a basic session isn't halved for someone's second practice" {
  ants = Team { ..keen("Ants"), shares: true }
  bees = Team { ..team("Bees", [request(:tue, "17:00", "18:00")]), shares: true }
  expect seconds(plan(with_spare([:tue], "18:00", [ants, bees]))).is_empty()
}

test "over a season, practice is in proportion to the size of the squad" {
  teams = [Team { ..keen("Ants"), players: 10 }, Team { ..keen("Bees"), players: 15 }]
  week = with_spare([:tue], "18:00", teams)
  var planned = plan(week)
  for _ in 1..10 { planned = after(planned, week) }

  expect planned.tally.account("Ants").practised == CourtTime { daylight: 720 }
  expect planned.tally.account("Bees").practised == CourtTime { daylight: 1080 }
}

test "the team whose light is worth less gets the spare hour" {
  spare = request(:tue, "17:00", "18:00")
  ants = Team { ..keen("Ants"), requests: [request(:mon, "17:00", "18:00"), spare] }
  bees = Team { ..keen("Bees"), requests: [request(:mon, "18:00", "19:00"), spare] }
  week = week_of([court("Park 1", [:mon, :tue], "17:00", "19:00")], [ants, bees])
  expect seconds(plan(Week { ..week, values: Values { daylight: 2 } })) == ["Bees whole"]
  expect seconds(plan(Week { ..week, values: Values { floodlit: 2 } })) == ["Ants whole"]
}

fn owing(debts: [(Str, CourtTime)]) -> Tally {
  Tally { accounts: Map.of(debts, ((name, owed)) => ("{name}", Account { owed })) }
}

const hour_of_daylight = CourtTime { daylight: 60 }

test "a make-up comes before anyone's extra, and clears the debt" {
  teams = [Team { ..keen("Ants"), players: 100 }, team("Bees", [Request { days: [:mon, :tue] }])]
  courts = [court("Hill 1", [:mon], "09:00", "11:00"), court("Park 1", [:tue], "17:00", "18:00")]
  planned = plan(week_of(courts, teams), owing([("Bees", hour_of_daylight)]))
  expect seconds(planned) == ["Bees whole"]
  expect owed_to(planned, "Bees") == CourtTime {}
}

test "a make-up never costs a team its basic session" {
  week = week_of([court("Park 1", [:mon], "16:00", "18:00")], [team("Ants"), team("Bees")])
  planned = plan(week, owing([("Ants", hour_of_daylight)]))
  expect seconds(planned).is_empty() and owed_to(planned, "Ants") == hour_of_daylight
}

test "the team that's owed most has the only spare hour" {
  week = week_of([court("Park 1", [:mon], "15:00", "18:00")], [team("Ants"), team("Bees")])
  tally = owing([("Ants", CourtTime { daylight: 45 }), ("Bees", hour_of_daylight)])
  expect seconds(plan(week, tally)) == ["Bees whole"]
}

test "who has a make-up first goes by the worth of a debt, and not by its minutes" {
  week = week_of([court("Park 1", [:mon], "15:00", "18:00")], [team("Ants"), team("Bees")])
  tally = owing([("Ants", CourtTime { floodlit: 60 }), ("Bees", CourtTime { daylight: 45 })])
  expect seconds(plan(Week { ..week, values: Values { daylight: 2 } }, tally)) == ["Bees whole"]
}

test "a debt earns a make-up for each session that it's at least half of" {
  (minutes, make_ups, left) = each((29, 0, 29), (30, 1, 0), (89, 1, 29), (90, 2, 0))
  tally = owing([("Ants", CourtTime { daylight: Tenths(minutes) })])
  planned = plan(with_spare([:tue], "18:00", [team("Ants")]), tally)
  expect seconds(planned).size == make_ups
  expect owed_to(planned, "Ants") == CourtTime { daylight: Tenths(left) }
}

test "a make-up is in the light that's owed, if there is any" {
  owed = each(hour_of_daylight, CourtTime { floodlit: 60 })
  planned = plan(with_spare([:tue], "19:00", [team("Ants")]), owing([("Ants", owed)]))
  expect planned.statements[0].made_up == owed
}

test "a team's make-up is in the light that's owed, whether or not it's willing to share" {
  requests = [Request { days: [:tue] }, Request { days: [:thu] }]
  owls = Team { ..team("Owls", requests), shares: each(false, true) }
  week = Week {
    ..week_of([court("Park 1", [:tue, :thu], "17:00", "19:00")], [owls]),
    sunsets: Map.of([Weekday.tue, :thu], day => (date_of(day), at("17:30"))),
    values: Values { daylight: 3, floodlit: 2 },
  }

  half_of_each = CourtTime { daylight: 30, floodlit: 30 }
  first = plan(Week { ..week, rain: [period(:tue, "00:00", "24:00")] })
  expect first.statements[0].owed == half_of_each

  second = after(first, week)
  expect second.timetable.bookings.map(booking => (booking.purpose, booking.slot, booking.portion))
    == [
      (:basic(0), slot("Park 1", :tue, "17:00", "18:00"), :whole),
      (:make_up(0, 1), slot("Park 1", :thu, "17:00", "18:00"), :whole),
    ]
  expect second.statements[0].repaid == half_of_each and second.statements[0].owed == CourtTime {}
}

test "a make-up takes an empty court in the other light before half of one in its own" {
  teams = ["Ants", "Bees"].map(name => Team { ..team(name), shares: true })
  courts = [court("Hill 1", [:mon], "09:00", "11:00"), court("Park 1", [:tue], "17:00", "19:00")]
  tally = owing([("Ants", hour_of_daylight), ("Bees", hour_of_daylight)])
  planned = plan(week_of(courts, teams), tally)
  expect planned.statements.map(statement => statement.made_up)
    == [hour_of_daylight, CourtTime { floodlit: 60 }]
}

test "two make-ups in one round may share a court, but none is halved for a later round's" {
  teams = ["Ants", "Bees"].map(name => Team { ..team(name), shares: true })
  tally = owing([("Ants", CourtTime { daylight: 120 }), ("Bees", CourtTime { daylight: 30 })])
  week = week_of([court("Park 1", [:mon], "14:00", "17:00")], teams)
  expect seconds(plan(week, tally)) == ["Ants half", "Bees half"]

  roomier = week_of([court("Park 1", [:mon], "14:00", "18:00")], teams)
  expect seconds(plan(roomier, tally)) == ["Ants whole", "Bees whole"]
}

test "a make-up that's rained off is still owed, once" {
  week = week_of([court("Park 1", [:mon], "16:00", "18:00")], [team("Ants")])
  wet = Week { ..week, rain: [period(:mon, "17:15", "18:00")] }
  planned = plan(wet, owing([("Ants", hour_of_daylight)]))
  expect owed_to(planned, "Ants") == CourtTime { daylight: 45 }
}

test "nothing limits a team's make-ups in one day" {
  owls = Team { ..team("Owls"), kind: :junior_club }
  week = week_of([court("Park 1", [:sat], "08:00", "18:00")], [owls])
  closed = Week { ..week, closures: [period(:sat, "00:00", "24:00")] }
  var sixth = plan(closed)
  for _ in 1..6 { sixth = after(sixth, closed) }
  expect sixth.statements[0].owed == CourtTime { daylight: 360 }

  seventh = after(sixth, week)
  bookings = seventh.timetable.bookings
  expect bookings.map(booking => "{booking.slot.span.from}")
    == ["08:00", "09:00", "10:00", "11:00", "12:00", "13:00", "14:00"]
  expect bookings[0].purpose == :basic(0)
  expect bookings[1..].all(booking => booking.purpose is :make_up(0, _))
  expect seventh.statements[0].repaid == CourtTime { daylight: 360 }
  expect seventh.statements[0].owed == CourtTime {}
}
