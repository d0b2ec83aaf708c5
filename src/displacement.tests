// Who is displaced: first examples, then drawn small weeks, and then tangled ones.
import random
import ./drawn/seasons { each_week_of_season, each_week_with_ledger, seasons }
import ./drawn/small_weeks { week_of_busy_people }
import ./drawn/tangled_weeks { drawn_tangled_week, tangled_week }
import ./models/ledger { Amount, Ledger, amount, dry_time, time_in }
import ./models/missing_out { is_displaced }
import ./models/uses { practice_uses, practices, uses }
import ./netball { Plan, Reason, plan }
import ./plans { after, owed_to, practice_count }
import ./samples { at, court, date_of, fixture, monday, period, request, team, visitors, week_of }
import ./week { Period, Request, Team }

test "only the team that would have had the court is owed for a match or a closure" {
  week = monday("18:00", [team("Ants"), team("Bees")] + visitors())
  planned = plan(
    each(
      Week { ..week, fixtures: [fixture("Emus", "Owls")] },
      Week { ..week, closures: [period(:mon, "17:30", "17:45")] },
    )
  )
  expect owed_to(planned, "Ants") == CourtTime { daylight: 60 }
  expect owed_to(planned, "Bees") == CourtTime {}
}

test "a closure is owed to the team whose turn it was" {
  week = monday("18:00", [team("Ants"), team("Bees")])
  second = after(plan(week), Week { ..week, closures: [period(:mon, "17:00", "18:00")] })
  expect owed_to(second, "Ants") == CourtTime {}
  expect owed_to(second, "Bees") == CourtTime { daylight: 60 }
}

test "a team isn't owed for its own match, or for being moved" {
  own = Week { ..monday("18:00", [team("Ants")] + visitors()), fixtures: [fixture("Ants", "Owls")] }
  moved = Week {
    ..monday("19:00", [team("Ants")] + visitors()),
    fixtures: [fixture("Emus", "Owls", [period(:mon, "17:00", "18:00")])],
  }

  expect owed_to(plan(each(own, moved)), "Ants") == CourtTime {}
}

test "a team isn't owed for a practice that it couldn't reach from its own match" {
  courts = [court("Park 1", [:mon], "17:00", "18:00"), court("Hill 1", [:mon], "18:00", "19:00")]
  week = Week {
    ..week_of(courts, [team("Ants", [request(:mon, "18:00", "19:00")])] + visitors()),
    fixtures: [fixture("Ants", "Owls", [period(:mon, "17:00", "18:00")])],
    travel_minutes: 15,
  }

  expect practice_count(plan(week), "Ants") == 0
  expect owed_to(plan(week), "Ants") == CourtTime {}
}

test "a team is owed for a closure, even if its own match is then put at the time that it lost" {
  courts = [court("Park 1", [:mon], "17:00", "18:00"), court("Hill 1", [], "17:00", "18:00")]
  open = Week {
    ..week_of(courts, [team("Ants", [Request { at: ["Park"] }])] + visitors()),
    fixtures: [fixture("Ants", "Owls")],
  }

  closed = plan(Week { ..open, closures: [Period { date: date_of(:mon), at: ["Park"] }] })
  expect practice_count(plan(open), "Ants") == 1 and practice_count(closed, "Ants") == 0
  expect owed_to(closed, "Ants") == CourtTime { daylight: 60 }
}

test "a team isn't owed when its own match pushes another team into its slot" {
  week = Week {
    ..monday("19:00", [team("Bees"), team("Ants")] + visitors()),
    fixtures: [fixture("Ants", "Owls")],
  }

  expect practice_count(plan(week), "Ants") == 0
  expect owed_to(plan(week), "Ants") == CourtTime {}
}

test "when a team plays through its own turn, the next in line is owed for the court" {
  teams = [team("Ants"), team("Bees")] + visitors()
  planned = plan(Week { ..monday("18:00", teams), fixtures: [fixture("Ants", "Owls")] })
  expect owed_to(planned, "Ants") == CourtTime {}
  expect owed_to(planned, "Bees") == CourtTime { daylight: 60 }
}

// Owls can practise only at 17:00. Terns play these opponents at 18:00, and Owls play Swifts.
fn owls_after_a_match(court_count: Size, opponents: Str) -> Plan {
  courts = List.filled_by(court_count, n => court("Park {n + 1}", [:tue], "17:00", "19:00"))
  teams = [team("Owls", [request(:tue, "17:00", "18:00")])]
    + ["Swifts", "Terns", "Kites"].map(name => Team { ..team(name), practices: 0 })
  fixtures = [
    fixture(opponents, "Terns", [period(:tue, "18:00", "19:00")]),
    fixture("Owls", "Swifts"),
  ]
  planned = plan(Week { ..week_of(courts, teams), fixtures })
  expect planned.timetable.bookings.any(booking => {
    booking.teams == ["Owls", "Swifts"] and booking.slot.span.from == at("17:00")
  })

  planned
}

test "a team isn't owed when its match takes its practice time because its opponents are busy" {
  planned = owls_after_a_match(2, "Swifts")
  expect planned.teams_without_practice() == [("Owls", :all_taken)]
  expect owed_to(planned, "Owls") == CourtTime {}
}

test "a team is owed when its match takes its practice time because another has the only court" {
  planned = owls_after_a_match(1, "Kites")
  expect planned.teams_without_practice() == [("Owls", :displaced)]
  expect owed_to(planned, "Owls") == CourtTime { daylight: 60 }
}

test "when a coach's other match holds a team's match in place, it's owed only for its own coach" {
  (coached, reason) = each((0, Reason.displaced), (2, Reason.all_taken))
  courts = ["Park 1", "Park 2", "Hill 1"].map(name => court(name, [:mon], "17:00", "19:00"))
  teams = [team("Ants", [request(:mon, "17:00", "18:00")])]
    + ["Emus", "Owls", "Yaks"].map(name => Team { ..team(name), practices: 0 })
  var week = week_of(courts, teams)
  for number in [1, coached] { week.teams[number].coaches = ["Jo"] }

  week.fixtures = [
    fixture("Emus", "Yaks", [Period { ..period(:mon, "18:00", "19:00"), at: ["Hill"] }]),
    fixture("Ants", "Owls", [Period { date: date_of(:mon), at: ["Park"] }]),
  ]
  expect plan(week).teams_without_practice() == [("Ants", reason)]
}

test "a team is owed its practice when a closure shuts out both that and its match" {
  planned = plan(Week {
    ..monday("18:00", [team("Ants")] + visitors()),
    fixtures: [fixture("Ants", "Owls")],
    closures: [Period { date: date_of(:mon) }],
  })

  expect planned.unplaced_fixtures().size == 1
  expect owed_to(planned, "Ants") == CourtTime { daylight: 60 }
}

test "a team whose coach is at another team's match is displaced" {
  courts = [court("Park 1", [:mon], "17:00", "18:00"), court("Hill 1", [:mon], "17:00", "18:00")]
  var week = week_of(courts, [team("Ants", [Request { at: ["Park"] }])] + visitors())
  week.fixtures = [fixture("Emus", "Owls", [Period { date: date_of(:mon), at: ["Hill"] }])]
  for edit side in week.teams[..2] { side.coaches = ["Jo"] }

  expect plan(week).teams_without_practice() == [("Ants", :displaced)]
}

test "one closed hour can be owed to two teams, if one of them has a match that can move" {
  courts = [
    court("Park 1", [:tue], "17:00", "18:00"),
    court("Hall 2", [:tue, :sat], "17:00", "18:00"),
  ]
  teams = ["Owls", "Swifts"].map(name => team(name, [Request { at: ["Park"] }]))
    + [Team { ..team("Terns"), practices: 0 }]
  when = [date_of(:tue), date_of(:sat)].map(date => Period { date, at: ["Hall"] })
  week = Week { ..week_of(courts, teams), fixtures: [fixture("Owls", "Terns", when)] }

  open = plan(week)
  expect Set.of(open.timetable.bookings.map(booking => (booking.purpose, booking.slot.span.date)))
    == Set.of([(Purpose.basic(0), date_of(:tue)), (Purpose.fixture(0), date_of(:sat))])
  expect open.teams_without_practice() == [("Swifts", :all_taken)]
  expect owed_to(open, "Swifts") == CourtTime {}

  closed = plan(Week { ..week, closures: [Period { date: date_of(:tue), at: ["Park"] }] })
  expect closed.timetable.bookings.map(booking => (booking.purpose, booking.slot.span.date))
    == [(:fixture(0), date_of(:tue))]
  expect closed.teams_without_practice() == [("Owls", :displaced), ("Swifts", :displaced)]
  expect owed_to(closed, each("Owls", "Swifts")) == CourtTime { daylight: 60 }
}

test "a team is owed for displacement just when the model would have had a session for it" {
  each_week_with_ledger(each(0..seasons), :varied, (planned, before, _) => {
    week = planned.timetable.week
    clear_week = Week { ..week, closures: [] }
    for number, team in week.teams {
      displaced = amount(planned.statements[number].displaced)
      if is_displaced(planned, before.turns(week), number) {
        expect practice_uses(clear_week, number).any(use => {
          displaced == dry_time(week, use, false)
            or displaced == dry_time(week, use, use.can_halve(week))
        })
      } else {
        expect displaced == Amount {}
      }
    }
  })
}

test "a team that a closure leaves with nothing is owed the very session that it would have had" {
  each_week_of_season(each(0..seasons), :varied, (planned, tally) => {
    week = Week { ..planned.timetable.week, fixtures: [] }
    closed = plan(week, tally)
    open = plan(Week { ..week, closures: [] }, tally)
    for number, statement in closed.statements {
      if practices(uses(closed), statement.team) > 0 { continue }
      lost = open.timetable.bookings.filter(booking => booking.purpose == :basic(number))
      expect amount(statement.displaced) == time_in(week, lost)
    }
  })
}

// This compares two real plans, so it doesn't depend on how the code or the model finds who's owed.
test "a team with the only match is owed just when a closure is why it has no practice" {
  each_week_of_season(each(0..seasons), :varied, (planned, tally) => {
    for entered in planned.timetable.week.fixtures {
      week = Week { ..planned.timetable.week, fixtures: [entered] }
      closed = plan(week, tally)
      if not closed.unplaced_fixtures().is_empty() { continue }
      open = plan(Week { ..week, closures: [] }, tally)
      for statement in closed.statements {
        name = statement.team
        if name != entered.home and name != entered.away { continue }
        expect (statement.displaced.minutes() > 0)
          == (practices(uses(closed), name) == 0 and practices(uses(open), name) > 0)
      }
    }
  })
}

// This goes by the plan alone. A team with no coach, and a court to itself, can only be kept from a
// practice by its own matches.
test "with more courts than anyone needs, no team is displaced by its own match" {
  week = week_of_busy_people(u32(each(0..2000)))
  planned = plan(week)
  for number, team in week.teams {
    if team.coaches.is_empty() { expect planned.statements[number].displaced == CourtTime {} }
  }
}

test "on an evening of many matches and few courts, the model agrees on who is displaced" {
  var week = week_of_busy_people(u32(each(0..1000)))
  week.courts = week.courts[..each(2, 3)]
  planned = plan(week)
  for number in week.team_numbers() {
    expect (planned.statements[number].displaced != CourtTime {})
      == is_displaced(planned, Ledger {}.turns(week), number)
  }
}

fn Plan.debts(self) -> List<(Text, CourtTime)> {
  @statements.filter(row => row.owed != CourtTime {}).map(row => (row.team, row.owed))
}

test "other teams' Saturday matches don't displace a weekday practice, and nor does a closure then" {
  saturday = [Period { date: date_of(:sat) }]
  planned = plan(Week {
    ..tangled_week(),
    fixtures: [fixture("V1", "V2", saturday), fixture("V3", "V4", saturday)],
    closures: [period(:sat, "19:00", "24:00")][..each(0, 1)],
  })

  expect planned.unplaced_fixtures() == []
  expect planned.teams_without_practice().map(((_, reason)) => reason) == [:all_taken]
  expect planned.debts() == []
}

test "nobody is owed for matches that could have taken a practice's court, but didn't" {
  var rng = random.new(u32(each(0..300))), week = drawn_tangled_week(edit rng)
  when = [Period { date: date_of(:sat) }, Period { date: date_of(:mon) }]
  week.fixtures = List.filled_by(12, n => fixture("T{4 + 2 * n}", "T{5 + 2 * n}", when))
  planned = plan(week)
  expect planned.timetable.bookings.all(
    booking => booking.is_practice() or booking.slot.venue == "Dome"
  )
  expect planned.debts() == []
}

test "a closure that's only in the way of Saturday's teams is owed to them alone" {
  var rng = random.new(u32(each(0..300))), week = drawn_tangled_week(edit rng)
  names = List.filled_by(12, n => "Saturday {n}")
  week.teams = names.map(name => team(name, [Request { days: [:sat] }])) + week.teams
  week.closures = [Period { date: date_of(:sat) }]
  expect plan(week).debts().map(((name, _)) => name) == names
}
