import ./plans { after }
import ./samples { court, date_of, fixture, tuesday_keeping_slots, period, request, team, week_of }
import ./tally { Account, Tally }
import ./week { Credit, Team }

test "a report has the timetable, who missed out and why, and the tally" {
  monday = [request(:mon, "17:00", "18:00")]
  teams = [
    Team { ..team("Ants", monday), shares: true },
    Team { ..team("Bees", monday), shares: true },
    team("Cubs", monday),
    team("Dogs", [request(:mon, "18:00", "19:00")]),
    team("Emus", [request(:tue, "17:00", "18:00")]),
    Team { ..team("Owls"), practices: 0 },
  ]
  week = Week {
    ..week_of([court("Park 1", [:mon], "17:00", "19:00")], teams),
    fixtures: [
      fixture("Emus", "Owls", [period(:mon, "18:00", "19:00")]),
      fixture("Ants", "Owls", [period(:mon, "18:00", "19:00")]),
    ],
    rain: [period(:mon, "17:45", "19:00")],
    credits: [Credit { date: date_of(:mon), team: "Cubs", floodlit: 5 }],
  }

  tally = Tally { accounts: Map.of_pairs([("Yaks", Account { owed: CourtTime { floodlit: 10 } })]) }
  expect text(netball.plan(week, tally)) == """
    Week of 2027-03-01

    Monday 2027-03-01
      17:00-18:00  Park 1, near half  practice  Ants         partly rained off
      17:00-18:00  Park 1, far half   practice  Bees         partly rained off
      18:00-19:00  Park 1             match     Emus v Owls  rained off

    Matches that couldn't be placed
      Ants v Owls

    Teams with no practice
      Cubs  the courts or the people that it needs are busy
      Dogs  displaced by a match or a closure
      Emus  no open court suits its requests and its curfew

    Tally, in minutes of a whole court (daylight/floodlit)
      Team  Practised  Was owed  Repaid  Rain   Displaced  Credited  Now owed
      Ants  22.5/0     -         -       7.5/0  -          -         7.5/0
      Bees  22.5/0     -         -       7.5/0  -          -         7.5/0
      Cubs  -          -         -       -      -          0/5       0/5
      Dogs  -          -         -       -      0/60       -         0/60
      Emus  -          -         -       0/30   -          -         0/30
      Owls  -          -         -       0/30   -          -         0/30
      Yaks  -          0/10      -       -      -          -         0/10

    """
}

test "a report has make-ups, extras and every unplaced match, and no absent team that's paid up" {
  monday = [request(:mon, "17:00", "18:00")]
  teams = [
    Team {
      ..team("Ants", [request(:tue, "15:00", "17:00"), request(:wed, "17:00", "18:00")]),
      practices: 2,
    },
    team("Bees", monday),
    Team { ..team("Owls"), practices: 0 },
  ]
  closed = period(:mon, "17:00", "18:00")
  week = Week {
    ..week_of([court("Park 1", [:mon, :tue, :wed], "15:00", "18:00")], teams),
    fixtures: [fixture("Ants", "Owls", [closed]), fixture("Owls", "Bees", [closed])],
    closures: [closed],
  }

  accounts: Map<Text, Account> = Map.of_pairs([
    ("Ants", Account { owed: CourtTime { daylight: 70 } }),
    ("Yaks", Account { owed: CourtTime { daylight: 5 } }),
    ("Zebus", Account { practised: CourtTime { daylight: 60 } }),
  ])
  expect text(netball.plan(week, Tally { accounts })) == """
    Week of 2027-03-01

    Tuesday 2027-03-02
      15:00-16:00  Park 1  practice  Ants
      16:00-17:00  Park 1  make-up   Ants

    Wednesday 2027-03-03
      17:00-18:00  Park 1  extra  Ants

    Matches that couldn't be placed
      Ants v Owls
      Owls v Bees

    Teams with no practice
      Bees  displaced by a match or a closure

    Tally, in minutes of a whole court (daylight/floodlit)
      Team  Practised  Was owed  Repaid  Rain  Displaced  Credited  Now owed
      Ants  180/0      70/0      60/0    -     -          -         10/0
      Bees  -          -         -       -     60/0       -         60/0
      Owls  -          -         -       -     -          -         -
      Yaks  -          5/0       -       -     -          -         5/0

    """
}

test "a report lists the teams that were moved just before the tally, in the week's order" {
  first = netball.plan(tuesday_keeping_slots())
  expect not text(first).contains("moved")

  var week = Week { ..tuesday_keeping_slots(), closures: [period(:tue, "17:00", "19:00")] }
  week.courts.push(court("Hall 1", [:thu], "17:00", "18:00"))
  week.teams[1].requests = [request(:thu, "17:00", "18:00")]
  week.teams.push(team("Kites", [request(:mon, "17:00", "18:00")]))
  expect text(after(first, week)).contains("""
    Teams with no practice
      Kites  no open court suits its requests and its curfew

    Teams moved from their regular slot
      Owls    from Tuesday 17:00 at Park  to Tuesday 19:00 at Park   this week
      Swifts  from Tuesday 18:00 at Park  to Thursday 17:00 at Hall  from now on

    Tally,
    """)
}
