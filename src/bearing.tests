// Matches and closures that have no bearing on any practice.
import ./clock { Time, Weekday }
import ./court_time { CourtTime }
import ./netball { Plan, plan }
import ./samples { court, date_of, fixture, period, team, week_of }
import ./week { Period, Request, Team, Week }

// "M18h" is Monday from 18:00 to 19:00 at Hall, and "T20p" is Tuesday from 20:00 at Park.
fn one_hour(code: Str) -> Request {
  day = Weekday.all["MTW".find(code[0]) else panic("it starts with a day")]
  hour = code[1..3].to_int() else panic("it has an hour")
  Request {
    days: [day],
    from: Time { minutes: 60 * hour },
    until: Time { minutes: 60 * hour + 60 },
    at: [if code.ends_with("h") { "Hall" } else { "Park" }],
  }
}

// A star means that the team shares.
const tangled_teams: List<Text> = [
  "A* M18h M17h", "B M16h M17h", "C* M19h M19p T16p", "D T16p W17h M16p", "E T17h W16p T18p",
  "F T17h M16p", "G* T20p", "H M19p T19h W16p", "I* W20h M19p T20p", "J T16p T19p M19p",
  "K* W16p T19p W20h", "L M16h T16p", "M M19h W16h", "N* M19h W16h W18p", "O T17h M17h T18p",
  "P* W17h T20p T17p", "Q M18h T17h W18h", "R T19p T17h W16h", "S T17p W20h", "T* M19h M19p",
  "U W18h W18p", "V* W16h W16p T16p", "W W16h T19h W20h", "X W18h",
]

// There's room for all but one of the teams, and the search is at the edge of what it can find.
fn tangled_week() -> Week {
  courts = ["Park 1", "Hall 2"].map(name => court(name, [:mon, :tue, :wed], "16:00", "21:00"))
  teams = tangled_teams.map(line => {
    name = line[..1]
    Team {
      ..team(name, line.words().list()[1..].map(code => one_hour(code))),
      shares: line.contains("*"),
      coaches: if "HMNR".contains(name) { ["Jo"] } else { [] },
    }
  })

  visitors = List.filled_by(4, n => Team { ..team("V{n + 1}"), practices: 0 })
  week_of(courts + [court("Dome 3", [:sat], "08:00", "20:00")], teams + visitors)
}

fn Plan.debts(self) -> List<(Text, CourtTime)> {
  @statements.filter(row => row.owed != CourtTime {}).map(row => (row.team, row.owed))
}

test "other teams' Saturday matches don't displace a weekday practice, and nor does a closure then" {
  saturday = [Period { date: date_of(:sat) }]
  planned = plan(Week {
    ..tangled_week(),
    fixtures: [fixture("V1", "V2", saturday), fixture("V3", "V4", saturday)],
    closures: [period(:sat, "19:00", "24:00")][..each(0, 1)],
  })

  expect planned.unplaced_fixtures() == []
  expect planned.teams_without_practice().map(((_, reason)) => reason) == [:all_taken]
  expect planned.debts() == []
}
