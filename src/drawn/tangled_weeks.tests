// Weeks in which the search only just finds its answer, so that any change to it is likely to show.
import random
import ../clock { Time, Weekday }
import ../samples { court, date_of, fixture, period, team, week_of }
import ../week { Period, Request, Team, Week }

// "M18h" is Monday from 18:00 to 19:00 at Hall, and "T20p" is Tuesday from 20:00 at Park.
fn one_hour(code: Str) -> Request {
  day = Weekday.all["MTW".find(code[0]) else panic("it starts with a day")]
  hour = code[1..3].to_int() else panic("it has an hour")
  Request {
    days: [day],
    from: Time { minutes: 60 * hour },
    until: Time { minutes: 60 * hour + 60 },
    at: [if code.ends_with("h") { "Hall" } else { "Park" }],
  }
}

// A star means that the team shares.
const tangled_teams: List<Text> = [
  "A* M18h M17h", "B M16h M17h", "C* M19h M19p T16p", "D T16p W17h M16p", "E T17h W16p T18p",
  "F T17h M16p", "G* T20p", "H M19p T19h W16p", "I* W20h M19p T20p", "J T16p T19p M19p",
  "K* W16p T19p W20h", "L M16h T16p", "M M19h W16h", "N* M19h W16h W18p", "O T17h M17h T18p",
  "P* W17h T20p T17p", "Q M18h T17h W18h", "R T19p T17h W16h", "S T17p W20h", "T* M19h M19p",
  "U W18h W18p", "V* W16h W16p T16p", "W W16h T19h W20h", "X W18h",
]

// There's room for all but one of the teams, and the search is at the edge of what it can find.
pub fn tangled_week() -> Week {
  courts = ["Park 1", "Hall 2"].map(name => court(name, [:mon, :tue, :wed], "16:00", "21:00"))
  teams = tangled_teams.map(line => {
    name = line[..1]
    Team {
      ..team(name, line.words().list()[1..].map(code => one_hour(code))),
      shares: line.contains("*"),
      coaches: if "HMNR".contains(name) { ["Jo"] } else { [] },
    }
  })

  visitors = List.filled_by(4, n => Team { ..team("V{n + 1}"), practices: 0 })
  week_of(courts + [court("Dome 3", [:sat], "08:00", "20:00")], teams + visitors)
}

// Like the tangled week. Every hour has a team or a pair, which hides it among two other wishes,
// and there may be a few newcomers too. Nobody asks for Yard.
pub fn drawn_tangled_week(edit rng: random.Rng) -> Week {
  var hours = List<Request>()
  for day in ["M", "T", "W"] {
    for hour in 16..21 {
      hours += ["p", "h"].map(venue => one_hour("{day}{hour}{venue}"))
    }
  }

  var week = tangled_week()
  week.courts.push(court("Yard 4", [:mon, :tue, :wed], "16:00", "21:00"))
  week.coaches = List.filled_by(8, n => "Coach {n}")
  week.teams.retain(side => side.practices == 0)
  for i, held in hours {
    is_pair = rng.below(4) == 0

    // No coach is at both venues in the same hour.
    coaches = if (i + i / 2) % 2 == 0 { week.coaches[..4] } else { week.coaches[4..] }
    for _ in 0..if is_pair { 2 } else { 1 } {
      var requests = List.filled_by(2, _ => hours[rng.below(hours.size)]) + [held]
      rng.shuffle(edit requests)
      week.teams.push(Team {
        ..team("T{week.teams.size}", requests),
        shares: is_pair,
        coaches: [coaches[rng.below(4)]],
      })
    }
  }

  for n in 0..rng.below(4) {
    week.teams.push(team("Newcomer {n}", [hours[rng.below(hours.size)]]))
  }

  rng.shuffle(edit week.teams)
  week
}

// Adds matches and closures at Dome and Yard. Only visitors play at Yard, and anyone may at Dome.
pub fn with_idle_entries(edit rng: random.Rng, take week: Week) -> Week {
  var busier = week
  for _ in 0..rng.between(1, 30) {
    home = rng.below(week.teams.size - 1)
    entered = if rng.below(3) == 0 {
      fixture("V1", "V2", [Period { date: date_of(Weekday.all[rng.below(3)]), at: ["Yard"] }])
    } else {
      fixture(week.teams[home].name, week.teams[home + 1].name, [Period { date: date_of(:sat) }])
    }

    busier.fixtures.insert(rng.below(busier.fixtures.size + 1), entered)
  }

  closures = [period(:sat, "08:00", "11:00"), Period { date: date_of(:tue), at: ["Yard"] }]
  busier.closures += closures.filter(_ => rng.below(2) == 0)
  busier
}
