import ./clock { Weekday }
import ./netball { Plan, plan }
import ./samples { court, request, team, week_of }
import ./week { Team, Values, Week }

// Everyone's basic session is on Monday, and there are a few spare hours on later days.
fn with_spare(days: [Weekday], until: Str, teams: [Team]) -> Week {
  courts = [court("Hill 1", [:mon], "09:00", "17:00"), court("Park 1", days, "17:00", until)]
  week_of(courts, teams)
}

fn keen(name: Str) -> Team { Team { ..team(name), practices: 3 } }

fn seconds(planned: Plan) -> List<Text> {
  second_practices = planned.timetable.bookings.filter(booking => booking.is_second())
  second_practices
    .map(practice => {
      "{practice.teams[0]} {if practice.portion == :whole { "whole" } else { "half" }}"
    })
    .sorted()
}

fn after(earlier: Plan, week: Week) -> Plan {
  plan(week, Tally { ..earlier.tally, last_day: none })
}

test "everyone has a second practice before anyone has a third" {
  large = Team { ..keen("Ants"), players: 100 }
  expect seconds(plan(with_spare([:tue, :wed], "18:00", [large, keen("Bees")])))
    == ["Ants whole", "Bees whole"]
}

test "a team has no more than it wants, and no two on one day" {
  expect seconds(plan(with_spare([:tue, :wed, :thu], "20:00", [keen("Ants"), team("Bees")])))
    == ["Ants whole", "Ants whole"]
  expect seconds(plan(with_spare([:tue], "20:00", [keen("Ants")]))) == ["Ants whole"]
}

test "willing teams pair up so that more of them have a second practice" {
  teams = ["Ants", "Bees"].map(name => Team { ..keen(name), shares: true }) + [keen("Cubs")]
  expect seconds(plan(with_spare([:tue], "19:00", teams)))
    == ["Ants half", "Bees half", "Cubs whole"]
}

test "a basic session isn't halved for someone's second practice" {
  ants = Team { ..keen("Ants"), shares: true }
  bees = Team { ..team("Bees", [request(:tue, "17:00", "18:00")]), shares: true }
  expect seconds(plan(with_spare([:tue], "18:00", [ants, bees]))).is_empty()
}

test "over a season, practice is in proportion to the size of the squad" {
  teams = [Team { ..keen("Ants"), players: 10 }, Team { ..keen("Bees"), players: 15 }]
  week = with_spare([:tue], "18:00", teams)
  var planned = plan(week)
  for _ in 1..10 { planned = after(planned, week) }

  expect planned.tally.account("Ants").practised == CourtTime { daylight: 720 }
  expect planned.tally.account("Bees").practised == CourtTime { daylight: 1080 }
}

test "the team whose light is worth less gets the spare hour" {
  spare = request(:tue, "17:00", "18:00")
  ants = Team { ..keen("Ants"), requests: [request(:mon, "17:00", "18:00"), spare] }
  bees = Team { ..keen("Bees"), requests: [request(:mon, "18:00", "19:00"), spare] }
  week = week_of([court("Park 1", [:mon, :tue], "17:00", "19:00")], [ants, bees])
  expect seconds(plan(Week { ..week, values: Values { daylight: 2 } })) == ["Bees whole"]
  expect seconds(plan(Week { ..week, values: Values { floodlit: 2 } })) == ["Ants whole"]
}
