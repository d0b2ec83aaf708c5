// Decides the order in which matches and basic sessions choose their court time.
import ./booking { Purpose }
import ./choices { Choices, Wanted }
import ./court_time { CourtTime }
import ./tally { Tally }
import ./week { Week }

// The choices for each match, and then for each team's basic session, in the order of choosing.
pub fn essential_choices(week: Week, tally: Tally) -> Wanted {
  var wanted = Map<Purpose, Choices>()
  for number in 0..week.fixtures.size {
    wanted[:fixture(number)] = choices.for_fixture(week, number)
  }

  slots = choices.practice_slots(week)
  for number in by_need(week, tally) {
    wanted[:basic(number)] = choices.for_practice(week, slots, week.teams[number], :basic(number))
  }

  wanted
}

// The team that has gone longest without a session is first, and the one that has had a session
// for longest is last. So when there aren't enough, teams take it in turns to miss out.
fn by_need(week: Week, tally: Tally) -> List<Size> {
  week.team_numbers().sorted_by(number => {
    team = week.teams[number]
    account = tally.account(team.name)
    (account.streak, account.share_per_player(team, CourtTime {}, week.values))
  })
}
