// Weeks of a real association's size, which are too large to search exhaustively. Each is made from
// a timetable that the model accepts, so there's known to be room for everyone.
import random
import ../clock { Time, Weekday }
import ../models/uses { Use, fits, practice_uses }
import ../samples { court, date_of, fixture, team, week_of }
import ../week { Name, Period, Request, Team, Week }

// The use's hour at its venue, hidden among two other wishes.
fn wishes(edit rng: random.Rng, held: Use, all: [Use]) -> List<(Weekday, Period)> {
  var wished: List<Use> = [held, all[rng.below(all.size)], all[rng.below(all.size)]]
  rng.shuffle(edit wished)
  wished.map(use => {
    from = Time { minutes: use.from }
    until = Time { minutes: use.until + 60 * rng.below(2) }
    (use.day, Period { date: date_of(use.day), from, until, at: [use.court.venue] })
  })
}

// Gives the hour to a match, to one team or to a pair, unless their coaches are busy.
fn fill(edit rng: random.Rng, edit week: Week, edit taken: List<Use>, hour: Use, all: [Use]) {
  holder = ["match", "pair", "team", "team", "team"][rng.below(5)]
  sides = List.filled_by(if holder == "team" { 1 } else { 2 }, number => Team {
    ..team("Team {week.teams.size + number}"),
    coaches: [week.coaches[rng.below(week.coaches.size)]],
    shares: holder == "pair" or rng.below(4) == 0,
  })

  use = Use { ..hour, teams: sides }
  if not fits(week, use, taken) { return }
  taken.push(use)
  if holder == "match" {
    when = wishes(edit rng, use, all).map(((_, period)) => period)
    week.fixtures.push(fixture(sides[0].name, sides[1].name, when))
    week.teams += sides.map(side => Team { ..side, practices: 0 })
    return
  }

  for side in sides {
    requests = wishes(edit rng, use, all).map(((day, period)) => {
      Request { days: [day], from: period.from, until: period.until, at: period.at }
    })

    week.teams.push(Team { ..side, requests })
  }
}

// Two to four courts at two venues, for five hours on two to five days, with every hour taken.
pub fn full_week(seed: u32) -> Week {
  var rng = random.new(seed)
  days = Weekday.all[..rng.between(2, 5)]
  names = ["Park 1", "Hill 1", "Park 2", "Hill 2"]
  courts = names[..rng.between(2, 4)].map(name => court(name, days, "16:00", "21:00"))
  hours = practice_uses(week_of(courts, [team("Anyone")]), 0)
  coaches: List<Name> = List.filled_by(5 + hours.size / 4, number => "Coach {number}")
  var week = Week { ..week_of(courts, []), coaches, travel_minutes: 15 }, taken = List<Use>()
  while taken.size < hours.size {
    fill(edit rng, edit week, edit taken, hours[taken.size], hours)
  }

  rng.shuffle(edit week.teams)
  week
}
