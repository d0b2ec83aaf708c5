// Shares out the hours that are left after matches and basic sessions.
//
// This goes in rounds, in each of which a team can get one more practice. So nobody has a third
// while a team that could use its slot is waiting for a second.
import ./booking { Booking, Purpose }
import ./choices { Choices }
import ./court_time { CourtTime }
import ./search { keeps_everyone }
import ./tally { Tally }
import ./timetable { Timetable }

// In each round, the teams that have had least per player choose first.
pub fn book_extras(edit timetable: Timetable, tally: Tally) {
  claim keeps_everyone(old timetable, timetable)

  week = timetable.week
  slots = choices.practice_slots(week)
  for round in 1..7 {  // A team's extras are on days when it has no other practice.
    keen = teams_with_sessions(timetable).filter(number => week.teams[number].practices > round)
    var wanted = Map<Purpose, Choices>()
    for number in keen.sorted_by(number => share_per_player(timetable, tally, number)) {
      team = week.teams[number]
      busy_days = timetable.bookings
        .filter(booking => booking.is_practice() and booking.teams.has(team.name))
        .map(practice => practice.slot.span.date)
      other_days = slots.filter(slot => not busy_days.has(slot.span.date))
      purpose = Purpose.extra(number, round)
      wanted[purpose] = still_free(timetable, choices.for_practice(week, other_days, team, purpose))
    }

    timetable = search.book_in_order(timetable, wanted)
  }
}

fn share_per_player(timetable: Timetable, tally: Tally, number: Size) -> F64 {
  team = timetable.week.teams[number]
  this_week =
    time_booked(timetable, booking => booking.is_practice() and booking.teams.has(team.name))
  tally.account(team.name).share_per_player(team, this_week, timetable.week.values)
}

fn time_booked(timetable: Timetable, counts: fn(Booking) -> Bool) -> CourtTime {
  var total = CourtTime {}
  for booking in timetable.bookings {
    if counts(booking) {
      total = total.plus(court_time.booked(timetable.week, booking))
    }
  }

  total
}

fn teams_with_sessions(timetable: Timetable) -> List<Size> {
  timetable.week.team_numbers().filter(number => timetable.has(:basic(number)))
}

// Nothing from before this round is moved, or cut to half a court, for a second practice.
fn still_free(timetable: Timetable, all: Choices) -> Choices {
  all.filter(choice => timetable.in_the_way_of(choice).is_empty())
}
