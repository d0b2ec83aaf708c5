// Decides who gets court time, and in what order they choose.
import ./booking { Booking, Purpose }
import ./choices { Choices }
import ./court_time { CourtTime }
import ./search
import ./tally { Tally }
import ./timetable { Timetable }
import ./week { Week }

// Places the matches, and then a basic session for each team.
pub fn book_essentials(week: Week, tally: Tally) -> Timetable {
  book_essentials_where(week, tally, _ => true)
}

fn book_essentials_where(week: Week, tally: Tally, can_attend: fn(Booking) -> Bool) -> Timetable {
  claim identical(result.week, week)

  var wanted = Map<Purpose, Choices>()
  for number in 0..week.fixtures.size {
    wanted[:fixture(number)] = choices.for_fixture(week, number)
  }

  slots = choices.practice_slots(week)
  for number in by_need(week, tally) {
    practices = choices.for_practice(week, slots, week.teams[number], :basic(number))
    wanted[:basic(number)] = practices.filter(practice => can_attend(practice))
  }

  search.book_in_order(Timetable.new(week), wanted)
}

// The team that has gone longest without a session is first, and the one that has had a session
// for longest is last. So when there aren't enough, teams take it in turns to miss out.
fn by_need(week: Week, tally: Tally) -> List<Size> {
  week.team_numbers().sorted_by(number => {
    team = week.teams[number]
    account = tally.account(team.name)
    (account.streak, account.share_per_player(team, CourtTime {}, week.values))
  })
}

// Plans the week again without its matches and closures. A team that has no session, but gets one
// then, was displaced from it. Returns the time that each such team lost, by its number.
pub fn displaced(timetable: Timetable, tally: Tally) -> Map<Size, CourtTime> {
  claim every number, time in result { may_be_displaced_from(timetable, number, time) }

  // Nobody is displaced by a match that they're playing in, or by the journey to or from it.
  matches = timetable.bookings.filter(booking => not booking.is_practice())
  clear_week = Week { ..timetable.week, fixtures: [], closures: [] }
  undisturbed = book_essentials_where(clear_week, tally, practice => {
    not matches.any(game => {
      game.teams.has(practice.teams[0]) and game.needs_same_people(clear_week, practice)
    })
  })

  var lost = Map<Size, CourtTime>()
  for practice in undisturbed.bookings {
    if practice.purpose is :basic(number) and not timetable.has(practice.purpose) {
      lost[number] = court_time.booked(clear_week, practice)
    }
  }

  lost
}

// Only a team that wanted a practice and has none loses anything: one session, or half of one if
// it would have shared the court.
pub spec fn may_be_displaced_from(timetable: Timetable, number: Int, time: CourtTime) -> Bool {
  lost = time.daylight.units + time.floodlit.units
  session = 10 * timetable.week.practice_minutes
  lost == 0
    or (timetable.week.teams.get(number) is some(team)
      and team.practices > 0
      and (every booking in timetable.bookings {
        not (booking.purpose is :basic(held) and held == number)
      })
      and (lost == session or (team.shares and 2 * lost == session)))
}
