// Works out who was displaced by a closure or a match, by planning the week again without them.
//
// NOTES.md gives three conditions, under "Who is displaced". The comments here use its numbers.
import ./bearing { Practices }
import ./booking { Booking, Purpose }
import ./chains
import ./choices { Choices, Wanted }
import ./court_time { CourtTime }
import ./dues { may_be_displaced_from }
import ./schedule
import ./search
import ./tally { Tally }
import ./timetable { Timetable }
import ./week { Week }

// The time that each displaced team lost, by its number.
pub fn time_lost(real: Timetable, tally: Tally) -> Map<Size, CourtTime> {
  claim every number, time in result { may_be_displaced_from(real, number, time) }

  missed = real.week.team_numbers()
    .filter(number => real.week.teams[number].practices > 0 and not real.has(:basic(number)))
  var lost = Map<Size, CourtTime>()
  if missed.is_empty() { return lost }

  // A replan is slow, so one serves all the teams whose matches differ in no way that matters.
  replanner = Replanner.new(real, tally)
  practices = Practices.of(replanner.open_week, replanner.wanted)
  by_matches_to_keep = missed.group_by(number => {
    practices.matches_with_bearing(replanner.placed_matches_of(number))
  })

  for matches_to_keep, numbers in by_matches_to_keep {
    prove every number in numbers { not real.has(:basic(number)) }
    undisturbed = replanner.replan(matches_to_keep, busy_coaches: [])
    upset = upset_sessions(real, undisturbed)

    // 1. It would have had a session.
    for session in undisturbed.bookings {
      :basic(number) = session.purpose else continue
      if not numbers.has(number) { continue }

      // 2. A closure or a match is in the way.
      if not upset.has(session.purpose) { continue }

      // 3. It isn't down to the team's own match.
      if replanner.is_down_to_own_match(number, matches_to_keep) { continue }

      lost[number] = court_time.booked(undisturbed.week, session)
    }
  }

  lost
}

// The real timetable, beside the same week with no closures and the choices that it would offer.
type Replanner { real: read Timetable, open_week: Week, wanted: Wanted }

fn Replanner.new(real: Timetable, tally: Tally) -> Replanner {
  open_week = Week { ..real.week, closures: [] }
  Replanner { real, open_week, wanted: schedule.essential_choices(open_week, tally) }
}

// The choices for each of the team's matches, apart from those that the real week couldn't place.
fn Replanner.placed_matches_of(self, number: Size) -> Wanted {
  name = @open_week.teams[number].name
  placed = @real.bookings.filter(booking => booking.is_match() and booking.teams.has(name))
  Map.of(placed, booking => (booking.purpose, @wanted[booking.purpose]))
}

// Plans the week with no closures, and with only the matches to keep, which are free to move. The
// others give up their courts, but while they play or travel, their teams can't practise or play
// again. Their coaches can, apart from the busy ones.
fn Replanner.replan(self, matches_to_keep: [Purpose], busy_coaches: [Text]) -> Timetable {
  claim identical(result.week, @open_week)

  other_matches = @real.bookings
    .filter(booking => booking.is_match() and not matches_to_keep.has(booking.purpose))
    .map(other => Booking {
      ..other,
      coaches: other.coaches.filter(coach => busy_coaches.has(coach)),
    })

  var wanted = Map<Purpose, Choices>()
  for purpose, all in @wanted {
    if purpose.is_match() and not matches_to_keep.has(purpose) { continue }
    wanted[purpose] = all.filter(
      choice => not other_matches.any(other => other.needs_same_people(@open_week, choice))
    )
  }

  search.book_in_order(Timetable.new(@open_week), wanted)
}

// The basic sessions that a closure or a match could have made a difference to: those whose
// undisturbed place it's in the way of, those that compete with one of them, and so on. The
// search's effort is limited, so a replan can also find any other session, just by chance.
fn upset_sessions(real: Timetable, undisturbed: Timetable) -> List<Purpose> {
  week = real.week
  matches = real.bookings.filter(booking => booking.is_match())
  sessions = (real.bookings + undisturbed.bookings).filter(booking => booking.is_practice())
  upset = chains.reached(
    sessions,
    session => not session.is_allowed(week) or session.clashes_with_any(week, matches),
    (a, b) => a.purpose == b.purpose or a.clashes(week, b),
  )

  upset.map(session => session.purpose)
}

// Whether one of these matches of its own keeps the team from practising, and more courts wouldn't
// have helped.
fn Replanner.is_down_to_own_match(self, number: Size, matches_to_keep: [Purpose]) -> Bool {
  // For each session that it could have, the real bookings that need the team or its coaches then.
  in_the_way_of_each = @wanted[:basic(number)].map(choice => {
    @real.bookings.filter(other => choice.needs_same_people(@open_week, other))
  })

  // If the team and its coaches are free for one of those sessions, it only lacked a court.
  if in_the_way_of_each.any(in_the_way => in_the_way.is_empty()) { return false }

  // If none of those bookings is its own match, it was only waiting for its coaches.
  in_the_way_of_any = in_the_way_of_each.flat_map(in_the_way => in_the_way)
  if not in_the_way_of_any.any(other => matches_to_keep.has(other.purpose)) { return false }

  // The first replan may have moved its match only by freeing other teams' coaches, which more
  // courts wouldn't do. Its own coaches stay free, since their other matches do displace it.
  own_coaches = @open_week.teams[number].coaches
  other_coaches = @open_week.coaches.filter(coach => not own_coaches.has(coach))
  not @replan(matches_to_keep, busy_coaches: other_coaches).has(:basic(number))
}
