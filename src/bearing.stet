// Works out what has a bearing on the practices, by a clash or by a chain of them.
import time { Date }
import ./booking { Booking, Purpose }
import ./choices { Choices }
import ./search { Wanted }
import ./timetable { Timetable }
import ./week { Week }

// Every way in which any of the wanted practices could be booked.
pub type Practices { week: read Week, by_date: Map<Date, Choices> }

pub fn Practices.of(week: Week, wanted: Wanted) -> Practices {
  var by_date = Map<Date, Choices>()
  for _, choices in wanted {
    for choice in choices {
      if choice.is_practice() {
        by_date.get_or_insert(choice.slot.span.date, []).push(choice)
      }
    }
  }

  Practices { week, by_date }
}

// The matches that could clash with a practice, or with one of these matches that could, and so on.
pub fn Practices.matches_with_bearing(self, matches: Wanted) -> List<Purpose> {
  reached(
    matches.keys(),
    game => matches[game].any(choice => @could_clash_with(choice)),
    (a, b) => matches[a].any(choice => clashes_with_any(@week, choice, matches[b])),
  )
}

fn Practices.could_clash_with(self, booking: Booking) -> Bool {
  @by_date.get(booking.slot.span.date) is some(choices)
    and clashes_with_any(@week, booking, choices)
}

// The basic sessions that a closure or a match could have made a difference to: those whose
// undisturbed place it's in the way of, those that compete with one of them, and so on.
pub fn upset_sessions(real: Timetable, undisturbed: Timetable) -> List<Purpose> {
  week = real.week
  games = real.bookings.filter(booking => not booking.is_practice())
  sessions = (real.bookings + undisturbed.bookings).filter(booking => booking.is_practice())
  upset = reached(
    sessions,
    session => not session.is_allowed(week) or clashes_with_any(week, session, games),
    (a, b) => a.purpose == b.purpose or a.clashes(week, b),
  )

  upset.map(session => session.purpose)
}

fn clashes_with_any(week: Week, booking: Booking, others: [Frozen<Booking>]) -> Bool {
  others.any(other => booking.clashes(week, other))
}

// The sources, and every item that a chain of links leads to from one of them.
fn reached<T: Copy>(items: [T], is_source: fn(T) -> Bool, are_linked: fn(T, T) -> Bool) -> List<T> {
  var found = List<T>(), rest = List<T>()
  for item in items {
    if is_source(item) { found.push(item) } else { rest.push(item) }
  }

  var done = 0
  while done < found.size {
    for item in replace(edit rest, []) {
      if are_linked(found[done], item) { found.push(item) } else { rest.push(item) }
    }

    done += 1
  }

  found
}
