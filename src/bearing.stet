// Works out which matches have a bearing on the practices, by a clash or by a chain of them.
import time { Date }
import ./booking { Booking, Purpose }
import ./chains
import ./choices { Choices, Wanted }
import ./week { Week }

// Every way in which any of the wanted practices could be booked.
pub type Practices { week: read Week, by_date: Map<Date, Choices> }

pub fn Practices.of(week: Week, wanted: Wanted) -> Practices {
  var by_date = Map<Date, Choices>()
  for _, choices in wanted {
    for choice in choices {
      if choice.is_practice() {
        by_date.get_or_insert(choice.slot.span.date, []).push(choice)
      }
    }
  }

  Practices { week, by_date }
}

// The matches that could clash with a practice, or with one of these matches that could, and so on.
pub fn Practices.matches_with_bearing(self, matches: Wanted) -> List<Purpose> {
  chains.reached(
    matches.keys(),
    purpose => matches[purpose].any(choice => @could_clash_with(choice)),
    (a, b) => matches[a].any(choice => choice.clashes_with_any(@week, matches[b])),
  )
}

fn Practices.could_clash_with(self, booking: Booking) -> Bool {
  @by_date.get(booking.slot.span.date) is some(choices) and booking.clashes_with_any(@week, choices)
}

// What a search may move to make room. The more that it's given, the harder it tries, so matches
// with no bearing on a practice are left out of the search for anything else. They'd cost it time,
// and change what it finds.
pub type Movable { all: read Wanted, with_bearing: Wanted }

pub fn Movable.of(week: Week, wanted: Wanted) -> Movable {
  matches = wanted.filter((purpose, _) => purpose.is_match())
  matches_with_bearing = Practices.of(week, wanted).matches_with_bearing(matches)
  with_bearing =
    wanted.filter((purpose, _) => not matches.has(purpose) or matches_with_bearing.has(purpose))
  Movable { all: wanted, with_bearing }
}

// A match that has no bearing may itself move anything.
pub fn Movable.to_fit_in(self, newcomer: Purpose) -> read Wanted {
  if @with_bearing.has(newcomer) { @with_bearing } else { @all }
}
