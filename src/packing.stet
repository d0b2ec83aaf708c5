// Looks for room for one more match by laying those that are like it end to end.
//
// Matches start when practices would if they can, which leaves gaps between them. To close the
// gaps, most of a day's matches have to move at once, which moving one at a time seldom finds.
import ./booking { Purpose }
import ./changes { adds_just }
import ./choices { Choices, Wanted }
import ./timetable { Timetable }

// Whether the match's courts already hold all that they can, of matches that can go nowhere else.
pub fn is_shut_out(timetable: Timetable, wanted: Wanted, newcomer: Purpose) -> Bool {
  if not newcomer.is_match() { return false }
  slots = Set.of(wanted[newcomer].map(choice => choice.slot))
  room = end_to_end(wanted[newcomer]).size
  rivals = timetable.bookings.filter(held => held.is_match() and slots.has(held.slot))
  rivals.size >= room
    and rivals.count(held => wanted[held.purpose].all(choice => slots.has(choice.slot))) >= room
}

// Only the matches that have a slot among their choices that the newcomer has too are moved.
pub fn lay_end_to_end(timetable: Timetable, wanted: Wanted, newcomer: Purpose) -> Timetable? {
  claim if result is some(done) { adds_just(newcomer, timetable, done) }

  if not newcomer.is_match() { return none }
  slots = Set.of(wanted[newcomer].map(choice => choice.slot))
  alike = wanted.filter((purpose, choices) => {
    purpose == newcomer
      or (purpose.is_match()
        and timetable.has(purpose)
        and choices.any(choice => slots.has(choice.slot)))
  })

  rest = timetable.with_only(held => not alike.has(held.purpose))
  if pack(rest, alike, none) is some(done) { return done }

  // Shared coaches can spoil that, but they can't at one venue.
  for venue in Set.of(wanted[newcomer].map(choice => choice.slot.venue)) {
    if pack(rest, alike, venue) is some(done) { return done }
  }

  none
}

// Adds all of the matches, at the venue if one is given.
fn pack(timetable: Timetable, matches: Wanted, venue: Text?) -> Timetable? {
  claim if result is some(done) {
    identical(done.week, timetable.week) and every purpose: Purpose {
      done.has(purpose) == (timetable.has(purpose) or matches.has(purpose))
    }
  }

  places: Wanted = Map.of(matches.keys(), purpose => {
    free = matches[purpose].filter(choice => {
      (venue is none or venue == choice.slot.venue) and timetable.has_room_for(choice)
    })

    (purpose, end_to_end(free))
  })

  // A curfew leaves a match fewer places, so it goes before the others can take them.
  order = matches.keys().sorted_by(purpose => places[purpose].size)
  var packed = copy timetable
  for i, next in order {
    invariant every purpose: Purpose {
      packed.has(purpose) == (timetable.has(purpose) or order[..i].has(purpose))
    }

    choice = try places[next].first_where(choice => packed.has_room_for(choice))
    if not packed.add(choice) { panic("a choice is allowed, and nothing is in its way") }
  }

  packed
}

// As many of one match's choices as the courts hold at once, still best first.
fn end_to_end(choices: Choices) -> Choices {
  var laid = Choices()
  for choice in choices.sorted_by(choice => choice.slot.span.from.minutes) {
    if not laid.any(other => choice.is_on_court_with(other)) { laid.push(choice) }
  }

  choices.filter(choice => laid.has(choice))
}
