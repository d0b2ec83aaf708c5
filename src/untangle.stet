// Looks for room for one more booking where coaches, half courts or long matches are tangled.
//
// Whatever has no place takes the choice that upsets the least, and pushes out what's in its way.
// A booking weighs more each time that it's moved, and a choice each time that it's taken, so that
// the same few don't go round in circles. This only proposes: it's for the timetable to check each
// booking.
import random
import ./booking { Booking, Portion, Purpose }
import ./choices { Wanted }
import ./timetable { Timetable }
import ./week { Slot, Week }

// Returns a choice for the newcomer and for all else in `wanted` that's booked, or none if it runs
// out of moves.
pub fn propose(
  timetable: Timetable,
  wanted: Wanted,
  newcomer: Purpose,
  moves_per_booking: Size,
) -> List<Frozen<Booking>>? {
  if wanted[newcomer].is_empty() { return none }
  held = timetable.bookings.filter(booking => wanted.has(booking.purpose))
  var board = Board.new(timetable.week, wanted, held.map(booking => booking.purpose) + [newcomer])
  for number, booking in held {
    board.put(number, wanted[booking.purpose].find(booking) else panic("only choices are booked"))
  }

  // The seed is fixed, since the same week always has to give the same plan.
  var rng = random.new(0), waiting: List<Int> = [held.size]
  for _ in 0..moves_per_booking * board.entries.size {
    number = waiting.swap_remove(rng.below(waiting.size))
    choice = board.least_upsetting(number)
    for other in board.in_the_way_of(number, choice) {
      board.lift(other)
      waiting.push(other)
    }

    board.put(number, choice)
    if waiting.is_empty() {
      return board.entries.filter_map(entry => entry.held?.booking)
    }
  }

  none
}

// A draft timetable. Its entries and grounds are numbered, so that a move only has to look at the
// few bookings that could be in its way.
type Board { week: Frozen<Week>, entries: List<Entry>, grounds: List<Ground> }

// A match or a practice.
data Entry {
  choices: List<Choice>,
  with_same_people: List<Int>,  // the other entries that have one of its teams or coaches
  held: Choice? = none,
  weight: Int = 0,
}

data Choice { booking: Frozen<Booking>, ground: Int, weight: Int = 1 }

// A slot, or one half of it.
data Ground {
  overlapping: List<Int>,  // the grounds that can't be used with it, itself among them
  holder: Int? = none,
}

// Each of the purposes has to have a choice.
fn Board.new(take week: Frozen<Week>, wanted: Wanted, purposes: [Purpose]) -> Board {
  var first_on = Map<(Slot, Portion), Frozen<Booking>>(), entries = List<Entry>()
  firsts = purposes.map(purpose => wanted[purpose][0])
  for first in firsts {
    choices = wanted[first.purpose].map(booking => {
      Choice {
        booking,
        ground: first_on.position_or_insert((booking.slot, booking.portion), booking),
      }
    })

    with_same_people =
      positions(firsts, other => other.purpose != first.purpose and first.has_people_of(other))
    entries.push(Entry { choices, with_same_people })
  }

  samples = first_on.values()
  grounds = samples.map(sample => {
    Ground { overlapping: positions(samples, other => sample.needs_same_ground(other)) }
  })

  Board { week, entries, grounds }
}

fn positions(bookings: [Frozen<Booking>], counts: fn(Booking) -> Bool) -> List<Int> {
  var found = List<Int>()
  for i, booking in bookings {
    if counts(booking) { found.push(i) }
  }

  found
}

fn Board.put(edit self, number: Int, position: Int) {
  edit entry = @entries[number]
  @grounds[entry.choices[position].ground].holder = number
  entry.held = entry.choices[position]
  entry.weight += 1
  entry.choices[position].weight += 1
}

fn Board.lift(edit self, number: Int) {
  held = @entries[number].held.take() else panic("only what has a place is in the way")
  @grounds[held.ground].holder = none
}

// Returns a position in the entry's choices. Ties go to the better rank.
fn Board.least_upsetting(self, number: Int) -> Int {
  entry = @entries[number]
  var best = 0, least = Int.max_value()
  for position, choice in entry.choices {
    var upset = 0
    @each_on_ground(choice, other => upset += choice.weight * @entries[other].weight)
    if upset >= least { continue }
    @each_with_people(entry, choice, other => upset += choice.weight * @entries[other].weight)
    if upset < least { (best, least) = (position, upset) }
  }

  best
}

fn Board.in_the_way_of(self, number: Int, position: Int) -> List<Int> {
  entry = @entries[number]
  var found = List<Int>()
  @each_on_ground(entry.choices[position], other => found.push(other))
  @each_with_people(entry, entry.choices[position], other => found.push_unique(other))
  found
}

fn Board.each_on_ground(self, choice: Choice, visit: fn(Int)) {
  for ground in @grounds[choice.ground].overlapping {
    if @grounds[ground].holder is some(other) { visit(other) }
  }
}

fn Board.each_with_people(self, entry: Entry, choice: Choice, visit: fn(Int)) {
  for other in entry.with_same_people {
    if @entries[other].held is some(held)
        and choice.booking.needs_same_people(@week, held.booking) {
      visit(other)
    }
  }
}
