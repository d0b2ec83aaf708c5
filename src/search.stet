// Fits bookings into a timetable: first a week's matches and basic sessions, and later each round
// of make-ups or extras. When all of one's choices are taken, it moves other bookings that it was
// given to other choices of theirs, but it never drops one. `fit_in` sets out how.
import ./bearing { Movable }
import ./booking { Booking, Purpose }
import ./changes { adds_just, adds_only, keeps_everyone }
import ./choices { Wanted }
import ./packing
import ./timetable { Timetable }
import ./untangle

// An exhaustive search could take years, so untangling gives up after this much effort.
const usual_moves_per_booking = 50

// Books as many as it can. If there isn't room for all, those earlier in `wanted` get it.
pub fn book_in_order(
  timetable: Timetable,
  wanted: Wanted,
  moves_per_booking: Size = usual_moves_per_booking,
) -> Timetable {
  claim keeps_everyone(timetable, result)
  claim adds_only(wanted, timetable, result)

  movable = Movable.of(timetable.week, wanted)
  var booked = timetable
  loop {
    count_before = booked.bookings.size
    for purpose, _ in wanted {
      if booked.has(purpose) { continue }
      if fit_in(booked, movable.to_fit_in(purpose), purpose, moves_per_booking) is some(fuller) {
        booked = fuller
      }
    }

    // A move may have freed a court or a coach, for someone who was turned down or moved before it.
    if booked.bookings.size == count_before { break }
    move_up(edit booked, wanted)
  }

  booked.widen_lone_halves()
  booked
}

// Moves a booking to one of its choices in `wanted`, unless it's in one already.
pub fn book_again(timetable: Timetable, wanted: Wanted, purpose: Purpose) -> Timetable? {
  claim if result is some(done) { adds_just(purpose, timetable, done) }

  if timetable.bookings.any(held => held.purpose == purpose and wanted[purpose].has(held)) {
    return timetable
  }

  var without = copy timetable
  without.cancel(purpose)  // allow(slow-guard): it costs no more than the copy above
  fit_in(without, wanted, purpose, usual_moves_per_booking)
}

// Moves each booking to the best empty court that it can have, until none can do better.
pub fn move_up(edit timetable: Timetable, wanted: Wanted) {
  claim keeps_everyone(old timetable, timetable) and keeps_everyone(timetable, old timetable)

  loop {
    var has_moved = false
    for purpose, choices in wanted {
      held = timetable.bookings.first_where(booking => booking.purpose == purpose) else continue
      best = choices.first_where(choice => could_have_alone(timetable, choice)) else continue
      if best.slot == held.slot { continue }
      timetable.cancel(purpose)  // allow(slow-guard): it costs no more than finding the booking
      if not timetable.add(best) { panic("a choice is allowed, and nothing else is in its way") }
      has_moved = true
    }

    if not has_moved { return }
  }
}

fn could_have_alone(timetable: Timetable, choice: Booking) -> Bool {
  timetable.bookings.all(other => {
    not (choice.is_on_court_with(other) or choice.needs_same_people(timetable.week, other))
      or other.purpose == choice.purpose
  })
}

// Finds a place for one more booking, moving only what's in `wanted`. There are four stages, and
// the first that gives an answer ends it.
fn fit_in(
  timetable: Timetable,
  wanted: Wanted,
  newcomer: Purpose,
  moves_per_booking: Size,
) -> Timetable? {
  claim if result is some(done) { adds_just(newcomer, timetable, done) }

  // 1. Turn a match away if its courts are plainly full, since a search that fails is slow.
  if packing.is_shut_out(timetable, wanted, newcomer) { return none }

  // 2. Take a free choice, or move a chain of bookings along, each of them once.
  if by_chain_of_moves(timetable, wanted, newcomer) is some(done) { return done }

  // 3. Move bookings again and again, for tangled coaches, half courts or long matches.
  if by_untangling(timetable, wanted, newcomer, moves_per_booking) is some(done) { return done }

  // 4. For a match, close the gaps between those that are like it.
  packing.lay_end_to_end(timetable, wanted, newcomer)
}

// Short chains are tried first, since each move may cost a team a better choice.
fn by_chain_of_moves(timetable: Timetable, wanted: Wanted, newcomer: Purpose) -> Timetable? {
  claim if result is some(done) { adds_just(newcomer, timetable, done) }

  for max_moves in [1, 2, wanted.size] {
    var attempt = Attempt { wanted }
    if attempt.place(timetable, [newcomer], max_moves) is some(done) { return done }
  }

  none
}

// Untangling wanders, so only those that are really in the way go where it proposes.
fn by_untangling(
  timetable: Timetable,
  wanted: Wanted,
  newcomer: Purpose,
  moves_per_booking: Size,
) -> Timetable? {
  claim if result is some(done) { adds_just(newcomer, timetable, done) }

  proposal = try untangle.propose(timetable, wanted, newcomer, moves_per_booking)
  proposed: Wanted = proposal.group_by(choice => choice.purpose)
  var attempt = Attempt { wanted: proposed }
  attempt.place(timetable, [newcomer], wanted.size) else panic("a proposal has no clashes")
}

// An attempt tries to move each booking once, which is enough when teams compete only for whole
// courts.
type Attempt { wanted: read Wanted, tried: Set<Purpose> = Set() }

// Finds a place for all that's pending, and for whatever that pushes out.
fn Attempt.place(
  edit self,
  timetable: Timetable,
  pending: [Purpose],
  max_moves: Int,
) -> Timetable? {
  claim if result is some(done) { identical(done.week, timetable.week) }
  claim if result is some(done) {
    every purpose: Purpose {
      done.has(purpose) == (timetable.has(purpose) or pending.has(purpose))
    }
  }

  next = pending.first() else return timetable
  @tried.add(next)

  choices = @wanted.get(next) else panic("only what's wanted is booked")
  var options = timetable.in_the_way_of_each(choices)
  options.sort_by_int(((_, in_the_way)) => in_the_way.size)
  for (choice, in_the_way) in options {
    if in_the_way.size > max_moves { break }
    still_pending = pending[1..] + in_the_way
    if still_pending.any(purpose => @tried.has(purpose)) { continue }

    var trial = copy timetable
    trial.make_room_for(choice)  // allow(slow-guard): it costs no more than the copy above
    if not trial.add(choice) { panic("a choice is allowed, and nothing is left in its way") }
    if @place(trial, still_pending, max_moves - in_the_way.size) is some(done) { return done }
  }

  none
}
