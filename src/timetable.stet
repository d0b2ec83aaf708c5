// A week's bookings. Only this module can change them, so no search can break the rules below.
pub module

import ./booking { Booking, Purpose }
import ./promises
import ./week { Slot, Week }

// The parts are shared, because the search copies a timetable for each move that it tries.
pub type Timetable { pub readonly week: Frozen<Week>, pub readonly bookings: List<Frozen<Booking>> }
  claim every booking in @bookings {
    promises.ends_by_curfew(@week, booking)
      and promises.has_usable_court(@week, booking.slot)
      and promises.halves_only_the_willing(@week, booking)
      and promises.lists_its_coaches(@week, booking)
      and promises.was_asked_for(@week, booking)
  }
  claim every i, a in @bookings {
    every j, b in @bookings {
      if i != j {
        a.purpose != b.purpose
          and promises.have_own_ground(a, b)
          and promises.everyone_can_attend(@week, a, b)
      }
    }
  }
  claim every booking in @bookings {
    promises.is_essential(booking.purpose)
      or promises.no_team_with_none_could_use(@week, @bookings, booking.slot)
  }

internal fn Timetable.new(week: Week) -> Timetable {
  Timetable { week: Frozen.of(week), bookings: [] }
}

pub fn Timetable.has(self, purpose: Purpose) -> Bool {
  @bookings.any(booking => booking.purpose == purpose)
}

// Returns false, and changes nothing, if the booking would break a rule.
internal fn Timetable.add(edit self, booking: Frozen<Booking>) -> Bool {
  claim @bookings == if result { old @bookings + [booking] } else { old @bookings }

  if @bookings.any(other => booking.clashes(@week, other)) { return false }
  if @has(booking.purpose) or not booking.is_allowed(@week) { return false }
  if booking.is_second() and @is_awaited(booking.slot) { return false }

  @bookings.push(booking)
  true
}

// Whether a team that has no basic session could have one in this slot.
internal fn Timetable.is_awaited(self, slot: Slot) -> Bool {
  claim result or promises.no_team_with_none_could_use(@week, @bookings, slot)

  for number, team in @week.teams {
    if not team.asks_for(slot) or slot.span.until.minutes > @week.curfew(team).minutes { continue }
    if @has(:basic(number)) { continue }
    session = Booking { slot, purpose: :basic(number), teams: [team.name], coaches: team.coaches }
    if @bookings.all(other => other.is_second() or not session.needs_same_people(@week, other)) {
      return true
    }
  }

  false
}

internal fn Timetable.has_room_for(self, booking: Booking) -> Bool {
  not @bookings.any(other => booking.clashes(@week, other))
}

// Each choice, with what's in its way. The search spends most of its time here, so the bookings on
// other days are passed over just once.
internal fn Timetable.in_the_way_of_each(
  self,
  choices: [Frozen<Booking>],
) -> List<(Frozen<Booking>, List<Purpose>)> {
  claim every option in result {
    choices.has(option.0) and every purpose: Purpose {
      option.1.has(purpose)
        == @bookings.any(other => other.purpose == purpose and option.0.clashes(@week, other))
    }
  }

  dates = Set.of(choices.map(choice => choice.slot.span.date))
  nearby = @bookings.filter(other => dates.has(other.slot.span.date))
  choices.map(choice => {
    in_the_way = nearby.filter_map(other => {
      if choice.clashes(@week, other) { other.purpose } else { none }
    })

    (choice, in_the_way)
  })
}

// Removes the bookings that are in this one's way.
internal fn Timetable.make_room_for(edit self, booking: Booking) {
  // Second practices were allowed on the strength of the other bookings, which then have to stay.
  require @bookings.all(other => other.is_essential())
    or @bookings.all(other => other.is_second() or not booking.clashes(@week, other))

  @bookings.retain(other => not booking.clashes(@week, other))
}

internal fn Timetable.cancel(edit self, purpose: Purpose) {
  // As above, an essential booking has to stay once there are second practices.
  require not purpose.is_essential() or @bookings.all(other => other.is_essential())

  @bookings.retain(other => other.purpose != purpose)
}

internal fn Timetable.with_only(self, stays: fn(Booking) -> Bool) -> Timetable {
  require @bookings.all(other => other.is_essential())

  Timetable { week: @week, bookings: @bookings.filter(booking => stays(booking)) }
}

// Gives the whole court to each team that has half of one and no neighbour.
internal fn Timetable.widen_lone_halves(edit self) {
  claim every purpose: Purpose { @has(purpose) == (old self).has(purpose) }

  for i in 0..@bookings.size {
    if @bookings[i].portion != :whole { @widen_if_alone(i) }
  }
}

fn Timetable.widen_if_alone(edit self, position: Size) {
  require position < @bookings.size

  booking = @bookings[position]
  for i, other in @bookings {
    if i != position and booking.is_on_court_with(other) { return }
  }

  @bookings[position].edit_value(lone => lone.portion = :whole)
}
