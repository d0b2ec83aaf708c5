// Rearranges a week's matches and basic sessions, so that teams keep their regular slots.
import ./booking { Purpose }
import ./changes { has_same_essentials }
import ./choices { Choices, Wanted }
import ./clock { Weekday, weekday }
import ./search
import ./tally { Tally }
import ./timetable { Timetable }
import ./week { Fixture, RegularSlot, Slot, Week }

// `usual` is how the week would go if it didn't keep slots, and was booked from `all_wanted`.
pub fn keep_regular_slots(usual: Timetable, all_wanted: Wanted, tally: Tally) -> Timetable {
  claim has_same_essentials(usual, result)

  var wanted: Wanted = choices_of_those_booked(usual, all_wanted), kept = List<Purpose>()
  var fitted = with_lone_halves(usual, wanted)
  for (purpose, regular) in in_order_of_keeping(usual.week, wanted, tally) {
    // There's always a timetable with everyone in it, and every regular slot that's been kept.
    invariant has_same_essentials(usual, fitted)
    invariant every other, _ in wanted { usual.has(other) }

    // allow(slow-guard): it costs less than the search
    wanted[purpose] = all_wanted[purpose].filter(choice => choice.slot.as_regular() == regular)
    if fits_its_day(fitted, wanted, purpose, regular.day)
        and search.book_again(fitted, wanted, purpose) is some(rearranged) {
      fitted = rearranged
      kept.push(purpose)
    } else {
      wanted[purpose] = all_wanted[purpose]  // allow(slow-guard): as above
    }
  }

  if kept.is_empty() { return usual }

  // So far the other teams are wherever they were pushed, so they choose again from what's left.
  afresh = search.book_in_order(Timetable.new(usual.week), others_last(wanted, kept))
  if usual.bookings.all(booking => afresh.has(booking.purpose)) { return afresh }

  // The search's effort is limited, so it may not find room for everyone a second time.
  search.move_up(edit fitted, wanted)
  fitted.widen_lone_halves()
  fitted
}

// A match can't go to a later entry of its `when` than it has.
fn choices_of_those_booked(usual: Timetable, all_wanted: Wanted) -> Wanted {
  claim every purpose, _ in result { usual.has(purpose) }

  var wanted = Map<Purpose, Choices>()
  for purpose, choices in all_wanted {
    held = usual.bookings.first_where(booking => booking.purpose == purpose) else continue
    wanted[purpose] = if purpose is :fixture(number) {
      fixture = usual.week.fixtures[number]
      choices.filter(choice => entry(fixture, choice.slot) <= entry(fixture, held.slot))
    } else {
      choices
    }
  }

  wanted
}

// The first entry of its `when` that covers the slot. With no `when`, every slot is as good.
fn entry(fixture: Fixture, slot: Slot) -> Int {
  if fixture.when.is_empty() { return 0 }
  fixture.when.find_where(period => period.covers(slot)) else panic("the slot was asked for")
}

// Takes back the other half of the court from each team that would share it.
fn with_lone_halves(usual: Timetable, wanted: Wanted) -> Timetable {
  claim has_same_essentials(usual, result)

  var narrowed = Timetable.new(usual.week)
  for held in usual.bookings {
    choice = wanted[held.purpose].first_where(choice => {
      choice.slot == held.slot and (held.portion == :whole or choice.portion == held.portion)
    }) else panic("only choices are booked")

    if not narrowed.add(choice) { panic("it takes no more room than it did") }
  }

  narrowed
}

// The basic sessions of the teams that have regular slots. Those entered this week come first.
fn in_order_of_keeping(week: Week, wanted: Wanted, tally: Tally) -> List<(Purpose, RegularSlot)> {
  claim every session in result { wanted.has(session.0) }

  var entered = List<(Purpose, RegularSlot)>(), remembered = List<(Purpose, RegularSlot)>()
  for purpose, _ in wanted {
    :basic(number) = purpose else continue
    team = week.teams[number]
    if team.regular is some(regular) {
      entered.push((purpose, regular))
    } else if tally.regular_slot(team.name) is some(regular) {
      remembered.push((purpose, regular))
    }
  }

  entered + remembered
}

// A search that fails is slow. Most fail on the matches and sessions that have to be on the same
// day, which are few enough to try by themselves first.
fn fits_its_day(fitted: Timetable, wanted: Wanted, purpose: Purpose, day: Weekday) -> Bool {
  tied = fitted.with_only(
    held => wanted[held.purpose].all(choice => weekday(choice.slot.span.date) == day)
  )
  search.book_again(tied, wanted, purpose) is not none
}

// The matches, then the teams that keep their regular slots, and then the others in their turns.
fn others_last(wanted: Wanted, kept: [Purpose]) -> Wanted {
  claim every purpose, _ in result { wanted.has(purpose) }

  order =
    wanted.keys().sorted_by(purpose => (purpose is :basic(_), kept.find(purpose) else kept.size))
  Map.of(order, purpose => (purpose, wanted[purpose]))
}
