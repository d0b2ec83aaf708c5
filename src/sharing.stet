// Shares out the hours that are left after matches and basic sessions.
//
// Make-ups and then extras go in rounds, in each of which a team can get one more practice.
import ./booking { Booking, Purpose }
import ./changes { has_same_essentials, keeps_everyone }
import ./choices { Choices }
import ./court_time { CourtTime, Tenths }
import ./search
import ./tally { Tally }
import ./timetable { Timetable }
import ./week { Slot, Week }

// Make-ups come on top of the practices that a team wants. Those that are owed most choose first.
pub fn book_make_ups(edit timetable: Timetable, tally: Tally) {
  claim keeps_everyone(old timetable, timetable)
  claim has_same_essentials(old timetable, timetable)

  week = timetable.week
  slots = slots_to_share(timetable)
  var round = 1
  loop {
    debts = teams_with_sessions(timetable)
      .map(number => (number, still_owed(timetable, tally, number)))
      .filter(((_, owed)) => earns_make_up(week, owed))
      .sorted_by(((_, owed)) => -owed.worth(week.values))
    var wanted = Map<Purpose, Choices>()
    for (number, owed) in debts {
      purpose = Purpose.make_up(number, round)
      free = still_free(timetable, choices.for_practice(week, slots, week.teams[number], purpose))
      wanted[purpose] = in_kind_first(week, owed, free)
    }

    count_before = timetable.bookings.size
    timetable = search.book_in_order(timetable, wanted)
    if timetable.bookings.size == count_before { return }
    round += 1
  }
}

// What the team will be owed if the make-ups that it has so far stay dry.
fn still_owed(timetable: Timetable, tally: Tally, number: Size) -> CourtTime {
  owed = tally.account(timetable.week.teams[number].name).owed
  given = time_booked(timetable, booking => booking.purpose is :make_up(team, _) and team == number)
  owed.minus(court_time.repayment(owed, given, timetable.week.values))
}

// A few minutes of drizzle don't buy a whole session. They stay in the tally, and add up.
fn earns_make_up(week: Week, owed: CourtTime) -> Bool {
  owed.minutes() * 2 >= Tenths(week.practice_minutes)
}

// Puts the slots in the light that's owed first, but still an empty court before a shared one.
fn in_kind_first(week: Week, owed: CourtTime, free: Choices) -> Choices {
  free.sorted_by(choice => {
    // A near half becomes the whole court unless another team joins it.
    is_shared = choice.portion == :far_half
    given = court_time.booked(week, Booking {
      ..choice,
      portion: if is_shared { :far_half } else { :whole },
    })

    (is_shared, -owed.in_common(given).minutes())
  })
}

// In each round, the teams that have had least per player choose first.
pub fn book_extras(edit timetable: Timetable, tally: Tally) {
  claim keeps_everyone(old timetable, timetable)
  claim has_same_essentials(old timetable, timetable)

  week = timetable.week
  slots = slots_to_share(timetable)
  for round in 1..7 {  // A team's extras are on days when it has no other practice.
    invariant has_same_essentials(old timetable, timetable)

    keen = teams_with_sessions(timetable).filter(number => week.teams[number].practices > round)
    var wanted = Map<Purpose, Choices>()
    for number in keen.sorted_by(number => share_per_player(timetable, tally, number)) {
      team = week.teams[number]
      busy_days = timetable.bookings
        .filter(booking => booking.is_practice() and booking.teams.has(team.name))
        .map(practice => practice.slot.span.date)
      other_days = slots.filter(slot => not busy_days.has(slot.span.date))
      purpose = Purpose.extra(number, round)
      wanted[purpose] = still_free(timetable, choices.for_practice(week, other_days, team, purpose))
    }

    timetable = search.book_in_order(timetable, wanted)
  }
}

fn share_per_player(timetable: Timetable, tally: Tally, number: Size) -> F64 {
  team = timetable.week.teams[number]
  this_week =
    time_booked(timetable, booking => booking.is_practice() and booking.teams.has(team.name))
  tally.account(team.name).share_per_player(team, this_week, timetable.week.values)
}

fn time_booked(timetable: Timetable, counts: fn(Booking) -> Bool) -> CourtTime {
  var total = CourtTime {}
  for booking in timetable.bookings {
    if counts(booking) {
      total = total.plus(court_time.booked(timetable.week, booking))
    }
  }

  total
}

// The search leaves no slot free that a team with no session could use, but moving teams into their
// regular slots can.
fn slots_to_share(timetable: Timetable) -> List<Slot> {
  slots = choices.practice_slots(timetable.week)
  if timetable.week.keep_slots {
    slots.filter(slot => not timetable.is_awaited(slot))
  } else {
    slots
  }
}

fn teams_with_sessions(timetable: Timetable) -> List<Size> {
  timetable.week.team_numbers().filter(number => timetable.has(:basic(number)))
}

// Nothing from before this round is moved, or cut to half a court, for a second practice.
fn still_free(timetable: Timetable, all: Choices) -> Choices {
  all.filter(choice => timetable.has_room_for(choice))
}
