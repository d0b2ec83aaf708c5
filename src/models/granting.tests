// A model of who gets court time, which searches exhaustively.
import ../booking { Booking, Purpose }
import ../netball { Plan }
import ../week { RegularSlot, Week }
import ./ledger { Ledger, amount, dry_time, time_in }
import ./uses { Use, as_use, fits, match_uses, practice_uses, practices }

// Whether one use can be taken from each list, beside those that are already chosen.
fn can_all_fit(week: Week, wishes: [List<Use>], chosen: [Use] = []) -> Bool {
  first = wishes.first() else return true
  first.any(use => fits(week, use, chosen) and can_all_fit(week, wishes[1..], chosen + [use]))
}

// Going by priority, grants each wish that can fit beside the fixed uses and those granted so far.
pub fn grant_in_order(
  week: Week,
  wishes: [(Purpose, List<Use>)],
  fixed: [Use] = [],
) -> Set<Purpose> {
  var granted = Set<Purpose>(), booked = List<List<Use>>()
  for (purpose, possible) in wishes {
    if can_all_fit(week, (booked + [possible]).sorted_by(each_list => each_list.size), fixed) {
      granted.add(purpose)
      booked.push(possible)
    }
  }

  granted
}

// Going by priority, keeps each regular slot if all the wishes can still be granted.
pub fn keep_in_order(
  week: Week,
  wishes: Map<Purpose, List<Use>>,
  regulars: [(Purpose, RegularSlot)],
) -> Set<Purpose> {
  var kept = Set<Purpose>(), narrowed = copy wishes
  for (purpose, regular) in regulars {
    narrowed[purpose] = wishes[purpose].filter(use => use.start() == regular)
    if can_all_fit(week, narrowed.values().sorted_by(each_list => each_list.size)) {
      kept.add(purpose)
    } else {
      narrowed[purpose] = wishes[purpose]
    }
  }

  kept
}

// Every match, and then a basic session for each of these teams.
pub fn essential_wishes(week: Week, team_order: [Size]) -> List<(Purpose, List<Use>)> {
  List.filled_by(week.fixtures.size, n => (Purpose.fixture(n), match_uses(week, n)))
    + team_order.map(n => (Purpose.basic(n), practice_uses(week, n)))
}

// Bookings are made in this order, and none gives way to one of a later stage.
pub fn stage(purpose: Purpose) -> (Int, Int) {
  match purpose {
    :fixture(_) | :basic(_) => (0, 0)
    :make_up(_, round) => (1, round)
    :extra(_, round) => (2, round)
  }
}

// How much of the whole court's time would be in a light that's still owed, if this is a make-up.
pub fn in_kind(planned: Plan, purpose: Purpose, use: Use) -> Int {
  :make_up(number, round) = purpose else return 0
  week = planned.timetable.week
  earlier = planned.timetable.bookings.filter(booking => {
    booking.purpose is :make_up(team, its_round) and team == number and its_round < round
  })

  owed =
    amount(planned.statements[number].brought_forward).after(time_in(week, earlier), week.values)
  time = dry_time(week, use, false)
  min(owed.daylight, time.daylight) + min(owed.floodlit, time.floodlit)
}

// The uses that would leave every earlier booking as it is.
fn still_open(week: Week, earlier: [Use], number: Size) -> List<Use> {
  practice_uses(week, number).filter(use => not earlier.any(other => use.is_on_court_with(other)))
}

fn with_sessions(week: Week, earlier: [Use]) -> List<Size> {
  List
    .filled_by(week.teams.size, number => Size(number))
    .filter(number => practices(earlier, week.teams[number].name) > 0)
}

pub fn make_ups_due(
  week: Week,
  books: Ledger,
  earlier: [Frozen<Booking>],
  round: Size,
) -> Set<Purpose> {
  taken = earlier.map(booking => as_use(week, booking))
  debts = with_sessions(week, taken).map(number => {
    given = earlier.filter(booking => booking.purpose is :make_up(team, _) and team == number)
    (number, books.of(week.teams[number]).owed.after(time_in(week, given), week.values))
  })

  wishes = debts
    .filter(((_, owed)) => owed.daylight + owed.floodlit >= week.practice_minutes * 10 / 2)
    .sorted_by(((_, owed)) => -owed.worth(week.values))
    .map(((number, _)) => (Purpose.make_up(number, round), still_open(week, taken, number)))
  grant_in_order(week, wishes, taken)
}

pub fn extras_due(
  week: Week,
  books: Ledger,
  earlier: [Frozen<Booking>],
  round: Size,
) -> Set<Purpose> {
  taken = earlier.map(booking => as_use(week, booking))
  wishes = with_sessions(week, taken)
    .filter(number => week.teams[number].practices > round)
    .sorted_by(number => {
      team = week.teams[number]
      own = earlier.filter(booking => booking.teams == [team.name])
      books.of(team).share(week, team, time_in(week, own))
    })
    .map(number => {
      busy_days = taken.filter(use => use.teams == [week.teams[number]]).map(use => use.day)
      possible = still_open(week, taken, number).filter(use => not busy_days.has(use.day))
      (Purpose.extra(number, round), possible)
    })

  grant_in_order(week, wishes, taken)
}
