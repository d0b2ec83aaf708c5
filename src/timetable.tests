import ./booking { Portion }
import ./clock { Weekday }
import ./samples { at, court, fixture, period, request, slot, team, week_of }
import ./week { Court, Slot, Team }

// Jo coaches the Ants and the Bees, who'll share a court. The Cubs are juniors.
fn sample() -> Week {
  courts = [
    court("Park 1", [:mon, :tue], "16:00", "21:00"),
    court("Park 2", [:mon], "16:00", "21:00"),
    Court { ..court("Hill 1", [:mon], "16:00", "21:00"), lit: false },
  ]
  teams = [
    Team { ..team("Ants"), coaches: ["Jo"], shares: true },
    Team { ..team("Bees"), coaches: ["Jo"], shares: true },
    Team { ..team("Cubs", [request(:mon, "17:00", "21:00")]), kind: :school },
  ]
  week_of(courts, teams)
}

const ants = 0
const bees = 1
const cubs = 2

// Tries to add an hour's basic session.
fn Timetable.book(
  edit self,
  number: Size,
  court_name: Str,
  from: Str,
  portion: Portion = :whole,
  day: Weekday = :mon,
) -> Bool {
  var hour = slot(court_name, day, from, from)
  hour.span.until.minutes += 60
  Team { name, coaches, .. } = @week.teams[number]
  @add(Frozen.of(Booking { slot: hour, portion, purpose: :basic(number), teams: [name], coaches }))
}

fn can_book(week: Week, number: Size, court_name: Str, from: Str) -> Bool {
  var timetable = Timetable.new(week)
  timetable.book(number, court_name, from)
}

test "a junior may finish at the curfew, but no later" {
  expect can_book(sample(), cubs, "Park 1", "18:00")
  expect not can_book(sample(), cubs, "Park 1", "18:01")
  expect can_book(sample(), ants, "Park 1", "20:00")
}

test "an unlit court closes at dusk" {
  expect can_book(sample(), ants, "Hill 1", "17:00")
  expect not can_book(sample(), ants, "Hill 1", "17:01")
  expect can_book(Week { ..sample(), twilight_minutes: 1 }, ants, "Hill 1", "17:01")
}

test "a court is booked only while it's open, and at a time that was asked for" {
  expect not can_book(sample(), ants, "Park 1", each("15:59", "20:01"))
  expect not can_book(sample(), cubs, "Park 1", "16:00")
  closed = Week { ..sample(), closures: [period(:mon, "16:59", "17:00")] }
  expect not can_book(closed, ants, "Park 1", "16:00") and can_book(closed, ants, "Park 1", "17:00")
}

test "a coach can take two courts at one venue, but needs time to reach another" {
  var timetable = Timetable.new(Week { ..sample(), travel_minutes: 15 })
  expect timetable.book(ants, "Hill 1", "16:00")
  expect not timetable.book(bees, "Park 1", each("16:00", "17:14"))
  expect timetable.book(bees, "Park 1", "17:15")

  timetable = Timetable.new(sample())
  expect timetable.book(ants, "Park 1", "16:00") and timetable.book(bees, "Park 2", "16:00")
}

test "only willing teams share a court, and a lone one gets all of it" {
  var timetable = Timetable.new(sample())
  expect timetable.book(ants, "Park 1", "17:00", :near_half)
  expect not timetable.book(cubs, "Park 1", "17:00", :far_half)
  expect not timetable.book(bees, "Park 1", "17:00", each(Portion.whole, Portion.near_half))

  var shared = copy timetable
  expect shared.book(bees, "Park 1", "17:00", :far_half)
  shared.widen_lone_halves()
  expect shared.bookings.map(booking => booking.portion) == [:near_half, :far_half]
  timetable.widen_lone_halves()
  expect timetable.bookings[0].portion == :whole
}

test "a large squad doesn't fit on half a court" {
  var timetable = Timetable.new(Week { ..sample(), half_court_players: 9 })
  expect not timetable.book(ants, "Park 1", "17:00", :near_half)
}

test "a team has one basic session" {
  var timetable = Timetable.new(sample())
  expect timetable.book(ants, "Park 1", "17:00")
  expect not timetable.book(ants, "Park 1", "17:00", day: :tue)
}

test "a team can practise after its match, but not during it" {
  var timetable = Timetable.new(Week { ..sample(), fixtures: [fixture("Ants", "Bees")] })
  played = Booking {
    slot: slot("Park 1", :mon, "17:00", "18:00"),
    purpose: :fixture(0),
    teams: ["Ants", "Bees"],
    coaches: ["Jo"],
  }

  expect timetable.add(Frozen.of(played))
  expect not timetable.book(bees, "Park 2", "17:30")
  expect timetable.book(bees, "Park 2", "18:00")

  timetable.make_room_for(Booking { ..played, slot: slot("Park 1", :mon, "16:30", "17:30") })
  expect not timetable.has(:fixture(0)) and timetable.has(:basic(bees))
}

fn Timetable.book_extra(edit self, name: Str, number: Size, hour: Slot) -> Bool {
  @add(Frozen.of(Booking {
    slot: hour,
    purpose: :extra(number, 1),
    teams: [name],
    coaches: ["Jo"],
  }))
}

test "a second practice is refused a slot that a team with none could use" {
  var timetable = Timetable.new(sample())
  expect timetable.book(ants, "Park 1", "16:00", day: :tue)
  expect timetable.book(bees, "Park 1", "17:00", day: :tue)
  expect not timetable.book_extra("Ants", ants, slot("Park 1", :mon, "18:00", "19:00"))

  // This one is past the Cubs' curfew.
  expect timetable.book_extra("Bees", bees, slot("Park 1", :mon, "19:00", "20:00"))
  expect timetable.book(cubs, "Park 2", "17:00")
  expect timetable.book_extra("Ants", ants, slot("Park 1", :mon, "18:00", "19:00"))
}
