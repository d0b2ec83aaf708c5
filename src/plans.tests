// Short ways for a test to plan week after week, and to read what was planned.
import json
import ./booking { Booking }
import ./court_time { CourtTime }
import ./netball { Plan, plan }
import ./report
import ./tally { Tally }
import ./week { Week }

fn saved_and_read_back(tally: Tally) -> Tally { json.decode_strict<Tally>(json.encode(tally)) }

// The plan's tally, for a test that plans the same dates again as if they were the next week's.
pub fn undated_tally(planned: Plan) -> Tally {
  saved_and_read_back(Tally { ..planned.tally, last_day: none })
}

// Plans the next week, from a tally that has been saved and read back. It may have the same dates.
pub fn after(earlier: Plan, week: Week) -> Plan {
  has_same_dates = week.starts == earlier.timetable.week.starts
  plan(
    week,
    if has_same_dates { undated_tally(earlier) } else { saved_and_read_back(earlier.tally) },
  )
}

pub fn season(weeks: [Week]) -> List<Plan> {
  var plans = List<Plan>()
  for week in weeks {
    plans.push(if plans.last() is some(earlier) { after(earlier, week) } else { plan(week) })
  }

  plans
}

pub fn owed_to(planned: Plan, name: Str) -> CourtTime { planned.tally.account(name).owed }

pub fn practice_count(planned: Plan, name: Str) -> Int {
  planned.timetable.bookings.count(booking => booking.is_practice() and booking.teams.has(name))
}

// Such as "Owls v Swifts 17:00", or "Owls 17:00 half".
pub fn in_brief(booking: Booking) -> Text {
  half = if booking.portion == :whole { "" } else { " half" }
  "{booking.teams.join(" v ")} {booking.slot.span.from}{half}"
}

// Every booking, earliest first, and then the lines that the report has for the moved teams.
pub fn summary(planned: Plan) -> Text {
  bookings = planned.timetable.bookings.sorted_by(booking => {
    (booking.slot.span.date, booking.slot.span.from.minutes, booking.teams[0][..])
  })

  moves = report.text(planned).lines().filter(line => line.contains("  from "))
  bookings.map(booking => in_brief(booking)).join(", ")
    + moves.map(line => "; {line.trim()}").join("")
}

pub fn summaries(weeks: [Week]) -> List<Text> { season(weeks).map(planned => summary(planned)) }
