// Lays out a plan as text for the noticeboard.
pub module

import unicode
import ./booking { Booking }
import ./clock
import ./court_time { CourtTime }
import ./netball { Plan }
import ./regulars { Move }
import ./tally { Statement }
import ./week { Week }

pub fn text(plan: Plan) -> Text {
  week = plan.timetable.week
  var out = "Week of {week.starts}\n"
  for date in week.dates() {
    bookings = plan.timetable.bookings
      .filter(booking => booking.slot.span.date == date)
      .sorted_by(
        booking => (booking.slot.span.from.minutes, booking.slot.court[..], Int(booking.portion))
      )
    out += section(
      "{clock.weekday(date).title} {date}",
      bookings.map(booking => booking_row(week, booking)),
    )
  }

  out += section("Matches that couldn't be placed", plan.unplaced_fixtures()
    .map(fixture => ["{fixture.home} v {fixture.away}"]))
  out += section("Teams with no practice", plan.teams_without_practice()
    .map(((name, reason)) => [name, "{reason.message}"]))
  out += section("Teams moved from their regular slot", plan.moves().map(move => move_row(move)))
  out + section("Tally, in minutes of a whole court (daylight/floodlit)", tally_rows(plan))
}

// A section with no rows is left out.
fn section(title: Str, rows: [List<Text>]) -> Text {
  if rows.is_empty() { return "" }
  lines = unicode.format_table(rows, []).lines().map(line => "  {line}\n")
  "\n{title}\n{lines.join("")}"
}

fn booking_row(week: Week, booking: Booking) -> List<Text> {
  slot = booking.slot
  court = if booking.portion == :whole {
    "{slot.court}"
  } else {
    "{slot.court}, {booking.portion.label}"
  }

  purpose = match booking.purpose {
    :fixture(_) => "match"
    :basic(_) => "practice"
    :make_up(_, _) => "make-up"
    :extra(_, _) => "extra"
  }

  var row: List<Text> = [
    "{slot.span.from}-{slot.span.until}",
    court,
    purpose,
    booking.teams.join(" v "),
  ]
  wet = court_time.rained_off(week, booking)
  if wet.minutes() > 0 {
    row.push(
      if wet == court_time.booked(week, booking) { "rained off" } else { "partly rained off" }
    )
  }

  row
}

fn move_row(move: Move) -> List<Text> {
  how_long = if move.is_permanent { "from now on" } else { "this week" }
  [move.team, "from {move.from}", "to {move.to}", how_long]
}

const tally_headings: List<Text> = [
  "Team", "Practised", "Was owed", "Repaid", "Rain", "Displaced", "Credited", "Now owed",
]

fn tally_rows(plan: Plan) -> List<List<Text>> {
  var rows: List<List<Text>> = [tally_headings]
  for statement in plan.statements {
    Statement { practised, brought_forward, repaid, rain, displaced, credited, owed, .. } =
      statement
    times = [practised, brought_forward, repaid, rain, displaced, credited, owed]
    rows.push(tally_row(statement.team, times))
  }

  // A team that isn't listed this week is still owed.
  zero = CourtTime {}
  for name, account in plan.tally.accounts {
    if account.owed != zero and not plan.statements.any(statement => statement.team == name) {
      rows.push(tally_row(name, [zero, account.owed, zero, zero, zero, zero, account.owed]))
    }
  }

  rows
}

fn tally_row(team: Str, times: [CourtTime]) -> List<Text> {
  var row: List<Text> = [team]
  for time in times {
    daylight = time.daylight.text().without_trailing_zeros()
    floodlit = time.floodlit.text().without_trailing_zeros()
    row.push(if time.minutes() == 0 { "-" } else { "{daylight}/{floodlit}" })
  }

  row
}
