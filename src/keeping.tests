import ./court_time { CourtTime }
import ./drawn/full_weeks { full_week }
import ./models/uses { as_use, fits, practice_uses }
import ./netball { plan }
import ./plans { season, summaries, summary }
import ./samples {
  at, court, date_of, fixture, period, regular, request, team, tuesday_keeping_slots,
}
import ./schedule
import ./tally { Account }
import ./week { Court, Period, Team }

fn after_a_first_week(week: Week) -> Text { summaries([tuesday_keeping_slots(), week])[1] }

const as_at_first = "Owls 17:00, Swifts 18:00"

fn owls_to(time: Str, how_long: Str = "this week") -> Text {
  "Owls  from Tuesday 17:00 at Park  to Tuesday {time} at Park  {how_long}"
}

fn closed_at_five() -> Week {
  Week { ..tuesday_keeping_slots(), closures: [period(:tue, "17:00", "18:00")] }
}

test "teams that would swap after a shower keep their regular slots" {
  weeks = [
    Week { ..tuesday_keeping_slots(), rain: [period(:tue, "18:00", "18:10")] },
    tuesday_keeping_slots(),
  ]
  expect summaries(weeks) == [as_at_first, as_at_first]
  expect summaries(weeks.map(week => Week { ..week, keep_slots: false }))
    == [as_at_first, "Swifts 17:00, Owls 18:00"]
}

test "a closure moves only the team that it shuts out, and only for that week" {
  expect summaries([tuesday_keeping_slots(), closed_at_five(), tuesday_keeping_slots()])
    == [as_at_first, "Swifts 18:00, Owls 19:00; {owls_to("19:00")}", as_at_first]
}

test "a team that's moved three times stays moved, though its old regular slot is empty again" {
  moved = "Swifts 18:00, Owls 19:00"
  expect summaries(
    [tuesday_keeping_slots()] + List.filled(3, closed_at_five()) + [tuesday_keeping_slots()]
  )
    == [
      as_at_first,
      "{moved}; {owls_to("19:00")}",
      "{moved}; {owls_to("19:00")}",
      "{moved}; {owls_to("19:00", "from now on")}",
      moved,
    ]
}

test "a team that sits out one week can lose its regular slot for good to a newcomer" {
  alone = Week { ..tuesday_keeping_slots(), teams: [team("Owls")] }
  resting = Week { ..alone, teams: [Team { ..team("Owls"), practices: 0 }, team("Terns")] }
  both = Week { ..alone, teams: [team("Owls"), team("Terns")] }
  moved = "Terns 17:00, Owls 18:00"
  expect summaries(List.filled(3, alone) + [resting] + List.filled(3, both)) == [
    "Owls 17:00",
    "Owls 17:00",
    "Owls 17:00",
    "Terns 17:00",
    "{moved}; {owls_to("18:00")}",
    "{moved}; {owls_to("18:00")}",
    "{moved}; {owls_to("18:00", "from now on")}",
  ]
}

test "a regular slot never keeps a team from the session that it would have had" {
  var first = tuesday_keeping_slots(), second = tuesday_keeping_slots()
  second.teams.push(team("Kites", [request(:tue, "17:00", "18:00")]))
  expect summaries([first, second])[1]
    == "Kites 17:00, Swifts 18:00, Owls 19:00; {owls_to("19:00")}"

  first.courts[0].open[0].until = at("19:00")
  second.courts = first.courts
  short = season([first, second])[1]
  expect summary(short) == "Kites 17:00, Owls 18:00; {owls_to("18:00")}"
  expect short.teams_without_practice() == [("Swifts", :all_taken)]
  expect short.tally.account("Swifts").owed == CourtTime {}
}

test "a regular slot that's entered by hand comes before one that's remembered" {
  var week = tuesday_keeping_slots()
  week.teams[1].regular = regular(:tue, "17:00")
  expect after_a_first_week(week) == "Swifts 17:00, Owls 18:00; {owls_to("18:00")}"
}

fn unlit_with_a_hall(sunset: Str) -> Week {
  var week = tuesday_keeping_slots()
  week.courts[0].lit = false
  week.courts.push(Court { ..court("Court 2", [:thu], "17:00", "20:00"), venue: "Hall" })
  week.sunsets = Map.of(Weekday.all, day => (date_of(day), at(sunset)))
  week
}

test "a team whose regular slot runs past dusk is moved from now on" {
  plans = season(["20:00", "18:59", "20:00"].map(sunset => unlit_with_a_hall(sunset)))
  expect summary(plans[1])
    == "Owls 17:00, Swifts 17:00; "
      + "Swifts  from Tuesday 18:00 at Park  to Thursday 17:00 at Hall  from now on"
  expect plans[2].timetable.bookings == plans[1].timetable.bookings and plans[2].moves() == []
  expect summaries(["20:00", "19:00", "20:00"].map(sunset => unlit_with_a_hall(sunset)))
    == [as_at_first, as_at_first, as_at_first]
}

fn with_match(when: [Period]) -> Week {
  var week = Week { ..tuesday_keeping_slots(), fixtures: [fixture("Emus", "Yaks", when)] }
  week.teams += ["Emus", "Yaks"].map(name => Team { ..team(name), practices: 0 })
  week
}

test "a match moves for a regular slot, but not to a later entry of its `when`" {
  expect after_a_first_week(with_match([period(:tue, "00:00", "24:00")]))
    == "{as_at_first}, Emus v Yaks 19:00"
  expect after_a_first_week(with_match([
    period(:tue, "17:00", "18:00"),
    period(:tue, "19:00", "20:00"),
  ])) == "Emus v Yaks 17:00, Swifts 18:00, Owls 19:00; {owls_to("19:00")}"
}

test "a match with no `when` can move to a later day" {
  var week = with_match([])
  week.courts[0].open[0].until = at("19:00")
  week.courts.push(court("Hall 1", [:thu], "16:00", "17:00"))
  expect after_a_first_week(week) == "{as_at_first}, Emus v Yaks 16:00"
}

// Owls are the only team, and Park has a second court.
fn two_courts() -> Week {
  var week = Week { ..tuesday_keeping_slots(), teams: [team("Owls")] }
  week.courts.push(Court { ..week.courts[0], name: "Court 2" })
  week
}

test "any court at the venue counts as a team's regular slot" {
  closed = Week { ..two_courts(), closures: [Period { date: date_of(:tue), at: ["Court 1"] }] }
  second = season([two_courts(), closed])[1]
  expect summary(second) == "Owls 17:00" and second.timetable.bookings[0].slot.court == "Court 2"
}

test "teams share a court to keep a regular slot, but not while another is empty then and there" {
  teams = ["Owls", "Swifts"].map(name => Team { ..team(name), shares: true })
  week = Week { ..two_courts(), teams }
  closed = Week { ..week, closures: [Period { date: date_of(:tue), at: ["Court 1"] }] }
  expect summaries([week, closed, week]) == [
    "Owls 17:00, Swifts 17:00",
    "Owls 17:00 half, Swifts 17:00 half",
    "Owls 17:00, Swifts 17:00",
  ]
}

test "teams with no regular slot choose from what's left, in their turns" {
  week = Week { ..tuesday_keeping_slots(), teams: [team("Emus"), team("Kites"), team("Owls")] }
  expect after_a_first_week(week) == "Owls 17:00, Emus 18:00, Kites 19:00"
}

// A full week, in which each team's regular slot is entered from a timetable with room for
// everyone.
fn full_week_with_regulars(seed: u32) -> Week {
  var week = Week { ..full_week(seed), keep_slots: true }
  wanted = schedule.essential_choices(week, Tally {})
  for booking in search.book_in_order(Timetable.new(week), wanted, 1000).bookings {
    if booking.purpose is :basic(number) { week.teams[number].regular = booking.slot.as_regular() }
  }

  week
}

test "in a full week whose regular slots all fit together, nobody is moved" {
  expect plan(full_week_with_regulars(u32(each(0..100)))).moves() == []
}

// In these weeks the search misses a team, and the others' regular slots then leave its court
// empty.
test "no second practice takes a court that regular slots have freed for a team with none" {
  var week = full_week_with_regulars(each(3249, 3752, 8650)), tally = Tally {}
  for edit side in week.teams {
    side.practices *= 2
    tally.accounts[side.name] = Account { owed: CourtTime { daylight: 60 } }
  }

  planned = plan(week, each(tally, Tally {}))
  [(name, _)] = planned.teams_without_practice() else panic("one team is missed")
  number = Size(week.teams.find_where(side => side.name == name) else panic("it's in the week"))
  booked = planned.timetable.bookings.map(booking => as_use(week, booking))
  expect practice_uses(week, number).any(use => fits(week, use, booked))
}
