// Days that are full of matches.
import random
import ./drawn/leagues { League, weekend_league }
import ./netball { Plan, plan }
import ./samples { at, court, date_of, fixture, period, span, team, week_of }
import ./week { Fixture, Period, Request, Team, Week }

// The courts are open from 09:00. T0 plays T1, T2 plays T3, and so on.
fn saturday(courts: Size, until: Str, matches: Size, minutes: Int) -> Week {
  Week {
    ..week_of(
      List.filled_by(courts, n => court("Park {n + 1}", [:sat], "09:00", until)),
      List.filled_by(2 * matches, n => Team { ..team("T{n}"), practices: 0 }),
    ),
    fixtures: List.filled_by(matches, n => {
      Fixture { ..fixture("T{2 * n}", "T{2 * n + 1}"), minutes }
    }),
  }
}

fn Plan.starts_on(self, court_name: Str) -> List<Text> {
  @timetable.bookings
    .filter(booking => booking.slot.court == court_name)
    .map(booking => "{booking.slot.span.from}")
    .sorted()
}

test "eight courts hold 64 short matches in six hours, and only those listed after them miss out" {
  week = saturday(8, "15:00", each(64, 66), 45)
  planned = plan(week)
  expect planned.unplaced_fixtures() == week.fixtures[64..]
  for listed in week.courts {
    expect planned.starts_on(listed.name)
      == ["09:00", "09:45", "10:30", "11:15", "12:00", "12:45", "13:30", "14:15"]
  }
}

test "long days on up to twelve courts are filled with short matches" {
  (courts, until, matches, minutes) =
    each((5, "18:00", 60, 45), (12, "17:00", 129, 40), (12, "17:00", 144, 40))
  expect plan(saturday(courts, until, matches, minutes)).unplaced_fixtures() == []
}

test "with room to spare, short matches start when a practice would" {
  expect plan(saturday(1, "15:00", 2, 45)).starts_on("Park 1") == ["09:00", "10:00"]
  expect plan(saturday(8, "15:00", 48, 45)).starts_on("Park {each(1..=8)}")
    == ["09:00", "10:00", "11:00", "12:00", "13:00", "14:00"]
}

test "matches don't run end to end from the end of a closure, unless their `when` starts then" {
  var week = Week { ..saturday(1, "14:00", 4, 45), closures: [period(:sat, "00:00", "11:00")] }
  expect plan(week).starts_on("Park 1") == ["11:00", "12:00", "13:00"]
  expect plan(week).unplaced_fixtures() == week.fixtures[3..]

  for edit entered in week.fixtures { entered.when = [period(:sat, "11:00", "24:00")] }
  expect plan(week).starts_on("Park 1") == ["11:00", "11:45", "12:30", "13:15"]
}

test "matches of 75 and 45 minutes both get into two hours only if a time is entered" {
  var week = saturday(1, "11:00", 2, 75)
  week.fixtures[1].minutes = 45
  expect plan(week).starts_on("Park 1") == ["09:00"]
  expect plan(week).unplaced_fixtures() == week.fixtures[1..]

  week.fixtures[1].when = [period(:sat, "10:15", "24:00")]
  expect plan(week).timetable.bookings.map(booking => (booking.teams[0], booking.slot.span))
    == [("T0", span(:sat, "09:00", "10:15")), ("T2", span(:sat, "10:15", "11:00"))]
}

test "matches that are alike are placed, in the order of the list, until one venue is full" {
  var rng = random.new(u32(each(0..150)))
  League { week, room } = weekend_league(edit rng)
  unplaced = plan(week).unplaced_fixtures()
  expect not week.fixtures.first_items(room).any(entered => unplaced.has(entered))
}

test "matches that are alike fill a venue, whatever kinds of match are on other days" {
  var rng = random.new(u32(each(0..50)))
  League { week: weekend, room } = weekend_league(edit rng)
  var week = weekend

  // These have two lengths, and have teams twice.
  week.courts.push(court("Hall 1", [:tue], "17:00", "19:45"))
  week.fixtures.insert(0, fixture("Home 0", "Home 1", [period(:tue, "17:00", "18:00")]))
  for n, when in [period(:tue, "18:00", "19:45"), period(:tue, "18:45", "19:45")] {
    week.fixtures.insert(0, Fixture { ..fixture("Away 0", "Home {n}", [when]), minutes: 45 })
  }

  unplaced = plan(week).unplaced_fixtures()
  expect not week.fixtures.first_items(3 + room).any(entered => unplaced.has(entered))
}

test "short matches fill a venue when a curfew leaves the juniors just enough of the day" {
  var rng = random.new(u32(each(0..10))), week = saturday(8, "15:00", 64, 45)
  week.junior_curfew = at("12:00")
  for edit side in week.teams[..64] { side.kind = :junior_club }
  rng.shuffle(edit week.fixtures)
  expect plan(week).unplaced_fixtures() == []
}

// It takes more effort to find this than a week of nine matches alone is given.
test "a tight day of mixed lengths is filled, beside a week of practices" {
  var week = saturday(3, "12:00", 9, 60)
  for n, minutes in [40, 75, 75, 40, 75, 60, 60, 60, 40] { week.fixtures[n].minutes = minutes }
  for edit entered in week.fixtures { entered.when = [Period { date: date_of(:sat) }] }

  week.courts.push(court("Hall 1", [:mon, :tue, :wed], "09:00", "21:00"))
  for edit side in week.teams { side = team(side.name, [Request { at: ["Hall"] }]) }

  expect plan(week).unplaced_fixtures() == []
}
