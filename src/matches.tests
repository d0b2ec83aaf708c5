// Days that are full of matches.
import ./netball { Plan, plan }
import ./samples { court, fixture, team, week_of }
import ./week { Fixture, Team, Week }

// The courts are open from 09:00. T0 plays T1, T2 plays T3, and so on.
fn saturday(courts: Size, until: Str, matches: Size, minutes: Int) -> Week {
  Week {
    ..week_of(
      List.filled_by(courts, n => court("Park {n + 1}", [:sat], "09:00", until)),
      List.filled_by(2 * matches, n => Team { ..team("T{n}"), practices: 0 }),
    ),
    fixtures: List.filled_by(matches, n => {
      Fixture { ..fixture("T{2 * n}", "T{2 * n + 1}"), minutes }
    }),
  }
}

fn Plan.starts_on(self, court_name: Str) -> List<Text> {
  @timetable.bookings
    .filter(game => game.slot.court == court_name)
    .map(game => "{game.slot.span.from}")
    .sorted()
}

test "eight courts hold 64 short matches in six hours, and only those listed after them miss out" {
  week = saturday(8, "15:00", each(64, 66), 45)
  planned = plan(week)
  expect planned.unplaced_fixtures() == week.fixtures[64..]
  for listed in week.courts {
    expect planned.starts_on(listed.name)
      == ["09:00", "09:45", "10:30", "11:15", "12:00", "12:45", "13:30", "14:15"]
  }
}

test "longer days and more courts are filled too" {
  (courts, until, matches, minutes) =
    each((5, "18:00", 60, 45), (12, "17:00", 129, 40), (12, "17:00", 144, 40))
  expect plan(saturday(courts, until, matches, minutes)).unplaced_fixtures() == []
}

test "with room to spare, short matches start when a practice would" {
  expect plan(saturday(1, "15:00", 2, 45)).starts_on("Park 1") == ["09:00", "10:00"]
  expect plan(saturday(8, "15:00", 48, 45)).starts_on("Park {each(1..=8)}")
    == ["09:00", "10:00", "11:00", "12:00", "13:00", "14:00"]
}
