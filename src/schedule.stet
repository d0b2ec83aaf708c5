// Decides who gets court time, and in what order they choose.
import ./booking { Purpose }
import ./choices { Choices }
import ./search
import ./timetable { Timetable }
import ./week { Week }

// Places the matches, and then a basic session for each team.
pub fn book_essentials(week: Week) -> Timetable {
  claim identical(result.week, week)

  var wanted = Map<Purpose, Choices>()
  for number in 0..week.fixtures.size {
    wanted[:fixture(number)] = choices.for_fixture(week, number)
  }

  slots = choices.practice_slots(week)
  for number, team in week.teams {
    wanted[:basic(number)] = choices.for_practice(week, slots, team, :basic(number))
  }

  var timetable = search.book_in_order(Timetable.new(week), wanted)
  timetable.widen_lone_halves()
  timetable
}
