// The library's entry point: plans one week, given the tally from the week before.
import time { Date }
import ./court_time { CourtTime }
import ./mistakes { Mistake }
import ./schedule
import ./sharing
import ./tally { Statement, Tally }
import ./timetable { Timetable }
import ./week { Week }

pub data Plan {
  timetable: Timetable,
  statements: List<Statement>,  // in the order of the week's teams
  tally: Tally,                 // to pass on to the next week
}

// Fails with a Mistake if the week's entries contradict each other.
pub fn plan(week: Week, tally: Tally = Tally {}) -> Plan {
  // So the timetable's promises are about the week that was given.
  claim if succeeds { identical(result.timetable.week, week) }

  mistakes.check_week(week)
  if tally.last_day is some(last_day) and week.starts <= last_day {
    fail Mistake.already_planned(week.starts)
  }

  var timetable = schedule.book_essentials(week, tally)
  sharing.book_make_ups(edit timetable, tally)
  sharing.book_extras(edit timetable, tally)
  displaced = schedule.displaced(timetable, tally)
  var next = Tally { ..tally, last_day: week.dates().last() }
  statements = List.filled_by(week.teams.size, number => {
    next.settle(timetable, number, displaced.get(number) else CourtTime {})
  })

  Plan { timetable, statements, tally: next }
}
