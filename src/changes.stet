// What a step of the planning may change in a timetable, stated apart from the code that takes it.
import ./booking { Purpose }
import ./choices { Wanted }
import ./promises { is_essential }
import ./timetable { Timetable }

// It's the same week, and nobody has lost their booking to make room for someone else.
pub spec fn keeps_everyone(before: Timetable, after: Timetable) -> Bool {
  identical(after.week, before.week) and every purpose: Purpose {
    if before.has(purpose) { after.has(purpose) }
  }
}

// Nothing has been booked but what's wanted.
pub spec fn adds_only(wanted: Wanted, before: Timetable, after: Timetable) -> Bool {
  every purpose: Purpose {
    if after.has(purpose) { before.has(purpose) or wanted.has(purpose) }
  }
}

pub spec fn adds_just(newcomer: Purpose, before: Timetable, after: Timetable) -> Bool {
  identical(after.week, before.week) and every purpose: Purpose {
    after.has(purpose) == (before.has(purpose) or purpose == newcomer)
  }
}

// It's the same week, with the same matches placed and the same teams given a basic session.
pub spec fn has_same_essentials(before: Timetable, after: Timetable) -> Bool {
  identical(after.week, before.week) and every purpose: Purpose {
    if is_essential(purpose) { after.has(purpose) == before.has(purpose) }
  }
}
