// A model of who is displaced, and of why a team has no practice.
import ../booking { Purpose }
import ../court_time { CourtTime }
import ../netball { Plan }
import ../week { Name, Week }
import ./granting { grant_in_order }
import ./uses {
  as_use, essentials, possible_uses, practice_uses, practices, uses, uses_at_any_minute,
}

// Whether the team would have a session if no court were closed, or taken by a match that it isn't
// in. The teams in those matches are still busy, and so are any of these coaches that are there.
fn fits_undisturbed(planned: Plan, turns: [Size], number: Size, busy_coaches: [Name]) -> Bool {
  week = Week { ..planned.timetable.week, closures: [] }
  name = week.teams[number].name
  matches = planned.timetable.bookings.filter(booking => booking.teams.size == 2)
  own = matches.filter(played => played.teams.has(name)).map(played => played.purpose)
  others = matches.filter(played => not played.teams.has(name)).map(played => as_use(week, played))
  wishes = (own + turns.map(turn => Purpose.basic(turn))).map(purpose => {
    possible = possible_uses(week, purpose).filter(use => {
      not others.any(played => {
        use.needs_people_of(week, played) and played.teams.any(side => {
          use.teams.has(side) or side.coaches.any(coach => {
            busy_coaches.has(coach) and use.teams.any(other => other.coaches.has(coach))
          })
        })
      })
    })

    (purpose, possible)
  })

  grant_in_order(week, wishes).has(:basic(number))
}

pub fn is_displaced(planned: Plan, turns: [Size], number: Size) -> Bool {
  week = Week { ..planned.timetable.week, closures: [] }
  team = week.teams[number]
  if practices(uses(planned), team.name) > 0 { return false }
  if not fits_undisturbed(planned, turns, number, []) { return false }

  // What keeps the team or its coaches from each of its practices, whatever courts there are.
  booked = essentials(planned).map(booking => as_use(week, booking))
  calls =
    practice_uses(week, number).map(use => booked.filter(other => use.needs_people_of(week, other)))
  calls.any(others => others.is_empty())
    or not calls.any(others => others.any(other => other.teams.has(team)))
    or fits_undisturbed(
      planned,
      turns,
      number,
      week.coaches.filter(name => not team.coaches.has(name)),
    )
}

pub fn true_reason(planned: Plan, number: Size) -> Text {
  week = planned.timetable.week
  if planned.statements[number].displaced != CourtTime {} {
    "displaced by a match or a closure"
  } else if not practice_uses(week, number).is_empty() {
    "the courts or the people that it needs are busy"
  } else if not uses_at_any_minute(week, number).is_empty() {
    "a court is open when it can come, but no session starts then"
  } else {
    "no open court suits its requests and its curfew"
  }
}
