// Decides who gets court time, and in what order they choose.
import ./bearing { Practices }
import ./booking { Booking, Purpose }
import ./choices { Choices }
import ./court_time { CourtTime }
import ./search { Wanted }
import ./tally { Tally }
import ./timetable { Timetable }
import ./week { Team, Week }

// The choices for each match, and then for each team's basic session, in the order of choosing.
pub fn essential_choices(week: Week, tally: Tally) -> Wanted {
  var wanted = Map<Purpose, Choices>()
  for number in 0..week.fixtures.size {
    wanted[:fixture(number)] = choices.for_fixture(week, number)
  }

  slots = choices.practice_slots(week)
  for number in by_need(week, tally) {
    wanted[:basic(number)] = choices.for_practice(week, slots, week.teams[number], :basic(number))
  }

  wanted
}

// The team that has gone longest without a session is first, and the one that has had a session
// for longest is last. So when there aren't enough, teams take it in turns to miss out.
fn by_need(week: Week, tally: Tally) -> List<Size> {
  week.team_numbers().sorted_by(number => {
    team = week.teams[number]
    account = tally.account(team.name)
    (account.streak, account.share_per_player(team, CourtTime {}, week.values))
  })
}

// A team with no session was displaced if it would have had one, but for the closures and other
// teams' matches. Returns the time that each such team lost, by its number.
pub fn displaced(timetable: Timetable, tally: Tally) -> Map<Size, CourtTime> {
  claim every number, time in result { may_be_displaced_from(timetable, number, time) }

  week = Week { ..timetable.week, closures: [] }
  missed = week.team_numbers()
    .filter(number => week.teams[number].practices > 0 and not timetable.has(:basic(number)))
  var lost = Map<Size, CourtTime>()
  if missed.is_empty() { return lost }

  // A replan is slow, so one serves all the teams whose matches differ in no way that matters.
  wanted = essential_choices(week, tally)
  practices = Practices.of(week, wanted)
  by_own_matches = missed.group_by(number => {
    practices.matches_with_bearing(matches_of(timetable, wanted, week.teams[number]))
  })

  for own_matches, numbers in by_own_matches {
    prove every number in numbers { not timetable.has(:basic(number)) }
    undisturbed = replan_with_only(timetable, wanted, own_matches, [])

    // The search's effort is limited, so it can also find a session here just by chance.
    upset = bearing.upset_sessions(timetable, undisturbed)
    for practice in undisturbed.bookings {
      :basic(number) = practice.purpose else continue
      if numbers.has(number)
          and upset.has(practice.purpose)
          and not is_down_to_own_match(timetable, wanted, own_matches, number) {
        lost[number] = court_time.booked(undisturbed.week, practice)
      }
    }
  }

  lost
}

// The choices for each of the team's matches that has been placed.
fn matches_of(timetable: Timetable, wanted: Wanted, team: Team) -> Wanted {
  own = timetable.bookings.filter(game => not game.is_practice() and game.teams.has(team.name))
  Map.of(own, game => (game.purpose, wanted[game.purpose]))
}

// Whether the team's own matches keep it from practising, and more courts wouldn't help. A match
// can be held where it is by other teams' coaches, who are no freer for there being more courts.
fn is_down_to_own_match(
  timetable: Timetable,
  wanted: Wanted,
  own_matches: [Purpose],
  number: Size,
) -> Bool {
  week = timetable.week
  elsewhere = wanted[:basic(number)].map(choice => {
    timetable.bookings.filter(other => choice.needs_same_people(week, other))
  })

  other_coaches = week.coaches.filter(coach => not week.teams[number].coaches.has(coach))
  elsewhere.all(bookings => not bookings.is_empty())
    and elsewhere.any(bookings => bookings.any(other => own_matches.has(other.purpose)))
    and not replan_with_only(timetable, wanted, own_matches, other_coaches).has(:basic(number))
}

// Plans the week again with no closures, and only the kept matches, which are free to move. The
// others give up their courts, but while they play or travel, their teams can't practise or play
// again. Their coaches can, apart from the busy ones.
fn replan_with_only(
  timetable: Timetable,
  all_wanted: Wanted,
  kept: [Purpose],
  busy_coaches: [Text],
) -> Timetable {
  claim identical(result.week, Week { ..timetable.week, closures: [] })

  week = Week { ..timetable.week, closures: [] }
  others = timetable.bookings
    .filter(game => not game.is_practice() and not kept.has(game.purpose))
    .map(game => Booking { ..game, coaches: game.coaches.filter(coach => busy_coaches.has(coach)) })
  var wanted = Map<Purpose, Choices>()
  for purpose, all in all_wanted {
    if purpose is :fixture(_) and not kept.has(purpose) { continue }
    wanted[purpose] =
      all.filter(choice => not others.any(game => game.needs_same_people(week, choice)))
  }

  search.book_in_order(Timetable.new(week), wanted)
}

// Only a team that wanted a practice and has none loses anything: one session, or half of one if
// it would have shared the court.
pub spec fn may_be_displaced_from(timetable: Timetable, number: Int, time: CourtTime) -> Bool {
  lost = time.daylight.units + time.floodlit.units
  session = 10 * timetable.week.practice_minutes
  lost == 0
    or (timetable.week.teams.get(number) is some(team)
      and team.practices > 0
      and (every booking in timetable.bookings {
        not (booking.purpose is :basic(held) and held == number)
      })
      and (lost == session or (team.shares and 2 * lost == session)))
}
