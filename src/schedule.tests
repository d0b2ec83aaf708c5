import ./clock { weekday }
import ./drawn/full_weeks { full_week }
import ./drawn/small_weeks { crowded_uneven_week, small_week }
import ./models/granting { essential_wishes, grant_in_order }
import ./models/uses { as_use, fits }
import ./netball { plan }
import ./plans { in_brief }
import ./samples { court, fixture, monday, period, request, team, week_of }
import ./search
import ./timetable { Timetable }
import ./week { Request, Team }

fn usual_timetable(week: Week) -> Timetable {
  search.book_in_order(Timetable.new(week), essential_choices(week, Tally {}))
}

// Each booking and its day, in order of the teams' names.
fn lines(timetable: Timetable) -> List<Text> {
  timetable.bookings
    .map(booking => "{in_brief(booking)} {weekday(booking.slot.span.date).name}")
    .sorted()
}

fn willing(name: Str) -> Team { Team { ..team(name), shares: true } }

test "each team gets its first choice if that's free" {
  late_first = [request(:mon, "19:00", "20:00"), request(:mon, "17:00", "20:00")]
  week = monday("20:00", [team("Ants", late_first), team("Bees", late_first)])
  expect lines(usual_timetable(week)) == ["Ants 19:00 mon", "Bees 17:00 mon"]
}

test "a chain of teams moves along to let in one with a single choice" {
  week = monday("21:00", [
    team("Ants", [request(:mon, "17:00", "19:00")]),
    team("Bees", [request(:mon, "18:00", "20:00")]),
    team("Cubs", [request(:mon, "19:00", "21:00")]),
    team("Dogs", [request(:mon, "17:00", "18:00")]),
  ])
  expect lines(usual_timetable(week))
    == ["Ants 18:00 mon", "Bees 19:00 mon", "Cubs 20:00 mon", "Dogs 17:00 mon"]
}

test "one team is moved where that will do, rather than two" {
  week = monday("22:00", [
    team("Ants", [request(:mon, "17:00", "19:00")]),
    team("Bees", [request(:mon, "18:00", "20:00")]),
    team("Cubs", [request(:mon, "20:00", "22:00")]),
    team("Dogs", [request(:mon, "17:00", "18:00"), request(:mon, "20:00", "21:00")]),
  ])
  expect lines(usual_timetable(week))
    == ["Ants 17:00 mon", "Bees 18:00 mon", "Cubs 21:00 mon", "Dogs 20:00 mon"]
}

test "a match moves for a practice if it can, but is never dropped for one" {
  teams = [team("Ants", [request(:mon, "17:00", "18:00")])]
    + ["Bees", "Cubs"].map(name => Team { ..team(name), practices: 0 })
  flexible = Week { ..monday("19:00", teams), fixtures: [fixture("Bees", "Cubs")] }
  expect lines(usual_timetable(flexible)) == ["Ants 17:00 mon", "Bees v Cubs 18:00 mon"]
  fixed = Week { ..flexible, fixtures: [fixture("Bees", "Cubs", [period(:mon, "17:00", "18:00")])] }
  expect lines(usual_timetable(fixed)) == ["Bees v Cubs 17:00 mon"]
}

test "willing teams pair up only when courts are short" {
  pair = [willing("Ants"), willing("Bees")]
  expect lines(usual_timetable(monday("19:00", pair))) == ["Ants 17:00 mon", "Bees 18:00 mon"]
  expect lines(usual_timetable(monday("19:00", pair + [team("Cubs")])))
    == ["Ants 18:00 half mon", "Bees 18:00 half mon", "Cubs 17:00 mon"]
}

test "two teams don't share a court while one of them could have an empty one" {
  bees = Team { ..willing("Bees"), requests: [request(:mon, "17:00", "18:00")] }
  expect lines(usual_timetable(monday("19:00", [willing("Ants"), bees])))
    == ["Ants 18:00 mon", "Bees 17:00 mon"]
}

test "a team gets its first choice back when the team that it moved for moves on" {
  courts = [court("Park 1", [], "17:00", "18:00"), court("Hill 1", [], "17:00", "18:00")]
  monday_first = [Request { days: [:mon], at: ["Park"] }, Request { days: [:tue], at: ["Park"] }]
  week = week_of(courts, [
    Team { ..team("Ants", monday_first), coaches: ["Jo"] },
    team("Bees", [Request { days: [:wed, :thu], at: ["Hill"] }]),
    Team { ..team("Cubs", [Request { days: [:mon, :wed], at: ["Hill"] }]), coaches: ["Jo"] },
    team("Dogs", [Request { days: [:mon], at: ["Hill"] }]),
  ])
  expect lines(usual_timetable(week))
    == ["Ants 17:00 mon", "Bees 17:00 thu", "Cubs 17:00 wed", "Dogs 17:00 mon"]
}

test "a team that moves up leaves its court to one that chose before it" {
  courts = [court("Park 1", [], "17:00", "18:00"), court("Hill 1", [], "17:00", "18:00")]
  week = week_of(courts, [
    team("Ants", [Request { days: [:tue, :sun], at: ["Park"] }]),
    Team { ..team("Bees", [Request { days: [:mon, :tue], at: ["Park"] }]), coaches: ["Jo"] },
    team("Cubs", [Request { days: [:wed, :thu], at: ["Hill"] }]),
    team("Dogs", [Request { days: [:thu, :fri], at: ["Hill"] }]),
    Team { ..team("Emus", [Request { days: [:mon, :wed], at: ["Hill"] }]), coaches: ["Jo"] },
    team("Owls", [Request { days: [:mon], at: ["Hill"] }]),
  ])
  expect lines(usual_timetable(week))[..2] == ["Ants 17:00 tue", "Bees 17:00 mon"]
}

test "a shared coach's teams at two venues take turns" {
  courts = [court("Park 1", [:mon], "17:00", "19:00"), court("Hill 1", [:mon], "17:00", "18:00")]
  ants = Team { ..team("Ants", [Request { at: ["Park"] }]), coaches: ["Jo"] }
  bees = Team { ..team("Bees", [Request { at: ["Hill"] }]), coaches: ["Jo"] }
  expect lines(usual_timetable(week_of(courts, [ants, bees])))
    == ["Ants 18:00 mon", "Bees 17:00 mon"]
}

fn expect_same_as_model(timetable: Timetable) {
  week = timetable.week
  expect Set.of(timetable.bookings.map(booking => booking.purpose))
    == grant_in_order(week, essential_wishes(week, List.filled_by(week.teams.size, n => Size(n))))
}

test "in a thousand crowded weeks, nobody misses out who could have been fitted in" {
  expect_same_as_model(usual_timetable(small_week(u32(each(0..1000)))))
}

test "in a thousand weeks of odd lengths and times, nobody misses out who could be fitted in" {
  expect_same_as_model(usual_timetable(crowded_uneven_week(u32(each(0..1000)))))
}

test "in four weeks that take many moves to untangle, nobody misses out who could be fitted in" {
  expect_same_as_model(usual_timetable(crowded_uneven_week(each(20470, 22063, 24120, 33297))))
}

test "in a full week with room for everyone, every match is placed and every team has a session" {
  planned = plan(full_week(u32(each(0..300))))
  expect planned.unplaced_fixtures() == []
  expect planned.teams_without_practice() == []
}

fn search_with(week: Week, moves_per_booking: Size) -> Timetable {
  var wanted = Map<Purpose, Choices>()
  for n in 0..week.fixtures.size { wanted[:fixture(n)] = choices.for_fixture(week, n) }
  for n, side in week.teams {
    wanted[:basic(n)] = choices.for_practice(week, choices.practice_slots(week), side, :basic(n))
  }

  search.book_in_order(Timetable.new(week), wanted, moves_per_booking)
}

// Of the first 1,500 full weeks, this is the one in which the usual effort misses a team.
test "only the limit on its moves keeps the search from a tangled week's answer" {
  week = full_week(833)
  expect search_with(week, 1000).bookings.size
    == week.fixtures.size + week.teams.count(side => side.practices > 0)
}

// Otherwise the timetable would refuse that slot to a second practice, and sharing would panic. The
// last three are weeks in which a later move frees a slot for a team that was turned down.
test "a search that runs out of moves still leaves nobody waiting for a free slot" {
  week = crowded_uneven_week(u32(each(List.filled_by(1000, seed => seed) + [2974, 4276, 4928])))
  timetable = search_with(week, 0)
  booked = timetable.bookings.map(booking => as_use(week, booking))
  for (purpose, possible) in essential_wishes(week, week.team_numbers()) {
    expect timetable.has(purpose) or not possible.any(use => fits(week, use, booked))
  }
}
