// Plans seasons of small, crowded weeks, and holds each plan against the model.
import random
import ./booking { Booking }
import ./court_time { CourtTime }
import ./netball { Plan, plan }
import ./small_weeks { Use, fits, match_uses, practice_uses, random_period, small_week }
import ./tally { Tally }
import ./week { Week }

// Calls `examine` with each week's plan and the tally that it started from. A team's name is all
// that stays the same from week to week.
fn each_week_of_season(seed: Int, examine: fn(Plan, Tally)) {
  var rng = random.new(u32(seed)), tally = Tally {}
  for _ in 0..4 {
    rain = List.filled_by(rng.below(5), _ => random_period(edit rng))
    planned = plan(Week { ..small_week(u32(rng.below(1_000_000))), rain }, tally)
    examine(planned, tally)
    tally = Tally { ..planned.tally, last_day: none }
  }
}

fn as_use(week: Week, booking: Booking) -> Use {
  possible = match booking.purpose {
    :fixture(number) => match_uses(week, number)
    :basic(number) | :make_up(number, _) | :extra(number, _) => practice_uses(week, number)
  }

  possible.first_where(use => use.is_in(booking.slot)) else panic("the model doesn't allow it")
}

fn uses(planned: Plan) -> List<Use> {
  planned.timetable.bookings.map(booking => as_use(planned.timetable.week, booking))
}

fn without(all: [Use], position: Size) -> List<Use> { all[..position] + all[position + 1..] }

fn practices(all: [Use], name: Str) -> Int {
  all.count(use => use.teams is [only] and only.name == name)
}

const seasons = 300

test "every booking fits the model, and a court is halved only if it's shared" {
  each_week_of_season(each(0..seasons), (planned, _) => {
    all = uses(planned)
    bookings = planned.timetable.bookings
    for i, booking in bookings {
      expect fits(planned.timetable.week, all[i], without(all, i))
      expect (booking.portion == :whole)
        == (bookings.count(other => other.slot == booking.slot) == 1)
    }
  })
}

// This goes beyond the claim, since it doesn't matter here which practice is called the second.
test "a team with several practices can't give up any of them to a team with none" {
  each_week_of_season(each(0..seasons), (planned, _) => {
    week = planned.timetable.week
    all = uses(planned)
    for number, waiting in week.teams {
      if practices(all, waiting.name) > 0 { continue }
      for i, held in all {
        if held.teams is not [_] or practices(all, held.teams[0].name) < 2 { continue }
        expect not practice_uses(week, number).any(use => fits(week, use, without(all, i)))
      }
    }
  })
}

test "no court stands empty while a team could have another practice on it" {
  each_week_of_season(each(0..seasons), (planned, _) => {
    week = planned.timetable.week
    all = uses(planned)
    for number, team in week.teams {
      if practices(all, team.name) >= team.practices { continue }
      for use in practice_uses(week, number) {
        expect planned.timetable.bookings.any(booking => use.is_in(booking.slot))
          or all.any(other => other.day == use.day and other.teams == [team])
          or not fits(week, use, all)
      }
    }
  })
}

test "entering rain never changes the timetable that it fell on" {
  each_week_of_season(each(0..seasons), (planned, tally) => {
    published = plan(Week { ..planned.timetable.week, rain: [] }, tally)
    expect published.timetable.bookings == planned.timetable.bookings
  })
}

// In these weeks both lights are worth the same, and a session is wholly wet or wholly dry.
test "the tally matches a count of the hours lost and made up" {
  each_week_of_season(each(0..seasons), (planned, tally) => {
    week = planned.timetable.week
    for number, team in week.teams {
      var lost = 0, made_up = 0
      for booking in planned.timetable.bookings {
        if not booking.teams.has(team.name) { continue }
        use = as_use(week, booking)
        minutes = if booking.portion == :whole { 60 / use.teams.size } else { 30 }
        is_wet = week.rain.any(shower => use.is_during(shower, use.from))
        is_make_up = booking.purpose is :make_up(_, _)
        if is_wet and not is_make_up { lost += minutes }
        if is_make_up and not is_wet { made_up += minutes }
      }

      displaced = whole_minutes(planned.statements[number].displaced)
      expect displaced == 0 or practices(uses(planned), team.name) == 0
      expect whole_minutes(planned.tally.account(team.name).owed)
        == max(whole_minutes(tally.account(team.name).owed) - made_up, 0) + lost + displaced
    }
  })
}

fn whole_minutes(time: CourtTime) -> Int { (time.daylight.units + time.floodlit.units) / 10 }
