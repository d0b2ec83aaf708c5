// Crowded weeks that are small enough to search exhaustively, and a model of the rules to search
// them by. The model is written from the spec, and calls none of the library's functions.
import random
import ./clock { Span, Time, Weekday }
import ./samples { court, date_of, fixture, team, week_of }
import ./week { Court, Period, Request, Slot, Team, Week }

// All three courts are open for the hours that start at 17:00, 18:00 and 19:00 on two days.
const court_names: List<Text> = ["Park 1", "Park 2", "Hill 1"]
const days: List<Weekday> = [:mon, :tue]

fn on_the_hour(hour: Int) -> Time { Time { minutes: hour * 60 } }

fn random_request(edit rng: random.Rng) -> Request {
  first = 17 + rng.below(3)
  Request {
    days: [days[rng.below(2)]],
    from: on_the_hour(first),
    until: on_the_hour(first + 1 + rng.below(2)),
    at: [["Park", "Park 1", "Park 1", "Hill"][rng.below(4)]],
  }
}

fn random_team(edit rng: random.Rng, name: Str) -> Team {
  Team {
    ..team(name, List.filled_by(1 + rng.below(3), _ => random_request(edit rng))),
    kind: if rng.below(3) == 0 { :school } else { :senior_club },
    players: u16(8 + rng.below(7)),
    coaches: ["Jo", "Kim"].filter(_ => rng.below(3) == 0).map(coach => "{coach}"),
    shares: rng.below(2) == 0,
    practices: u8(1 + rng.below(2)),
  }
}

pub fn random_period(edit rng: random.Rng) -> Period {
  Request { days: [day], from, until, at } = random_request(edit rng) else panic("it has one day")
  Period { date: date_of(day), from, until, at }
}

pub fn small_week(seed: u32) -> Week {
  var rng = random.new(seed)
  courts =
    court_names.map(name => Court { ..court(name, days, "17:00", "20:00"), lit: rng.below(3) > 0 })
  teams = List.filled_by(4 + rng.below(7), number => random_team(edit rng, "Team {number}"))
  Week {
    ..week_of(courts, teams),
    fixtures: List.filled_by(rng.below(3), number => {
      fixture("Team {number}", "Team {number + 1}", [random_period(edit rng)])
    }),
    closures: List.filled_by(rng.below(2), _ => random_period(edit rng)),
    travel_minutes: 15 * rng.below(2),
  }
}

// An hour on a court for one team's practice, or for two teams' match.
pub data Use { court: Court, day: Weekday, hour: Int, teams: List<Team> }

pub fn Use.is_in(self, slot: Slot) -> Bool {
  span = Span { date: date_of(@day), from: on_the_hour(@hour), until: on_the_hour(@hour + 1) }
  slot == Slot { court: @court.name, venue: @court.venue, span }
}

pub fn Use.is_during(self, period: Period) -> Bool {
  period.date == date_of(@day)
    and period.from.minutes <= @hour * 60 < period.until.minutes
    and (period.at.has(@court.name) or period.at.has(@court.venue))
}

fn Use.can_halve(self) -> Bool { @teams is [only] and only.shares and only.players <= 12 }

// The hours within `periods` that these teams could play in, if nobody else were playing.
fn uses_in(week: Week, teams: [Team], periods: [Period]) -> List<Use> {
  every_hour = week.courts.flat_map(court => {
    days.flat_map(day => [17, 18, 19].map(hour => Use { court, day, hour, teams }))
  })

  every_hour.filter(use => {
    periods.any(period => use.is_during(period))
      and not week.closures.any(closure => use.is_during(closure))
      and (use.court.lit or use.hour < 18)
      and (use.hour < 19 or teams.all(side => side.kind == :senior_club))
  })
}

pub fn practice_uses(week: Week, number: Size) -> List<Use> {
  periods = week.teams[number].requests.map(asked => {
    Period { date: date_of(asked.days[0]), from: asked.from, until: asked.until, at: asked.at }
  })

  uses_in(week, [week.teams[number]], periods)
}

pub fn match_uses(week: Week, number: Size) -> List<Use> {
  game = week.fixtures[number]
  uses_in(
    week,
    week.teams.filter(side => side.name == game.home or side.name == game.away),
    game.when,
  )
}

pub fn fits(week: Week, use: Use, others: [Use]) -> Bool {
  same_day = others.filter(other => other.day == use.day)
  on_court = same_day.filter(other => other.hour == use.hour and other.court.name == use.court.name)
  has_room = on_court.is_empty() or (on_court is [other] and other.can_halve() and use.can_halve())
  has_room and same_day.all(other => {
    same_team = use.teams.any(side => other.teams.has(side))
    same_coach =
      use.teams.any(a => other.teams.any(b => a.coaches.any(name => b.coaches.has(name))))
    if use.court.venue == other.court.venue { return not (same_team and use.hour == other.hour) }
    hours_needed = if week.travel_minutes > 0 { 2 } else { 1 }
    not (same_team or same_coach) or (use.hour - other.hour).abs() >= hours_needed
  })
}

// Whether one use can be taken from each list, beside those that are already chosen.
pub fn can_all_fit(week: Week, wishes: [List<Use>], chosen: [Use] = []) -> Bool {
  first = wishes.first() else return true
  first.any(use => fits(week, use, chosen) and can_all_fit(week, wishes[1..], chosen + [use]))
}
