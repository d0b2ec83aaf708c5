// A model of where and when a court can be used. Like the others in this folder, it's written from
// the spec, and calls none of the library's functions.
import ../booking { Booking, Purpose }
import ../clock { Span, Time, Weekday }
import ../netball { Plan }
import ../samples { date_of, day_of }
import ../week { Court, Opening, Period, RegularSlot, Slot, Team, Week }

// A stretch of time on a court, in minutes from midnight, for one team's practice or for two teams'
// match.
pub data Use { court: Court, day: Weekday, from: Int, until: Int, teams: List<Team> }

pub fn Use.is_in(self, slot: Slot) -> Bool {
  span = Span {
    date: date_of(@day),
    from: Time { minutes: @from },
    until: Time { minutes: @until },
  }

  slot == Slot { court: @court.name, venue: @court.venue, span }
}

pub fn Use.minutes(self) -> List<Int> { List.filled_by(@until - @from, passed => @from + passed) }

// Whether the period takes in this minute of the use.
pub fn Use.is_during(self, period: Period, minute: Int) -> Bool {
  period.date == date_of(@day)
    and period.from.minutes <= minute < period.until.minutes
    and (period.at.is_empty() or period.at.has(@court.name) or period.at.has(@court.venue))
}

fn Use.is_within(self, period: Period) -> Bool {
  @is_during(period, @from) and @is_during(period, @until - 1)
}

pub fn Use.is_daylight(self, week: Week, minute: Int) -> Bool {
  minute < week.sunsets[date_of(@day)].minutes + week.twilight_minutes
}

pub fn Use.can_halve(self, week: Week) -> Bool {
  @teams is [only] and only.shares and only.players <= week.half_court_players
}

// The minutes between the two, which are negative if they overlap.
fn Use.gap_to(self, other: Use) -> Int { max(@from - other.until, other.from - @until) }

pub fn Use.is_on_court_with(self, other: Use) -> Bool {
  @day == other.day and @court.name == other.court.name and @gap_to(other) < 0
}

// Whether the teams could play then, if nobody else were playing.
fn Use.is_playable(self, week: Week) -> Bool {
  (@court.lit or @is_daylight(week, @until - 1))
    and not week.closures.any(closure => @minutes().any(minute => @is_during(closure, minute)))
    and @teams.all(side => match side.curfew {
      some(own) => @until <= own.minutes
      none => side.kind == :senior_club or @until <= week.junior_curfew.minutes
    })
}

// Tries every minute of the courts' hours as a start, and keeps those that `may_start` accepts.
fn uses_of(
  week: Week,
  teams: [Team],
  length: Int,
  may_start: fn(Use, Opening) -> Bool,
) -> List<Use> {
  var found = List<Use>()
  for court in week.courts {
    for hours in court.open {
      for day in hours.days {
        var use = Use {
          court,
          day,
          from: hours.from.minutes,
          until: hours.from.minutes + length,
          teams,
        }

        while use.until <= hours.until.minutes {
          if may_start(use, hours) and use.is_playable(week) { found.push(use) }
          use.from += 1
          use.until += 1
        }
      }
    }
  }

  found
}

fn Use.starts_with_a_practice(self, week: Week, hours: Opening) -> Bool {
  (@from - hours.from.minutes) % week.practice_minutes == 0
    and @from + week.practice_minutes <= hours.until.minutes
}

// The position of the first of the team's requests, or the match's periods, that takes in the use.
pub fn Use.rank(self, week: Week, purpose: Purpose) -> Int? {
  match purpose {
    :fixture(number) => {
      periods = week.fixtures[number].when
      if periods.is_empty() { return 0 }
      periods.find_where(period => @is_within(period))
    }
    :basic(number) | :make_up(number, _) | :extra(number, _) => {
      requests = week.teams[number].requests
      if requests.is_empty() { return 0 }
      requests.find_where(asked => {
        period = Period { date: date_of(@day), from: asked.from, until: asked.until, at: asked.at }
        (asked.days.is_empty() or asked.days.has(@day)) and @is_within(period)
      })
    }
  }
}

pub fn practice_uses(week: Week, number: Size) -> List<Use> {
  side = week.teams[number]
  if side.practices == 0 { return [] }
  uses_of(week, [side], week.practice_minutes, (use, hours) => {
    use.starts_with_a_practice(week, hours) and use.rank(week, :basic(number)) is not none
  })
}

pub fn Use.start(self) -> RegularSlot {
  RegularSlot { day: @day, from: Time { minutes: @from }, venue: @court.venue }
}

// The regular slots in which the team could practise, if it wanted to and nothing were closed.
pub fn suitable_regulars(week: Week, number: Size) -> List<RegularSlot> {
  var clear = Week { ..week, closures: [] }
  clear.teams[number].practices = 1
  practice_uses(clear, number).map(use => use.start())
}

// The practices that the team could have if one could start at any minute.
pub fn uses_at_any_minute(week: Week, number: Size) -> List<Use> {
  uses_of(week, [week.teams[number]], week.practice_minutes, (use, _) => {
    use.rank(week, :basic(number)) is not none
  })
}

pub fn match_uses(week: Week, number: Size) -> List<Use> {
  entered = week.fixtures[number]
  sides = week.teams.filter(side => side.name == entered.home or side.name == entered.away)
  any_time = Weekday.all.map(day => Period { date: date_of(day) })
  periods = if entered.when.is_empty() { any_time } else { entered.when }
  uses_of(week, sides, entered.minutes, (use, hours) => {
    periods.any(period => {
      earliest = max(period.from.minutes, hours.from.minutes)
      (use.starts_with_a_practice(week, hours) or (use.from - earliest) % entered.minutes == 0)
        and use.is_within(period)
    })
  })
}

pub fn as_use(week: Week, booking: Booking) -> Use {
  Slot { court: name, span, .. } = booking.slot
  Use {
    court: week.courts.first_where(listed => listed.name == name) else panic("no such court"),
    day: day_of(span.date),
    from: span.from.minutes,
    until: span.until.minutes,
    teams: week.teams.filter(side => booking.teams.has(side.name)),
  }
}

// Whether somebody would have to be at both.
pub fn Use.needs_people_of(self, week: Week, other: Use) -> Bool {
  if @day != other.day or @gap_to(other) >= week.travel_minutes { return false }
  same_team = @teams.any(side => other.teams.has(side))
  if @court.venue == other.court.venue { return same_team and @gap_to(other) < 0 }
  same_team or @teams.any(a => other.teams.any(b => a.coaches.any(name => b.coaches.has(name))))
}

pub fn fits(week: Week, use: Use, others: [Use]) -> Bool {
  on_court = others.filter(other => use.is_on_court_with(other))
  has_room =
    on_court.is_empty() or (on_court is [other] and other.can_halve(week) and use.can_halve(week))
  has_room and not others.any(other => use.needs_people_of(week, other))
}

pub fn possible_uses(week: Week, purpose: Purpose) -> List<Use> {
  match purpose {
    :fixture(number) => match_uses(week, number)
    :basic(number) | :make_up(number, _) | :extra(number, _) => practice_uses(week, number)
  }
}

pub fn uses(planned: Plan) -> List<Use> {
  planned.timetable.bookings.map(booking => as_use(planned.timetable.week, booking))
}

pub fn practices(all: [Use], name: Str) -> Int {
  all.count(use => use.teams is [only] and only.name == name)
}

pub fn is_essential(purpose: Purpose) -> Bool { purpose is :fixture(_) | :basic(_) }

pub fn essentials(planned: Plan) -> List<Frozen<Booking>> {
  planned.timetable.bookings.filter(booking => is_essential(booking.purpose))
}

pub fn rank_of(week: Week, booking: Booking) -> Int {
  as_use(week, booking).rank(week, booking.purpose) else panic("it was asked for")
}
