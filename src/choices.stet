// Lists the ways in which a fixture or a practice could be booked, best first.
import ./booking { Booking, Portion, Purpose, is_open_and_light }
import ./clock { Span }
import ./week { Fixture, Period, RegularSlot, Request, Slot, Team, Week }

pub type Choices = List<Frozen<Booking>>

// What a search is asked to book, in the order of choosing, with the choices for each.
pub type Wanted = Map<Purpose, Choices>
  where every purpose, choices in it {
    every choice in choices { choice.purpose == purpose }
  }

// Each stretch for which a court's hours say that it's open.
fn openings(week: Week) -> List<Slot> {
  var found = List<Slot>()
  for date in week.dates() {
    for court in week.courts {
      for hours in court.open {
        if not hours.is_on(date) { continue }
        span = Span { date, from: hours.from, until: hours.until }
        found.push(Slot { court: court.name, venue: court.venue, span })
      }
    }
  }

  found
}

// Divides each opening into sessions, and lists them earliest first.
fn divide(open: [Slot], sessions: fn(Span) -> List<Span>) -> List<Slot> {
  var slots = open.flat_map(whole => sessions(whole.span).map(span => Slot { ..whole, span }))
  slots.sort_by(slot => (slot.span.date, slot.span.from.minutes))
  slots
}

pub fn practice_slots(week: Week) -> List<Slot> {
  divide(openings(week), open => open.divide(week.practice_minutes))
}

// Whether a regular slot suits the team: it could practise then, if nothing were closed or booked.
pub fn suits(week: Week, team: Team, regular: RegularSlot) -> Bool {
  practice_slots(week).any(slot => {
    slot.as_regular() == regular
      and team.can_come_to(slot)
      and slot.span.until.minutes <= week.curfew(team).minutes
      and is_open_and_light(week, slot)
  })
}

// Whether the team could practise on an empty court, if a practice could start at any minute. The
// earliest that it could would be when a court opens, a request begins or a closure ends.
pub fn could_practise_at_some_minute(week: Week, number: Size) -> Bool {
  team = week.teams[number]
  openings(week).any(open => {
    reopenings =
      week.closures.filter(closure => closure.overlaps(open)).map(closure => closure.until)
    starts = team.requests.map(request => request.from) + reopenings + [open.span.from]
    slots = starts.filter_map(from => {
      Slot { ..open, span: try Span { ..open.span, from }.divide(week.practice_minutes).first() }
    })

    not for_practice(week, slots, team, :basic(number)).is_empty()
  })
}

// A team that will share only ever books a half, which is widened if nobody joins it. All the near
// halves come first, so that it takes an empty court before it joins another team.
pub fn for_practice(week: Week, slots: [Slot], team: Team, purpose: Purpose) -> Choices {
  requests: List<Request> = if team.requests.is_empty() { [Request {}] } else { team.requests }
  ranked = in_rank_order(requests.map(request => slots.filter(slot => request.covers(slot))))
  portions: List<Portion> = if week.may_share(team) { [:near_half, :far_half] } else { [:whole] }
  allowed(week, portions.flat_map(portion => {
    ranked.map(slot => Booking {
      slot,
      portion,
      purpose,
      teams: [team.name],
      coaches: team.coaches,
    })
  }))
}

pub fn for_fixture(week: Week, number: Size) -> Choices {
  fixture = week.fixtures[number]
  teams: List<Text> = [fixture.home, fixture.away]
  sides = week.teams.filter(team => teams.has(team.name))
  coaches: List<Text> = Set.of(sides.flat_map(team => team.coaches)).keys()
  periods = if fixture.when.is_empty() {
    week.dates().map(date => Period { date })
  } else {
    fixture.when
  }

  slots = periods.flat_map(period => match_slots(week, fixture, period))
  ranked = in_rank_order(periods.map(period => slots.filter(slot => period.covers(slot))))
  allowed(week, ranked.map(slot => Booking { slot, purpose: :fixture(number), teams, coaches }))
}

// A match starts when a practice would if it can, so that it spoils as few of them as possible.
// Otherwise matches run end to end from the start of their period.
fn match_slots(week: Week, fixture: Fixture, period: Period) -> List<Slot> {
  open = openings(week).filter(opening => period.overlaps(opening))
  aligned = divide(open, hours => {
    hours.divide(week.practice_minutes).filter_map(practice => {
      Span { ..hours, from: practice.from }.divide(fixture.minutes).first()
    })
  })

  end_to_end = divide(open, hours => {
    from = if period.from.minutes > hours.from.minutes { period.from } else { hours.from }
    Span { ..hours, from }.divide(fixture.minutes)
  })

  (aligned + end_to_end).filter(slot => period.covers(slot))
}

// A slot that's in several of the lists keeps its best rank.
fn in_rank_order(by_rank: [List<Slot>]) -> List<Slot> {
  Set.of(by_rank.flat_map(slots => slots)).keys()
}

fn allowed(week: Week, bookings: [Booking]) -> Choices {
  bookings.filter(booking => booking.is_allowed(week)).map(booking => Frozen.of(booking))
}
