// A model of the tally, which keeps its own books from week to week and counts minute by minute.
import ../booking { Booking }
import ../court_time { CourtTime }
import ../week { Period, RegularSlot, Team, Values, Week }
import ./uses { Use, as_use, suitable_regulars }

// Tenths of a minute on a whole court.
pub data Amount { daylight: Int = 0, floodlit: Int = 0 }

pub fn amount(time: CourtTime) -> Amount {
  Amount { daylight: time.daylight.units, floodlit: time.floodlit.units }
}

pub fn total(amounts: [Amount]) -> Amount {
  Amount {
    daylight: amounts.sum(part => part.daylight),
    floodlit: amounts.sum(part => part.floodlit),
  }
}

pub fn Amount.worth(self, values: Values) -> Int {
  @daylight * values.daylight + @floodlit * values.floodlit
}

// What's still owed once some time has been given back.
pub fn Amount.after(self, given: Amount, values: Values) -> Amount {
  var left = Amount {
    daylight: max(@daylight - given.daylight, 0),
    floodlit: max(@floodlit - given.floodlit, 0),
  }

  var spare = given.worth(values) - (@worth(values) - left.worth(values))
  while left.daylight > 0 and spare >= values.daylight {
    left.daylight -= 1
    spare -= values.daylight
  }

  while left.floodlit > 0 and spare >= values.floodlit {
    left.floodlit -= 1
    spare -= values.floodlit
  }

  left
}

// What each of its teams has of a use, apart from the minutes that are in `rain`.
pub fn dry_time(week: Week, use: Use, is_half: Bool, rain: [Period] = []) -> Amount {
  tenths = if is_half or use.teams.size == 2 { 5 } else { 10 }
  dry = use.minutes().filter(minute => not rain.any(shower => use.is_during(shower, minute)))
  Amount {
    daylight: tenths * dry.count(minute => use.is_daylight(week, minute)),
    floodlit: tenths * dry.count(minute => not use.is_daylight(week, minute)),
  }
}

pub fn time_in(week: Week, bookings: [Frozen<Booking>], rain: [Period] = []) -> Amount {
  total(bookings.map(booking => {
    dry_time(week, as_use(week, booking), booking.portion != :whole, rain)
  }))
}

// One team's season so far.
pub data Record {
  owed: Amount = Amount {},
  practised: Amount = Amount {},
  // These two have an item for each week in which it wanted practice.
  squads: List<Int> = [],
  had_turn: List<Bool> = [],
  regular: RegularSlot? = none,
  sessions_since: List<RegularSlot> = [],  // its basic sessions since it took that
}

fn Record.take_regular(edit self, regular: RegularSlot) {
  @regular = regular
  @sessions_since = []
}

fn Record.follow_regular(edit self, week: Week, bookings: [Frozen<Booking>], number: Size) {
  if week.teams[number].regular is some(entered) { @take_regular(entered) }
  session = session_of(week, bookings, number) else return
  @sessions_since.push(session)
  regular = @regular else return @take_regular(session)
  latest = @sessions_since.last_items(3)
  if not suitable_regulars(week, number).has(regular)
      or (latest.size == 3 and not latest.has(regular)) {
    @take_regular(session)
  }
}

// When and where the team's basic session starts.
pub fn session_of(week: Week, bookings: [Frozen<Booking>], number: Size) -> RegularSlot? {
  as_use(week, try bookings.first_where(booking => booking.purpose == :basic(number))).start()
}

pub fn Record.share(self, week: Week, team: Team, this_week: Amount = Amount {}) -> F64 {
  F64(total([@practised, this_week]).worth(week.values)) / F64(@squads.sum() + team.players)
}

pub data Ledger { records: Map<Text, Record> = Map() }

pub fn Ledger.of(self, team: Team) -> Record { @records.get(team.name) else Record {} }

// Each renamed team has just the record that its old name had, and that name has none.
pub fn Ledger.follow_renamings(edit self, week: Week) {
  new_names = Map.of_pairs(week.teams.filter_map(team => (try team.formerly, "{team.name}")))
  @records = Map.of_pairs(
    @records
      .filter((name, _) => not new_names.values().has(name))
      .map((name, record) => (new_names.get(name) else name, record))
  )
}

// The regular slot that the team has as the week is planned.
pub fn Ledger.regular_of(self, team: Team) -> RegularSlot? { team.regular else @of(team).regular }

// The teams' numbers, in the order in which they choose basic sessions.
pub fn Ledger.turns(self, week: Week) -> List<Size> {
  List.filled_by(week.teams.size, number => Size(number)).sorted_by(number => {
    team = week.teams[number]
    record = @of(team)
    latest_first = record.had_turn.reversed()
    weeks_without = latest_first.find(true) else latest_first.size
    weeks_with = latest_first.find(false) else latest_first.size
    (-weeks_without, weeks_with, record.share(week, team))
  })
}

// One team's week.
pub data Entry { practised: Amount, made_up: Amount, rain: Amount, credited: Amount }

pub fn entry(week: Week, bookings: [Frozen<Booking>], team: Team) -> Entry {
  own = bookings.filter(booking => booking.teams.has(team.name))
  insured = own.filter(booking => booking.purpose is not :make_up(_, _))
  booked = time_in(week, insured)
  played = time_in(week, insured, week.rain)
  credits = week.credits.filter(credit => credit.team == team.name)
  Entry {
    practised: time_in(week, own.filter(booking => booking.teams.size == 1), week.rain),
    made_up: time_in(week, own.filter(booking => booking.purpose is :make_up(_, _)), week.rain),
    rain: Amount {
      daylight: booked.daylight - played.daylight,
      floodlit: booked.floodlit - played.floodlit,
    },
    credited: total(credits.map(credit => {
      Amount { daylight: 10 * Int(credit.daylight), floodlit: 10 * Int(credit.floodlit) }
    })),
  }
}

pub fn Ledger.enter(
  edit self,
  week: Week,
  bookings: [Frozen<Booking>],
  team: Team,
  displaced: Amount,
) {
  Entry { practised, made_up, rain, credited } = entry(week, bookings, team)
  edit record = @records.get_or_insert(team.name, Record {})
  record.owed = total([record.owed.after(made_up, week.values), rain, displaced, credited])
  record.practised = total([record.practised, practised])
  if team.practices > 0 {
    record.squads.push(team.players)
    record.had_turn.push(bookings.any(booking => {
      booking.teams == [team.name] and booking.purpose is :basic(_) and is_mostly_dry(week, booking)
    }))
  }

  if week.keep_slots {
    record.follow_regular(
      week,
      bookings,
      Size(week.teams.find(team) else panic("it's in the week")),
    )
  }
}

fn is_mostly_dry(week: Week, booking: Booking) -> Bool {
  use = as_use(week, booking)
  wet = use.minutes().count(minute => week.rain.any(shower => use.is_during(shower, minute)))
  wet < use.minutes().size - wet
}
