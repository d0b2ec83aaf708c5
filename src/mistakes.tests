import random
import ./drawn/small_weeks { crowded_uneven_week }
import ./models/uses { suitable_regulars, uses_at_any_minute }
import ./netball
import ./samples {
  at, court, date_of, fixture, period, regular, request, team, tuesday_keeping_slots, week_of,
}
import ./week { Credit, Opening, Request }

fn sample() -> Week {
  week_of([court("Park 1", [:mon], "16:00", "20:00")], [team("Ants"), team("Bees")])
}

test "a name is listed once" {
  check_week(sample())
  expect check_week(Week { ..sample(), coaches: ["Jo", "Jo"] }) fails :repeated_name("Jo")
  expect check_week(week_of([], [team("Ants"), team("Ants")])) fails :repeated_name("Ants")
  park = sample().courts[0]
  expect check_week(week_of([park, park], [])) fails :repeated_name("Park 1")
}

test "a court may be named after its venue only if it's alone there" {
  park = court("Park", [:mon], "16:00", "20:00")
  check_week(week_of([park], []))
  expect check_week(week_of([park, sample().courts[0]], [])) fails :ambiguous_place("Park")
}

test "a misspelled name is refused" {
  credit = Credit { date: date_of(:mon), team: "Ant" }
  expect check_week(Week { ..sample(), credits: [credit] }) fails :unknown_team("Ant")
  expect check_week(week_of([], [Team { ..team("Ants"), coaches: ["jo"] }])) fails :unknown_coach(
    "jo"
  )
  expect check_week(week_of([], [team("Ants", [Request { at: ["Prak"] }])])) fails :unknown_place(
    "Prak"
  )
  expect check_week(Week { ..sample(), fixtures: [fixture("Ants", "Bee")] }) fails :unknown_team(
    "Bee"
  )
  expect check_week(Week { ..sample(), fixtures: [fixture("Ants", "Ants")] }) fails :plays_itself(
    "Ants"
  )
}

// Each row has the ways to type one letter or sign. No two rows are the same, even if they're
// close.
const letters: List<List<Text>> = [
  ["e", "E"],
  ["é", "É", "e\u{301}"],
  ["σ", "ς", "Σ"],
  ["ß", "SS"],
  ["2"],
  ["-"],
]

const spaces: List<Text> = [" ", "  ", "\t", "\u{a0}", "\u{3000}"]

// A venue is a list of rows in `letters`.
fn random_spelling(edit rng: random.Rng, venue: [Int]) -> Text {
  var typed = ""
  for letter in venue {
    if rng.below(12) == 0 { typed += spaces[rng.below(spaces.size)] }
    typed += letters[letter][rng.below(letters[letter].size)]
  }

  if rng.below(12) == 0 { typed + spaces[rng.below(spaces.size)] } else { typed }
}

test "however venues are typed, a closure shuts all of one and no other, or the week is refused" {
  var rng = random.new(u32(each(0..2000)))
  known = List.filled_by(3, _ => List.filled_by(1 + rng.below(2), _ => rng.below(letters.size)))
  venues = List.filled_by(2 + rng.below(3), _ => known[rng.below(known.size)])
  courts = List.filled_by(venues.size, i => Court {
    ..court("Court {i}", [:mon], "17:00", "18:00"),
    venue: random_spelling(edit rng, venues[i]),
  })

  var messages = List<Text>(), still_open = Set<Text>()
  for i, a in courts {
    if venues[i] != venues[0] { still_open.add(a.name) }
    for j, b in courts {
      if venues[i] == venues[j] and a.venue != b.venue {
        messages.push(
          "the venues \"{a.venue}\" and \"{b.venue}\" differ only in capitals or spaces"
        )
      }
    }
  }

  week = Week {
    ..week_of(courts, List.filled_by(courts.size, i => team("Team {i}"))),
    closures: [Period { date: date_of(:mon), at: [courts[0].venue] }],
  }

  planned = netball.plan(week) catch mistake {
    expect messages.has(message(mistake))
    return
  }

  expect Set.of(planned.timetable.bookings.map(booking => booking.slot.court)) == still_open
  expect messages.is_empty()
}

test "a court's hours may touch but not overlap" {
  var week = sample()
  week.courts[0].open.push(Opening { from: at("15:00"), until: at("16:00") })
  check_week(week)
  week.courts[0].open.push(Opening { from: at("19:59"), until: at("21:00") })
  expect check_week(week) fails :overlapping_hours("Park 1", date_of(:mon))
}

test "only a day with an open court needs a sunset" {
  check_week(Week { ..sample(), sunsets: Map.of_pairs([(date_of(:mon), at("18:00"))]) })
  expect check_week(Week { ..sample(), sunsets: Map() }) fails :no_sunset(date_of(:mon))
}

test "an entry left over from another week is refused" {
  date = each(Date { year: 2027, month: 2, day: 28 }, Date { year: 2027, month: 3, day: 8 })
  expect check_week(Week {
    ..sample(),
    credits: [Credit { date, team: "Ants" }],
  }) fails :outside_week(date)

  expect check_week(Week { ..sample(), rain: [Period { date }] }) fails :outside_week(date)
  expect check_week(Week { ..sample(), closures: [Period { date }] }) fails :outside_week(date)
  expect check_week(Week {
    ..sample(),
    fixtures: [fixture("Ants", "Bees", [Period { date }])],
  }) fails :outside_week(date)
}

fn with_regular(week: Week, entered: RegularSlot) -> Week {
  Week { ..week, teams: [Team { ..week.teams[0], regular: entered }] + week.teams[1..] }
}

test "a regular slot has to be the start of a session, at a venue" {
  check_week(with_regular(tuesday_keeping_slots(), regular(:tue, each("17:00", "19:00"))))
  entered = each(
    regular(:tue, each("16:00", "17:30", "20:00")),
    regular(:wed, "17:00"),
    regular(:tue, "17:00", each("Prak", "park", "Court 1", "")),
  )
  expect check_week(with_regular(tuesday_keeping_slots(), entered)) fails :unsuitable_slot(
    "Owls",
    entered,
  )
}

test "a regular slot can be closed, or be for a team that wants no practice this week" {
  var week = Week { ..tuesday_keeping_slots(), closures: [period(:tue, "00:00", "24:00")] }
  week.teams[0].practices = each(0, 1)
  check_week(with_regular(week, regular(:tue, "17:00")))
}

test "one court has to be both asked for and light enough for a regular slot" {
  var week = with_regular(tuesday_keeping_slots(), regular(:tue, "19:00"))
  week.courts.push(Court { ..week.courts[0], name: "Court 2", lit: false })
  week.teams[0].requests = [Request { ..request(:tue, "19:00", "20:00"), at: ["Court 2"] }]
  check_week(week)
  week.sunsets[date_of(:tue)] = at("19:59")
  expect check_week(week) fails :unsuitable_slot("Owls", _)
}

test "a regular slot is refused just when the model says that it doesn't suit" {
  week = Week { ..crowded_uneven_week(u32(each(0..300))), keep_slots: true }
  suitable = suitable_regulars(week, 0)
  anyone = Week { ..week, teams: [team("Anyone")], closures: [], twilight_minutes: 600 }
  for use in uses_at_any_minute(anyone, 0).filter(use => use.from % 5 == 0) {
    entered = use.start()
    if suitable.has(entered) {
      check_week(with_regular(week, entered))
    } else {
      expect check_week(with_regular(week, entered)) fails :unsuitable_slot("Team 0", entered)
    }
  }
}

fn message(mistake: Mistake) -> Text { "{mistake}" }

test message {
  :repeated_name("Jo")                      => `"Jo" is listed twice`
  :unknown_team("Ant")                      => `"Ant" isn't one of the teams`
  :unknown_place("Prak")                    => `"Prak" isn't a venue or a court`
  :ambiguous_place("Park")                  => `"Park" names both a court and a venue that has other courts`
  :plays_itself("Ants")                     => `"Ants" can't play itself`
  :overlapping_hours("Park", date_of(:mon)) => `the hours of "Park" overlap on 2027-03-01`
  :no_sunset(date_of(:mon))                 => "a court is open on 2027-03-01, which has no sunset time"
  :outside_week(date_of(:mon))              => "2027-03-01 isn't in this week"
}
