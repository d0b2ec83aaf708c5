import ./samples { court, fixture, period, request, team, week_of }

fn starts(choices: Choices) -> List<Text> {
  choices.map(choice => "{choice.slot.span.from} {choice.portion.label}")
}

fn practice_starts(ants: Team) -> List<Text> {
  week = week_of([court("Park 1", [:mon], "17:00", "20:30")], [ants])
  starts(for_practice(week, practice_slots(week), ants, :basic(0)))
}

fn match_starts(entered: Fixture) -> List<Text> {
  week = week_of([court("Park 1", [:sat], "09:00", "13:00")], [team("Ants"), team("Bees")])
  starts(for_fixture(Week { ..week, fixtures: [entered] }, 0))
}

test "a practice's choices follow the ranks of its requests" {
  requests = [request(:mon, "19:00", "21:00"), request(:mon, "17:00", "21:00")]
  expect practice_starts(team("Ants", requests)) == ["19:00 whole", "17:00 whole", "18:00 whole"]
}

test "a willing junior can have either half, until its curfew" {
  expect practice_starts(Team { ..team("Ants"), kind: :school, shares: true })
    == ["17:00 near half", "18:00 near half", "17:00 far half", "18:00 far half"]
}

test "a team that wants no practice has no choices" {
  expect practice_starts(Team { ..team("Ants"), practices: 0 }).is_empty()
}

test "a match can start at a time that no practice does" {
  expect match_starts(fixture("Ants", "Bees", [period(:sat, "09:30", "10:30")])) == ["09:30 whole"]
}

test "long matches start on the hour, or else run end to end" {
  expect match_starts(Fixture { ..fixture("Ants", "Bees"), minutes: 75 })
    == ["09:00 whole", "10:00 whole", "11:00 whole", "10:15 whole", "11:30 whole"]
}

test "every rank counts, for a practice and for a match" {
  hours = [("19:00", "20:00"), ("17:00", "18:00"), ("18:00", "19:00")]
  expect practice_starts(team("Ants", hours.map(((from, until)) => request(:mon, from, until))))
    == ["19:00 whole", "17:00 whole", "18:00 whole"]

  when = [
    period(:sat, "12:00", "13:00"),
    period(:sat, "09:00", "10:00"),
    period(:sat, "10:00", "11:00"),
  ]
  expect match_starts(fixture("Ants", "Bees", when))
    == ["12:00 whole", "09:00 whole", "10:00 whole"]
}

test "within one rank, the earliest in the week comes first" {
  courts = [court("Park 1", [:tue], "16:00", "17:00"), court("Hill 1", [:mon], "18:00", "20:00")]
  week = week_of(courts, [team("Ants")])
  expect starts(for_practice(week, practice_slots(week), team("Ants"), :basic(0)))
    == ["18:00 whole", "19:00 whole", "16:00 whole"]
}

test "a match's slot has the rank of the best period that it's in, whichever gave it its start" {
  courts = [court("Hill 1", [:sat], "09:00", "11:00"), court("Park 1", [:sat], "09:00", "11:00")]
  when = [Period { ..period(:sat, "09:00", "10:30"), at: ["Park"] }, period(:sat, "09:30", "10:30")]
  week = week_of(courts, [team("Ants"), team("Bees")])
  ranked = for_fixture(Week { ..week, fixtures: [fixture("Ants", "Bees", when)] }, 0)
  expect ranked.map(choice => "{choice.slot.venue} {choice.slot.span.from}")
    == ["Park 09:00", "Park 09:30", "Hill 09:30"]
}
