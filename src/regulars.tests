import ./netball { plan }
import ./plans { season }
import ./samples { at, tuesday_keeping_slots, period, regular, request, team }
import ./tally { Tally }
import ./week { Team, Week }

// Owls are the only team, so they have 17:00 unless it's closed.
fn open() -> Week { Week { ..tuesday_keeping_slots(), teams: [team("Owls")] } }

fn closed_until(time: Str) -> Week { Week { ..open(), closures: [period(:tue, "17:00", time)] } }

fn resting() -> Week {
  Week { ..open(), teams: [Team { ..team("Owls"), practices: 0 }] }
}

fn by_hand(week: Week, from: Str) -> Week {
  Week { ..week, teams: [Team { ..week.teams[0], regular: regular(:tue, from) }] }
}

// Owls' regular time after each week, and the time that they're listed as moved to.
fn history(weeks: [Week]) -> List<Text> {
  season(weeks).map(planned => {
    remembered = planned.tally.regular_slot("Owls") else return "none"
    "{remembered.from}" + planned.moves().map(move => " moved to {move.to.from}").join("")
  })
}

// Each of these leaves what's remembered alone.
fn idle_weeks() -> List<Week> {
  [
    closed_until("20:00"),
    resting(),
    Week { ..open(), teams: [] },
    Week { ..open(), teams: [team("Owls", [request(:wed, "17:00", "18:00")])] },
    Week { ..open(), keep_slots: false },
    Week { ..closed_until("19:00"), keep_slots: false },
  ]
}

test "a team takes the regular slot of its next basic session in a week that keeps slots" {
  expect history([each(idle_weeks()), closed_until("18:00")]) == ["none", "18:00"]
}

test "a third basic session in a row away moves the regular slot, and the count restarts" {
  away = ["18:00", "19:00", "18:00", "19:00", "19:00", "19:00"].map(time => closed_until(time))
  expect history([open()] + away) == [
    "17:00",
    "17:00 moved to 18:00",
    "17:00 moved to 19:00",
    "18:00 moved to 18:00",
    "18:00 moved to 19:00",
    "18:00 moved to 19:00",
    "19:00 moved to 19:00",
  ]
}

test "a session back in the regular slot restarts the count, and so does entering it by hand" {
  away = closed_until("18:00")
  restart = each(open(), by_hand(closed_until("20:00"), "17:00"))
  expect history([open(), away, away, restart, away, away, away])[3..]
    == ["17:00", "17:00 moved to 18:00", "17:00 moved to 18:00", "18:00 moved to 18:00"]
}

test "a week with no session, or that doesn't keep slots, leaves a regular slot and count alone" {
  away = closed_until("18:00")
  expect history([open(), away, each(idle_weeks()), away, away])[2..]
    == ["17:00", "17:00 moved to 18:00", "18:00 moved to 18:00"]
}

test "a session that's rained off counts toward moving a regular slot, like any other" {
  weeks = [open()] + List.filled(3, closed_until("18:00"))
  expect history(weeks.map(week => Week { ..week, rain: [period(:tue, "00:00", "24:00")] }))
    == history(weeks)
}

test "a move is permanent at once if the old regular slot doesn't suit" {
  var week = open()
  if each(true, false) {
    week.teams[0].requests = [request(:tue, "17:01", "20:00")]
  } else {
    week.courts[0].open[0].from = at("18:00")
  }

  (from, to) = (regular(:tue, "17:00"), regular(:tue, "18:00"))
  planned = season([open(), week])[1]
  expect planned.moves() == [Move { team: "Owls", from, to, is_permanent: true }]
  expect planned.tally.regular_slot("Owls") == to
}

test "a team can be moved from a regular slot in the week it's entered, which starts the count" {
  away = closed_until("19:00")
  expect history([open(), away, away, by_hand(away, "18:00"), away, away])[3..]
    == ["18:00 moved to 19:00", "18:00 moved to 19:00", "19:00 moved to 19:00"]
}

test "a regular slot that's entered by hand is remembered, even with no session that week" {
  week = each(closed_until("20:00"), resting())
  expect history([by_hand(week, "19:00")]) == ["19:00"]
}

test "a tally is saved as before until it has regular slots, and a damaged count isn't read" {
  saved = `{"last_day":"2027-02-28","accounts":{"Owls":{"owed":{"daylight":60.0,"floodlit":0.0},`
    + `"practised":{"daylight":0.0,"floodlit":0.0},"player_weeks":10,"streak":1}}}`
  tally = json.decode_strict<Tally>(saved)
  expect tally.regular_slot("Owls") is none and json.encode(tally) == saved

  with_regular = json.encode(plan(open(), tally).tally)
  expect with_regular.contains(
    `"regular":{"slot":{"day":"tue","from":"17:00","venue":"Park"},"sessions_away":0}`
  )
  damaged = with_regular.replace(`away":0`, each(`away":3`, `away":-1`))
  expect json.try_decode<Tally>(damaged) is none
}
