#!/bin/sh
# Adds the library to a project of its own, as README.md says to, and plans the example weeks there.
# It starts in an empty folder.
set -eu
top=$(cd "$(dirname "$0")/.." && pwd)

stet new caller tool empty
cd caller
stet add "$top/src" club/netball
cp "$top"/examples/week?.json src
cat > src/main.stet <<'END'
import json
import club/netball
import club/netball/booking { Booking }
import club/netball/clock { Time }
import club/netball/court_time { CourtTime }
import club/netball/mistakes { Mistake }
import club/netball/regulars { Move }
import club/netball/report
import club/netball/tally { Tally }
import club/netball/timetable { Timetable }
import club/netball/week { RegularSlot, Team, Week }

const week1: [u8] = embed "week1.json"
const week2: [u8] = embed "week2.json"

fn starts_at(booking: Booking) -> Time { booking.slot.span.from }

fn first_start(timetable: Timetable) -> Time { starts_at(timetable.bookings[0]) }

test "a caller can name all that a plan holds, and a mistake" {
  entered = json.decode_strict<Week>(week1)
  first = netball.plan(entered)
  expect first_start(first.timetable) == Time { minutes: 19 * 60 }
  expect first.tally.account("Masters").owed == CourtTime { floodlit: 60 }
  expect netball.plan(entered, first.tally) fails Mistake.already_planned(_)
}

test "a caller can read the teams' slots, and who was moved" {
  first = netball.plan(Week { ..json.decode_strict<Week>(week1), keep_slots: true })
  comets = RegularSlot { day: :tue, from: Time { minutes: 19 * 60 }, venue: "Park" }
  expect first.tally.regular_slot("Comets") == comets

  var next = Week { ..json.decode_strict<Week>(week2), keep_slots: true }
  for edit team in next.teams {
    if team.name == "Comets" { team.requests = team.requests[1..] }
  }

  moves: List<Move> = netball.plan(next, first.tally).moves()
  expect moves.any(move => move.team == "Comets" and move.from == comets and move.is_permanent)
}

test "a caller can rename a team" {
  first = netball.plan(json.decode_strict<Week>(week1))
  var next = json.decode_strict<Week>(week2)
  for edit team in next.teams {
    if team.name == "Masters" { team = Team { ..team, name: "Veterans", formerly: "Masters" } }
  }

  second = netball.plan(next, first.tally)
  expect second.statements.any(statement => {
    statement.team == "Veterans" and statement.brought_forward == CourtTime { floodlit: 60 }
  })
  expect not second.tally.accounts.has("Masters")
  expect netball.plan(next) fails Mistake.unknown_old_name("Veterans", "Masters")
}

fn main() {
  first = netball.plan(json.decode_strict<Week>(week1))
  saved = json.encode(first.tally)
  second = netball.plan(json.decode_strict<Week>(week2), json.decode_strict<Tally>(saved))
  Console.print("{report.text(first)}\n{report.text(second).trim_end()}")
}
END

stet test src/main.stet
stet run src/main.stet > out
diff "$top/examples/plans.txt" out
