// These tests run the real main on a simulated machine.
import server/scenarios { CommandResult, run_command, write_file }
import ./samples { tuesday_evening, renamed, team }
import ./week { Court, Credit, Team }

const week1: [u8] = embed "../examples/week1.json"
const week2: [u8] = embed "../examples/week2.json"

fn with_tool(scene: fn()) {
  scenarios.run(main, autostart: false, () => {
    write_file("1.json", week1)
    write_file("2.json", week2)
    scene()
  })
}

test "the last week is printed, with the tally that the others left" with scenarios {
  with_tool(() => {
    first = run_command("1.json").stdout
    second = run_command("1.json 2.json").stdout
    expect second.starts_with("Week of 2027-03-08") and second.contains("make-up")
    expect not run_command("2.json").stdout.contains("make-up")
    expect run_command("--all 1.json 2.json") == CommandResult { stdout: "{first}\n{second}" }
  })
}

test "the tally is passed through every week, and not just from the first" with scenarios {
  with_tool(() => {
    write_file(
      "0.json",
      `{"starts": "2027-02-22", "junior_curfew": "19:00",`
        + `"sunsets": {}, "courts": [], "teams": []}`,
    )
    expect run_command("0.json 1.json 2.json") == run_command("1.json 2.json")
  })
}

test "a mistake in a file is named, and nothing is printed" with scenarios {
  (right, wrong, message) = each(
    (`"19:00",`, `"7pm",`, `x.json: "junior_curfew": must be a time such as 17:30`),
    (
      `"travel_minutes"`,
      `"travel"`,
      `x.json: line 5: the name at column 3 isn't allowed here. Did you mean travel_minutes?`,
    ),
    (`["Jo", "Kim"]`, `["Joe", "Kim"]`, `x.json: "Jo" isn't one of the coaches`),
  )
  with_tool(() => {
    write_file("x.json", week1.replace(right, wrong))
    expect run_command("--all x.json 2.json")
      == CommandResult { exit_code: 1, stderr: "netball: {message}\n" }
  })
}

test "a venue that's spelled in two ways is refused, with both spellings" with scenarios {
  (first, second) = each(("Park", "park"), ("Park", "Park "), ("High School", "HighSchool"))
  var week = samples.owls_and_swifts()
  week.courts[0].venue = first
  week.courts.push(Court { ..week.courts[0], name: "Court 2", venue: second })
  message = "the venues \"{first}\" and \"{second}\" differ only in capitals or spaces"
  with_tool(() => {
    write_file("x.json", json.encode(week))
    expect run_command("x.json")
      == CommandResult { exit_code: 1, stderr: "netball: x.json: {message}\n" }
  })
}

test "a regular slot that can't be set is refused, with the team's name" with scenarios {
  (keep_slots, from, venue, message) = each(
    (true, "17:30", "Park", `no session that suits "Swifts" starts on Tuesday 17:30 at Park`),
    (true, "17:00", "Prak", `no session that suits "Swifts" starts on Tuesday 17:00 at Prak`),
    (false, "17:00", "Park", `"Swifts" has a regular slot, but the week doesn't keep slots`),
  )
  source = json.encode(Week { ..samples.tuesday_keeping_slots(), keep_slots })
  entry = "\"regular\": \{\"day\": \"tue\", \"from\": \"{from}\", \"venue\": \"{venue}\"}"
  with_tool(() => {
    write_file("x.json", source.replace(`"Swifts"`, "\"Swifts\", {entry}"))
    expect run_command("x.json")
      == CommandResult { exit_code: 1, stderr: "netball: x.json: {message}\n" }
  })
}

// Writes a file for each of these weeks, and returns their names.
fn write_season(weeks: [Week]) -> Text {
  for i, week in weeks { write_file("w{i}.json", json.encode(week)) }
  List.filled_by(weeks.size, i => "w{i}.json").join(" ")
}

test "a renamed team has its make-up, and only earlier weeks print its old name" with scenarios {
  first = Week {
    ..tuesday_evening(0, [team("Owls"), team("Swifts")]),
    rain: [samples.period(:tue, "17:00", "18:00")],
  }

  second = """
    Week of 2027-03-08

    Tuesday 2027-03-09
      17:00-18:00  Court 1  practice  Hawks
      18:00-19:00  Court 1  practice  Swifts
      19:00-20:00  Court 1  make-up   Hawks

    Tally, in minutes of a whole court (daylight/floodlit)
      Team    Practised  Was owed  Repaid  Rain  Displaced  Credited  Now owed
      Hawks   120/0      60/0      60/0    -     -          -         -
      Swifts  60/0       -         -       -     -          -         -

    """
  with_tool(() => {
    files = write_season([first, tuesday_evening(1, [renamed("Hawks", "Owls"), team("Swifts")])])
    before = run_command("w0.json").stdout
    expect before.contains("Owls") and not before.contains("Hawks")
    expect run_command("--all {files}") == CommandResult { stdout: "{before}\n{second}" }
  })
}

// Each week has these teams.
fn expect_refused(lists: [List<Team>], message: Str) {
  with_tool(() => {
    files = write_season(List.filled_by(lists.size, i => tuesday_evening(i, lists[i])))
    expect run_command("--all {files}")
      == CommandResult { exit_code: 1, stderr: "netball: w{lists.size - 1}.json: {message}\n" }
  })
}

test "an old name can't be given in the first week" with scenarios {
  expect_refused(
    [[renamed("Hawks", "Owls"), team("Swifts")]],
    `"Hawks" was formerly "Owls", which isn't in the tally`,
  )
}

test "an old name goes in one week's file only" with scenarios {
  again: List<Team> = [renamed("Hawks", "Owls"), team("Swifts")]
  expect_refused(
    [[team("Owls"), team("Swifts")], again, again],
    `"Hawks" was formerly "Owls", which isn't in the tally`,
  )
}

test "an old name has to be spelled exactly" with scenarios {
  formerly = each("owls", "Owls ", "")
  expect_refused(
    [[team("Owls"), team("Swifts")], [renamed("Hawks", formerly), team("Swifts")]],
    "\"Hawks\" was formerly \"{formerly}\", which isn't in the tally",
  )
}

test "an old name can't be one of the week's teams, even the team itself" with scenarios {
  (name, formerly) = each(("Hawks", "Swifts"), ("Owls", "Owls"))
  second = each(team("Swifts"), renamed("Swifts", "Owls"))
  expect_refused(
    [[team("Owls"), team("Swifts")], [renamed(name, formerly), second]],
    "\"{name}\" was formerly \"{formerly}\", which is still one of the teams",
  )
}

test "two teams can't give the same old name" with scenarios {
  expect_refused(
    [[team("Owls"), team("Swifts")], [renamed("Hawks", "Owls"), renamed("Terns", "Owls")]],
    `"Hawks" was formerly "Owls", but so was another team`,
  )
}

test "a team can't take a name that's still owed time, however little" with scenarios {
  var first = tuesday_evening(0, [team("Owls"), team("Hawks")])
  (daylight, floodlit) = each((u16(1), u16(0)), (u16(0), u16(1)))
  first.credits = [Credit { date: first.starts, team: "Hawks", daylight, floodlit }]
  message = `"Owls" can't become "Hawks", as the tally still owes time to that name`
  with_tool(() => {
    expect run_command(write_season([first, tuesday_evening(1, [renamed("Hawks", "Owls")])]))
      == CommandResult { exit_code: 1, stderr: "netball: w1.json: {message}\n" }
  })
}

test "a week's own mistake is named first, then its date, and then an old name" with scenarios {
  hawks = renamed("Hawks", "Kites")
  (side, days, message) = each(
    (Team { ..hawks, coaches: ["Jo"] }, 0, `"Jo" isn't one of the coaches`),
    (hawks, 0, "the week of 2027-03-01 doesn't come after the last one planned"),
    (hawks, 7, `"Hawks" was formerly "Kites", which isn't in the tally`),
  )
  first = Week { ..samples.owls_and_swifts(), teams: [team("Owls")], coaches: [] }
  second = samples.days_later(days, Week { ..first, teams: [side] })
  with_tool(() => {
    expect run_command(write_season([first, second]))
      == CommandResult { exit_code: 1, stderr: "netball: w1.json: {message}\n" }
  })
}

test "weeks out of order, a missing file and no files are refused" with scenarios {
  with_tool(() => {
    expect run_command("2.json 1.json") == CommandResult {
      exit_code: 1,
      stderr: "netball: 1.json: the week of 2027-03-01 doesn't come after the last one planned\n",
    }

    expect run_command("x")
      == CommandResult { exit_code: 2, stderr: "netball: \"x\": no such file or folder\n" }
    expect run_command("").exit_code == 2
  })
}

test "a file with any one digit changed is refused or planned, without a panic" (
  position: u16,
  digit: u8,
) {
  digits = List.filled_by(week1.size, i => i).filter(i => week1[i].is_digit())
  var source = copy week1
  source[digits[Int(position) % digits.size]] = '0' + digit % 10
  week = json.decode_strict<Week>(source) catch _ { return }
  plan = netball.plan(week) catch _ { return }
  expect report.text(plan).starts_with("Week of")
}
