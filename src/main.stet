// netball [--all] WEEK...
//
// Plans each week's file in turn, passing the tally along. It saves nothing, since the same files
// always give the same plans.
import cli
import io
import json
import system
import ./netball { Plan }
import ./report
import ./tally { Tally }
import ./week { Week }

// Divides netball courts among teams, and prints the last week's timetable and tally.
data Options {
  all: Bool,     // print every week
  weeks: Files,  // the season's JSON files so far, earliest first
}

type Files = List<cli.File> where it.size > 0

Options is cli.Cli { weeks as "WEEK" }

// The message starts with the name of the file.
type BadWeek { message: Text }

fn plan_file(file: cli.File, tally: Tally) -> Plan {
  source = io.read(file.path())
  week = json.decode_strict<Week>(source) catch e { fail BadWeek { message: "{file.text()}: {e}" } }

  netball.plan(week, tally) catch mistake { fail BadWeek { message: "{file.text()}: {mistake}" } }
}

fn reports(options: Options) -> Text {
  var tally = Tally {}, pages = List<Text>()
  for i, file in options.weeks {
    plan = plan_file(file, tally)
    if options.all or i == options.weeks.size - 1 { pages.push(report.text(plan)) }
    tally = plan.tally
  }

  pages.join("\n")
}

fn main() -> u8 {
  options = cli.read<Options>("netball") catch e { return cli.report(e) }
  output = reports(options) catch e {
    return match e {
      BadWeek(bad) => io.report(1, "netball: {system.unquoted_line(bad.message)}")
      io.Error(reason) => io.report(2, "netball: {reason}")
    }
  }

  io.write_stdout(output) catch e { return io.report(3, "netball: output was lost: {e}") }

  0
}
