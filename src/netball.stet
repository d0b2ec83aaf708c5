// The library's entry point: plans one week, given the tally from the week before.
pub module

import time { Date }
import ./bookkeeping {
  counts_turn, explains, follows_renamings, is_true_to, keeps_every_debt, keeps_place,
  writes_nothing_off,
}
import ./changes { has_same_essentials }
import ./choices
import ./consistency { has_sound_old_names, is_consistent }
import ./court_time { CourtTime }
import ./displacement
import ./dues { may_be_displaced_from }
import ./keeping
import ./mistakes { Mistake }
import ./regulars { Move, accounts_for_regular }
import ./renaming
import ./schedule
import ./search
import ./settling { Settled }
import ./sharing
import ./tally { Statement, Tally }
import ./timetable { Timetable }
import ./week { Fixture, Week }

pub data Plan {
  timetable: Timetable,
  statements: List<Statement>,  // in the order of the week's teams
  tally: Tally,                 // to pass on to the next week
}

// Fails with a Mistake if the week's entries contradict each other or the tally.
pub fn plan(week: Week, tally: Tally = Tally {}) -> Plan fails Mistake {
  // A week is planned unless its entries contradict each other, it has been counted already, the
  // tally is damaged, or a team can't take over the record of its old name.
  claim succeeds
    == (is_consistent(week)
      and not (tally.last_day is some(day) and week.starts <= day)
      and tally.accounts.all((_, account) => account.is_plausible())
      and has_sound_old_names(week, tally))

  // A renamed team carries on from where it was, and no renaming writes off anyone's debt. The
  // claims below are about what happens from there.
  spec before = renaming.with_new_names(tally, week)

  claim if succeeds { follows_renamings(week, tally, before) }
  claim if succeeds { keeps_every_debt(week, tally, before) }

  // So the timetable's promises are about the week that was given.
  claim if succeeds { identical(result.timetable.week, week) }

  // Each team has a true statement, and nothing else changes the tally.
  claim if succeeds {
    result.statements.size == week.teams.size and every number, statement in result.statements {
      name = week.teams[number].name
      statement.team == name
        and is_true_to(result.timetable, statement)
        and explains(statement, before.account(name), result.tally.account(name), week.values)
    }
  }

  claim if succeeds {
    every name: Text {
      week.teams.any(team => team.name == name)
        or result.tally.accounts.get(name) == before.accounts.get(name)
    }
  }

  claim if succeeds {
    every number, statement in result.statements {
      may_be_displaced_from(result.timetable, number, statement.displaced)
    }
  }

  // No lost time drops out of the tally until it has been given back.
  claim if succeeds {
    every statement in result.statements {
      writes_nothing_off(
        result.timetable, before, result.tally, statement.team, statement.displaced,
      )
    }
  }

  // Only a basic session that's mostly dry uses up a team's turn.
  claim if succeeds {
    every number, team in week.teams {
      counts_turn(
        result.timetable,
        number,
        before.account(team.name),
        result.tally.account(team.name),
      )
    }
  }

  // No team loses its place in the queue for a session that was at least half rained off.
  claim if succeeds {
    every booking in result.timetable.bookings {
      if booking.purpose is :basic(_) and dues.is_half_wet(week, booking.slot) {
        every team in booking.teams { keeps_place(before, result.tally, team) }
      }
    }
  }

  // Keeping regular slots neither takes away a match or a basic session, nor adds one.
  claim if succeeds {
    usual = search.book_in_order(Timetable.new(week), schedule.essential_choices(week, before))
    has_same_essentials(usual, result.timetable)
  }

  // Just the moved teams are listed, and a regular slot changes only by hand or "from now on".
  claim if succeeds {
    every number, statement in result.statements {
      name = week.teams[number].name
      accounts_for_regular(
        result.timetable,
        number,
        before.account(name).regular,
        result.tally.account(name).regular,
        statement.moved,
      )
    }
  }

  // So this week can't be counted again.
  claim if succeeds { result.tally.last_day == week.dates().last() }

  mistakes.check_week(week)
  mistakes.check_tally(week, tally)
  opening = renaming.with_new_names(tally, week)

  wanted = schedule.essential_choices(week, opening)
  usual = search.book_in_order(Timetable.new(week), wanted)

  // Regular slots decide only where and when, so who is displaced goes by the usual timetable.
  displaced = displacement.time_lost(usual, opening)
  var timetable = if week.keep_slots {
    keeping.keep_regular_slots(usual, wanted, opening)
  } else {
    usual
  }

  sharing.book_make_ups(edit timetable, opening)
  sharing.book_extras(edit timetable, opening)

  Settled { statements, closing } = settling.settle_week(timetable, opening, displaced)
  Plan { timetable, statements, tally: closing }
}

pub fn Plan.unplaced_fixtures(self) -> List<Fixture> {
  var unplaced = List<Fixture>()
  for number, fixture in @timetable.week.fixtures {
    if not @timetable.has(:fixture(number)) { unplaced.push(fixture) }
  }

  unplaced
}

// The teams whose basic session isn't in their regular slot, in the order of the week's teams.
pub fn Plan.moves(self) -> List<Move> {
  claim every move: Move {
    result.has(move) == @statements.any(statement => statement.moved == move)
  }

  @statements.filter_map(statement => statement.moved)
}

pub table Reason    | message: Str {
  displaced         | "displaced by a match or a closure"
  nothing_suits     | "no open court suits its requests and its curfew"
  all_taken         | "the courts or the people that it needs are busy"
  no_session_starts | "a court is open when it can come, but no session starts then"
}

// The name of each team that wants a practice and has none, and why.
pub fn Plan.teams_without_practice(self) -> List<(Text, Reason)> {
  week = @timetable.week
  slots = choices.practice_slots(week)
  var missed = List<(Text, Reason)>()
  for number, team in week.teams {
    if team.practices == 0 or @timetable.has(:basic(number)) { continue }
    reason: Reason = if @statements[number].displaced.minutes() > 0 {
      :displaced
    } else if not choices.for_practice(week, slots, team, :basic(number)).is_empty() {
      :all_taken
    } else if choices.could_practise_at_some_minute(week, number) {
      :no_session_starts
    } else {
      :nothing_suits
    }

    missed.push((team.name, reason))
  }

  missed
}
