// Plans seasons of small weeks, and holds each plan against the model.
import json
import random
import ./booking { Booking, Purpose }
import ./court_time { CourtTime }
import ./drawn/full_weeks { full_week }
import ./drawn/seasons { Season, each_week_of_season, each_week_with_ledger, seasons }
import ./drawn/small_weeks { week_of_narrow_requests, with_renamings }
import ./models/granting {
  essential_wishes, extras_due, grant_in_order, in_kind, keep_in_order, make_ups_due, stage,
}
import ./models/ledger { Entry, Ledger, amount, entry, session_of }
import ./models/missing_out { true_reason }
import ./models/uses {
  Use, as_use, essentials, fits, is_essential, possible_uses, practice_uses, practices, rank_of,
  suitable_regulars, uses,
}
import ./netball { Plan, plan }
import ./plans { undated_tally }
import ./regulars { Move }
import ./report
import ./samples
import ./tally { Statement, Tally }
import ./week { Team, Week }

fn without(all: [Use], position: Size) -> List<Use> { all[..position] + all[position + 1..] }

test "every booking fits the model, and a court is halved only if it's shared" {
  each_week_of_season(each(0..seasons), each(Season.all), (planned, _) => {
    week = planned.timetable.week
    all = uses(planned)
    bookings = planned.timetable.bookings
    for i, booking in bookings {
      expect possible_uses(week, booking.purpose).any(use => use.is_in(booking.slot))
      expect fits(week, all[i], without(all, i))
      expect (booking.portion == :whole)
        == (bookings.count(other => other.slot == booking.slot) == 1)
    }
  })
}

// A booking could go to any use that `may_move_to` allows.
fn expect_no_better_court_is_empty(planned: Plan, may_move_to: fn(Booking, Use) -> Bool) {
  week = planned.timetable.week
  bookings = planned.timetable.bookings
  for booking in bookings {
    purpose = booking.purpose
    others = bookings
      .filter(other => other.purpose != purpose and stage(other.purpose) <= stage(purpose))
      .map(other => as_use(week, other))
    held_rank = as_use(week, booking).rank(week, purpose) else panic("it was asked for")
    for use in possible_uses(week, purpose).filter(use => may_move_to(booking, use)) {
      if others.any(other => use.is_on_court_with(other)) or not fits(week, use, others) {
        continue
      }

      is_busy_day = others.any(other => other.day == use.day and other.teams == use.teams)
      if purpose is :extra(_, _) and is_busy_day { continue }
      expect booking.portion == :whole

      // For a make-up, the light that's owed counts for more than the rank.
      rank = use.rank(week, purpose) else panic("it was asked for")
      expect (-in_kind(planned, purpose, use), rank)
        >= (-in_kind(planned, purpose, as_use(week, booking)), held_rank)
    }
  }
}

// The last season has a match whose periods overlap.
test "nobody has half a court, or a later choice, while a court that they'd rather have is empty" {
  seed = each(List.filled_by(seasons, seed => seed) + [1280])
  each_week_of_season(seed, :varied, (planned, _) => {
    expect_no_better_court_is_empty(planned, (_, _) => true)
  })
}

fn expect_no_better_court_is_empty_around_regulars(planned: Plan, before: Ledger) {
  week = planned.timetable.week
  expect_no_better_court_is_empty(planned, (booking, use) => {
    :basic(number) = booking.purpose else return true
    held = as_use(week, booking).start()
    not week.keep_slots or before.regular_of(week.teams[number]) != held or use.start() == held
  })
}

test "nobody is left with a better court empty, unless it's to stay in their regular slot" {
  each_week_with_ledger(each(0..seasons), :settled, (planned, before, _) => {
    expect_no_better_court_is_empty_around_regulars(planned, before)
  })
}

// This goes beyond the claim, since it doesn't matter here which practice is called the second.
test "a team with several practices can't give up any of them to a team with none" {
  each_week_of_season(each(0..seasons), each(Season.all), (planned, _) => {
    week = planned.timetable.week
    all = uses(planned)
    for number, waiting in week.teams {
      if practices(all, waiting.name) > 0 { continue }
      for i, held in all {
        if held.teams is not [_] or practices(all, held.teams[0].name) < 2 { continue }
        expect not practice_uses(week, number).any(use => fits(week, use, without(all, i)))
      }
    }
  })
}

test "no court stands empty while a team could have another practice on it" {
  each_week_of_season(each(0..seasons), each(Season.all), (planned, _) => {
    week = planned.timetable.week
    all = uses(planned)
    for number, team in week.teams {
      if practices(all, team.name) >= team.practices { continue }
      for use in practice_uses(week, number) {
        expect all.any(other => use.is_on_court_with(other))
          or all.any(other => other.day == use.day and other.teams == [team])
          or not fits(week, use, all)
      }
    }
  })
}

test "entering rain never changes the timetable that it fell on" {
  each_week_of_season(each(0..seasons), each(Season.all), (planned, tally) => {
    published = plan(Week { ..planned.timetable.week, rain: [] }, tally)
    expect published.timetable.bookings == planned.timetable.bookings
  })
}

test "the tally and its statements match the model's count of each minute lost and made up" {
  each_week_with_ledger(each(0..seasons), each(Season.all), (planned, before, after) => {
    week = planned.timetable.week
    expect planned.statements.map(statement => statement.team) == week.teams.map(team => team.name)
    for number, team in week.teams {
      statement = planned.statements[number]
      expect entry(week, planned.timetable.bookings, team) == Entry {
        practised: amount(statement.practised),
        made_up: amount(statement.made_up),
        rain: amount(statement.rain),
        credited: amount(statement.credited),
      }

      expect amount(statement.brought_forward) == before.of(team).owed
      expect amount(statement.owed) == after.of(team).owed
      expect statement.displaced.minutes() == 0 or practices(uses(planned), team.name) == 0
    }

    // This takes in the teams that were left out of the week.
    expect planned.tally.accounts.keys() == after.records.keys()
    for name, account in planned.tally.accounts {
      expect amount(account.owed) == after.records[name].owed
      expect amount(account.practised) == after.records[name].practised
    }
  })
}

test "when there aren't enough sessions, they go to the teams whose turn it is" {
  each_week_with_ledger(each(0..seasons), :varied, (planned, before, _) => {
    week = planned.timetable.week
    booked = planned.timetable.bookings.map(booking => booking.purpose)
    expect Set.of(booked.filter(purpose => is_essential(purpose)))
      == grant_in_order(week, essential_wishes(week, before.turns(week)))
  })
}

// The order only shows in a timetable when sessions are short, so this has each pair compete.
test "of any two teams, a lone slot in the next week goes to the one whose turn it is" {
  each_week_with_ledger(each(0..seasons), :varied, (planned, _, after) => {
    week = planned.timetable.week
    tally = undated_tally(planned)
    rivals = week.teams.map(side => Team { ..samples.team(side.name), players: side.players })
    for i, first in rivals {
      for second in rivals[i + 1..] {
        contest = Week { ..samples.owls_and_swifts(), teams: [first, second], values: week.values }
        expect plan(contest, tally).timetable.has(:basic(after.turns(contest)[0]))
      }
    }
  })
}

fn expect_true_reasons(planned: Plan) {
  var expected = List<(Text, Text)>()
  for number, team in planned.timetable.week.teams {
    if team.practices > 0 and practices(uses(planned), team.name) == 0 {
      expected.push((team.name, true_reason(planned, number)))
    }
  }

  expect planned.teams_without_practice().map(((name, reason)) => (name, "{reason.message}"))
    == expected
}

test "each team with no practice is listed, with the reason that the model finds" {
  each_week_of_season(each(0..seasons), :varied, (planned, _) => expect_true_reasons(planned))
}

test "the reason for having no practice is true when a request has only minutes to spare" {
  expect_true_reasons(plan(week_of_narrow_requests(u32(each(0..2000)))))
}

// Where each one goes is left to the plan, so every round starts from the plan's earlier rounds.
test "round by round, make-ups and then extras go to the teams that the model gives them to" {
  each_week_with_ledger(each(0..seasons), each(Season.all), (planned, before, _) => {
    week = planned.timetable.week
    bookings = planned.timetable.bookings
    var earlier = essentials(planned)
    for is_make_up in [true, false] {
      var round = 1
      loop {
        due = if is_make_up {
          make_ups_due(week, before, earlier, round)
        } else {
          extras_due(week, before, earlier, round)
        }

        if due.is_empty() { break }
        given = bookings.filter(booking => due.has(booking.purpose))
        expect Set.of(given.map(booking => booking.purpose)) == due
        earlier += given
        round += 1
      }
    }

    expect earlier.size == bookings.size
  })
}

// This compares two real plans, so it doesn't depend on how the code or the model ranks the light.
test "a team that has the courts to itself gets the same make-ups, whether or not it would share" {
  each_week_of_season(each(0..seasons), :varied, (planned, tally) => {
    week = Week { ..planned.timetable.week, fixtures: [], credits: [] }
    for team in week.teams {
      willing = plan(Week { ..week, teams: [Team { ..team, shares: true }] }, tally)
      unwilling = plan(Week { ..week, teams: [Team { ..team, shares: false }] }, tally)
      expect willing.timetable.bookings == unwilling.timetable.bookings
    }
  })
}

test "nothing is moved or halved for an extra, and no match or basic session for a make-up" {
  each_week_of_season(each(0..seasons), each(Season.all), (planned, tally) => {
    var week: Week = planned.timetable.week
    for edit team in week.teams { team.practices = min(team.practices, 1) }
    bookings = planned.timetable.bookings
    expect plan(week, tally).timetable.bookings
      == bookings.filter(booking => booking.purpose is not :extra(_, _))

    var debt_free = copy tally
    for _, edit account in debt_free.accounts { account.owed = CourtTime {} }
    expect plan(week, debt_free).timetable.bookings == essentials(planned)
  })
}

test "a week and a tally read back from JSON as they were written" {
  each_week_of_season(each(0..30), each(Season.all), (planned, _) => {
    expect json.decode_strict<Tally>(json.encode(planned.tally)) == planned.tally
    week: Week = planned.timetable.week
    expect json.decode_strict<Week>(json.encode(week)) == week
  })
}

fn without_regulars(week: Week) -> Week {
  Week { ..week, keep_slots: false, teams: week.teams.map(team => Team { ..team, regular: none }) }
}

fn expect_regulars_cost_nothing(planned: Plan, tally: Tally) {
  week = planned.timetable.week
  usual = plan(without_regulars(week), tally)
  expect Set.of(essentials(planned).map(booking => booking.purpose))
    == Set.of(essentials(usual).map(booking => booking.purpose))
  expect planned.statements.map(statement => statement.displaced)
    == usual.statements.map(statement => statement.displaced)
  expect planned.teams_without_practice() == usual.teams_without_practice()
  for played in essentials(planned).filter(booking => booking.teams.size == 2) {
    expect essentials(usual).any(other => {
      other.purpose == played.purpose and rank_of(week, played) <= rank_of(week, other)
    })
  }
}

test "regular slots change nothing about who plays, who practises and who is displaced" {
  each_week_of_season(each(0..seasons), :settled, (planned, tally) => {
    expect_regulars_cost_nothing(planned, tally)
  })
}

// In week 7, among others, the search finds room for everyone only the first time.
test "in a full week, regular slots that are entered cost no match, session or better court" {
  seed = u32(each(0..100))
  var rng = random.new(seed), week = Week { ..full_week(seed), keep_slots: true }
  for number in 0..week.teams.size {
    if rng.below(8) == 0 {
      week.teams[number].regular = rng.choice(suitable_regulars(week, number))
    }
  }

  // Owls leave their first choice for their regular slot, so Swifts should move up.
  saturday = [samples.request(:sat, "17:00", "20:00")]
  week.courts.push(samples.court("Yard 1", [:sat], "17:00", "20:00"))
  week.teams += [
    Team { ..samples.team("Owls", saturday), regular: samples.regular(:sat, "19:00", "Yard") },
    samples.team("Swifts", [samples.request(:sat, "17:00", "18:00")] + saturday),
  ]

  planned = plan(week)
  expect_regulars_cost_nothing(planned, Tally {})
  expect_no_better_court_is_empty_around_regulars(planned, Ledger {})
  all = uses(planned)
  for i, booking in planned.timetable.bookings {
    expect (booking.portion == :whole)
      == not without(all, i).any(use => use.is_on_court_with(all[i]))
  }
}

test "a week that doesn't keep slots is planned as if none were remembered" {
  each_week_of_season(each(0..seasons), :settled, (planned, tally) => {
    var forgetful = copy tally
    for _, edit account in forgetful.accounts { account.regular = none }
    week = without_regulars(planned.timetable.week)
    expect report.text(plan(week, tally)) == report.text(plan(week, forgetful))
  })
}

test "the teams that are in their regular slots are those that the model keeps there" {
  var tally = Tally {}
  each_week_with_ledger(each(0..seasons), each(Season.settled, :renaming), (planned, before, _) => {
    week = planned.timetable.week
    usual = plan(without_regulars(week), tally)
    tally = undated_tally(planned)
    if not week.keep_slots { return }

    wishes = Map.of(essentials(usual), held => {
      (
        held.purpose,
        possible_uses(week, held.purpose).filter(use => {
          held.teams.size == 1
            or (use.rank(week, held.purpose) is some(rank) and rank <= rank_of(week, held))
        }),
      )
    })

    turns = before.turns(week).filter(number => wishes.has(:basic(number)))
    order = turns.filter(number => week.teams[number].regular is not none)
      + turns.filter(number => week.teams[number].regular is none)
    regulars =
      order.filter_map(number => (Purpose.basic(number), try before.regular_of(week.teams[number])))
    staying = order.filter(number => {
      session_of(week, planned.timetable.bookings, number) == before.regular_of(week.teams[number])
    })

    expect Set.of(staying.map(number => Purpose.basic(number)))
      == keep_in_order(week, wishes, regulars)
  })
}

test "the regular slots that are remembered, and the moves that are listed, match the model's" {
  each_week_with_ledger(
    each(0..seasons),
    each(Season.settled, :renaming),
    (planned, before, after) => {
      week = planned.timetable.week
      var moves = List<Move>()
      for number, team in week.teams {
        from = before.regular_of(team) else continue
        to = session_of(week, planned.timetable.bookings, number) else continue
        if week.keep_slots and from != to {
          moves.push(Move { team: team.name, from, to, is_permanent: after.of(team).regular == to })
        }
      }

      expect planned.moves() == moves
      for name, record in after.records {
        expect planned.tally.regular_slot(name) == record.regular
      }
    },
  )
}

// This compares two real seasons, so it doesn't depend on what the code or the model carries over.
test "a season in which teams are renamed is the same as one in which they aren't, but for names" {
  seed = each(0..seasons)
  var rng = random.new(u32(seed)), names = Map<Text, Text>(), tally = Tally {}
  each_week_of_season(seed, each(Season.varied, :settled), (usual, _) => {
    planned = plan(with_renamings(edit rng, edit names, usual.timetable.week), tally)
    tally = undated_tally(planned)
    expect planned.timetable.bookings.map(booking => Booking { ..booking })
      == usual.timetable.bookings.map(booking => {
        Booking { ..booking, teams: booking.teams.map(name => names[name]) }
      })

    expect planned.statements == usual.statements.map(statement => {
      team = names[statement.team]
      Statement { ..statement, team, moved: statement.moved.map(move => Move { ..move, team }) }
    })

    expect planned.tally.accounts.map((name, account) => (name, account))
      == usual.tally.accounts.map((name, account) => (names[name], account))
  })
}
