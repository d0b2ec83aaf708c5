// Carries a renamed team's account over to its new name.
import ./bookkeeping { follows_renamings }
import ./consistency { has_sound_old_names }
import ./tally { Account, Tally }
import ./week { Week }

// The tally that the week starts from, in which each renamed team's account has its new name.
pub fn with_new_names(tally: Tally, week: Week) -> Tally {
  claim if consistency.are_distinct(week.teams.map(team => team.name))
      and has_sound_old_names(week, tally) {
    follows_renamings(week, tally, result)
  }

  claim if week.teams.all(team => team.formerly is none) { identical(result, tally) }

  var renamed = copy tally
  for team in week.teams {
    if team.formerly is some(formerly) { rename(edit renamed, formerly, team.name) }
  }

  renamed
}

// Any account that `to` had is dropped. The rest stay in order, since a report shows that.
fn rename(edit tally: Tally, from: Str, to: Str) {
  claim if from != to and (old tally.accounts).has(from) {
    tally.accounts.get(to) == (old tally.accounts).get(from) and not tally.accounts.has(from)
  }

  claim every other: Text {
    other == from or other == to or tally.accounts.get(other) == (old tally.accounts).get(other)
  }

  var accounts = Map<Text, Account>()
  for name, account in tally.accounts {
    invariant from == to or not accounts.has(from)
    invariant if tally.accounts.has(from) and not _rest.has(from) {
      accounts.get(to) == tally.accounts.get(from)
    }

    invariant every other: Text {
      other == from
        or other == to
        or accounts.get(other) == if _rest.has(other) { none } else { tally.accounts.get(other) }
    }

    if name == from { accounts[to] = account } else if name != to { accounts[name] = account }
  }

  tally.accounts = accounts
}
