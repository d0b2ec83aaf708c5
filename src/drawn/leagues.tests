// Draws weekends that are about full of matches of one kind.
import random
import ../clock { Time, Weekday }
import ../samples { at, court, date_of, fixture, period, team, week_of }
import ../week { Court, Fixture, Opening, Period, Team, Week }

// A weekend's league, and how many of its matches Park's courts hold.
pub data League { week: Week, room: Size }

fn minute(minutes: Int) -> Time { Time { minutes } }

// Some courts have a break, are open on both days, or have no lights.
fn weekend_court(edit rng: random.Rng, name: Str) -> Court {
  days: List<Weekday> = if rng.below(6) == 0 { [:sat, :sun] } else { [:sat] }
  from = minute(540 + 10 * rng.below(4))
  until = minute(780 + 10 * rng.below(19))
  open: List<Opening> = if rng.below(4) == 0 {
    [Opening { days, from, until: at("11:50") }, Opening { days, from: at("12:05"), until }]
  } else {
    [Opening { days, from, until }]
  }

  Court { name, venue: name.cut(' ').0, lit: rng.below(4) > 0, open }
}

// How many matches fit end to end, if no two of the periods overlap.
fn room_on(week: Week, listed: Court, periods: [Period], minutes: Int) -> Int {
  listed.open.sum(hours => periods.sum(asked => {
    if not hours.days.any(day => date_of(day) == asked.date) { return 0 }
    dark = if listed.lit { at("24:00") } else { week.sunsets[asked.date] }
    until = min(min(hours.until.minutes, asked.until.minutes), dark.minutes)
    max(until - max(hours.from.minutes, asked.from.minutes), 0) / minutes
  }))
}

// The matches are all alike, and there are about as many as Park holds. The teams share coaches,
// which makes any court at Hill hard to use, and a few of them want to practise.
pub fn weekend_league(edit rng: random.Rng) -> League {
  var week =
    week_of(List.filled_by(rng.between(2, 7), n => weekend_court(edit rng, "Park {n}")), [])
  week.practice_minutes = [60, 60, 45, 90][rng.below(4)]
  week.travel_minutes = 30 * rng.below(3)
  for _, edit sunset in week.sunsets { sunset = at("14:40") }

  minutes = [25, 35, 40, 45, 50, 70, 75][rng.below(7)]
  whens: List<List<Period>> = [
    [],
    [Period { date: date_of(:sat) }],
    [period(:sat, "09:25", "15:10")],
    [
      period(:sun, "10:00", "24:00"),
      period(:sat, "12:30", "16:00"),
      period(:sat, "08:00", "12:30"),
    ],
  ]
  when = whens[rng.below(whens.size)]
  periods = if when.is_empty() { week.dates().map(date => Period { date }) } else { when }
  room = Size(week.courts.sum(listed => room_on(week, listed, periods, minutes)))
  for n in 0..room + rng.between(-2, 2) {
    week.fixtures.push(Fixture { ..fixture("Home {n}", "Away {n}", when), minutes })
    week.teams += ["Home {n}", "Away {n}"].map(name => Team {
      ..team(name),
      coaches: week.coaches.filter(_ => rng.below(3) > 0),
      practices: if rng.below(40) == 0 { 1 } else { 0 },
    })
  }

  if rng.below(3) == 0 {
    week.courts.insert(0, court("Hill 1", [:sat], "10:00", "11:30"))
  }

  League { week, room }
}
