// Short ways to write the values that tests need.
import time { Date }
import ./clock { Span, Time, Weekday }

pub fn at(text: Str) -> Time { Time.read(text) else panic("a test's time is well formed") }

// A day in the sample week, which starts on Monday 1 March 2027.
pub fn date_of(day: Weekday) -> Date { Date { year: 2027, month: 3, day: 1 + Int(day) } }

pub fn span(day: Weekday, from: Str, until: Str) -> Span {
  Span { date: date_of(day), from: at(from), until: at(until) }
}
