// Times of day, and stretches of one day. All of them are on the association's own clock.
pub module

import json { Json }
import time { Date }

pub const minutes_per_day = 1440

pub type Minutes = Int where 0 <= it <= minutes_per_day

// A time from 00:00 to 24:00, as the minutes since midnight.
pub data Time { minutes: Minutes }

pub const start_of_day: Time = Time { minutes: 0 }
pub const end_of_day: Time = Time { minutes: minutes_per_day }

pub Time is Shown {
  fn text(self) -> Text {
    "{(@minutes / 60).zero_pad(2)}:{(@minutes % 60).zero_pad(2)}"
  }
}

pub Time is FromText {
  misfit = "must be a time such as 17:30"

  fn read(text: Str) -> Time? {
    (hour_digits, some(minute_digits)) = text.cut(':') else return none
    if hour_digits.size > 2 or minute_digits.size != 2 { return none }
    hour = try hour_digits.parse_digits(10)
    minute = try minute_digits.parse_digits(10)
    if minute >= 60 { return none }
    Time { minutes: try Minutes.of(Int(hour) * 60 + Int(minute)) }
  }
}

// The cases are in the order of `Date.weekday`.
pub table Weekday | title: Str {
  mon             | "Monday"
  tue             | "Tuesday"
  wed             | "Wednesday"
  thu             | "Thursday"
  fri             | "Friday"
  sat             | "Saturday"
  sun             | "Sunday"
}

pub fn weekday(date: Date) -> Weekday { Weekday.all[date.weekday() - 1] }

// A stretch of one day, which includes its first minute and stops just before `until`.
pub data Span is Json { date: Date, from: Time, until: Time }

pub fn Span.minutes(self) -> Int { @until.minutes - @from.minutes }

pub fn Span.is_within(self, from: Time, until: Time) -> Bool {
  from.minutes <= @from.minutes and @until.minutes <= until.minutes
}

pub fn Span.overlaps(self, other: Span) -> Bool { @is_closer_than(0, other) }

// Whether the two spans overlap, or have less than `gap` between them.
pub fn Span.is_closer_than(self, gap: Minutes, other: Span) -> Bool {
  @date == other.date
    and @from.minutes < other.until.minutes + gap
    and other.from.minutes < @until.minutes + gap
}

// Lays as many spans of this length as fit end to end, from this one's start.
pub fn Span.divide(self, length: Minutes) -> List<Span> {
  require length > 0

  var parts = List<Span>(), from = @from
  while from.minutes + length <= @until.minutes {
    until = Time { minutes: from.minutes + length }
    parts.push(Span { date: @date, from, until })
    from = until
  }

  parts
}
