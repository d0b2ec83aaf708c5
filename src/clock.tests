import ./samples { date_of, span }

test "a time reads back as it's printed" (moment: Time) { expect Time.read("{moment}") == moment }

test "a time is hours and minutes, up to midnight" {
  expect Time.read("9:05") == Time { minutes: 545 }
  expect Time.read("24:00") == end_of_day
  expect Time.read(each("", "17", "17:5", "17:60", "24:01", "-1:00", ":30", "17:30:00")) is none
}

test "each date has its weekday" {
  day = each(Weekday.all)
  expect weekday(date_of(day)) == day
}

test weekday {
  Date { year: 2027, month: 1, day: 1 }  => :fri
  Date { year: 2027, month: 8, day: 1 }  => :sun
  Date { year: 2028, month: 2, day: 29 } => :tue
  Date { year: 2100, month: 3, day: 1 }  => :mon
}

test "spans that only touch don't overlap" {
  first = span(:mon, "17:00", "18:00")
  expect first.overlaps(span(:mon, "17:59", "19:00"))
  expect not first.overlaps(span(:mon, "18:00", "19:00"))
  expect not first.overlaps(span(:tue, "17:00", "18:00"))
  expect first.is_closer_than(15, span(:mon, "18:14", "19:00"))
  expect not first.is_closer_than(15, span(:mon, "18:15", "19:00"))
}

test "dividing a span leaves out a short end" {
  expect span(:mon, "16:00", "18:00").divide(45)
    == [span(:mon, "16:00", "16:45"), span(:mon, "16:45", "17:30")]
  expect span(:mon, "23:00", "24:00").divide(60) == [span(:mon, "23:00", "24:00")]
  expect span(:mon, "18:00", "17:00").divide(60).is_empty()
}
