test "Dubai's day begins at 20:00 UTC" {
  before_midnight = minute_of(time.parse("2027-03-01T19:59:59Z") else never)
  expect "{date_of(before_midnight)}" == "2027-03-01"
  expect before_midnight + 1 == midnight(Date.of(2027, 3, 2) else never)
}

test "weekdays agree with the calendar" (date: Date) {
  expect Int(weekday_of(date.day_number())) + 1 == date.weekday()
}

test "spans that only touch don't overlap" {
  morning = Span { start: 480, end: 540 }
  expect not morning.overlaps(Span { start: 540, end: 600 })
  expect morning.overlaps(Span { start: 539, end: 600 })
  expect not morning.overlaps(Span { start: 500, end: 500 })
}

test "every minute has a date" {
  expect "{date_of(first_minute)} {date_of(last_minute)}" == "0000-01-01 9999-12-31"
}
