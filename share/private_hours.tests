import ./clock { clock_time }
import ./tower { Strip }

const n2 = Strip { side: :north, number: 2 }
const e1 = Strip { side: :east, number: 1 }
const corner = Apartment { number: "501", floor: 5, strips: [n2, e1] }

// The 1st is a Monday.
fn march(day: Int) -> Date { Date.of(2027, 3, day) else never }

// Whether the hours stop a cradle that would be at the corner's floor for six minutes from then.
fn stop(hours: PrivateHours, day: Int, hour: Int, minute: Int, strip: Strip = n2) -> Bool {
  start = clock.at(march(day), clock_time(hour, minute)) - 30
  intrudes(Stage { strip, top: 10, bottom: 1, start, minutes_per_floor: 6 }, corner, hours, 0)
}

test "hours stop a cradle that overlaps them by a minute, but not one that only touches them" {
  hours = PrivateHours.once(march(2), clock_time(9), clock_time(10))
  expect not stop(hours, 2, 8, 54) and stop(hours, 2, 8, 55)
  expect stop(hours, 2, 9, 59) and not stop(hours, 2, 10, 0)
  expect not stop(hours, each(1, 3, 9), 9, 30)
}

test "hours cover both sides of a corner apartment, and no other strip" {
  hours = PrivateHours.once(march(2), clock_time(9), clock_time(10))
  expect stop(hours, 2, 9, 30, strip: each(n2, e1))
  expect not stop(hours, 2, 9, 30, strip: Strip { side: :north, number: 1 })
}

test "repeating hours keep to their weekdays, from their first day through their last" {
  hours = PrivateHours {
    first_day: march(2),
    last_day: march(15),
    weekdays: [:thursday, :monday],
    from: clock_time(9),
    to: clock_time(10),
  }

  expect List.filled_by(31, i => i + 1).filter(day => stop(hours, day, 9, 30)) == [4, 8, 11, 15]
}

test "a night's hours run into the next morning, and midnight to midnight is a whole day" {
  night = PrivateHours.once(march(2), clock_time(22), clock_time(10))
  expect not stop(night, 2, 9, 0) and stop(night, 2, 23, 0)
  expect stop(night, 3, 9, 59) and not stop(night, 3, 10, 0)

  all_day = PrivateHours.once(march(2), clock_time(0), clock_time(0))
  expect stop(all_day, 1, 23, 55) and stop(all_day, 2, 23, 59) and not stop(all_day, 3, 0, 0)
}

test "a cradle that has gone by intrudes on nothing" {
  hours = PrivateHours.once(march(2), clock_time(9), clock_time(10))
  start = clock.at(march(2), clock_time(9))
  stage = Stage { strip: n2, top: 10, bottom: 1, start, minutes_per_floor: 6 }
  expect intrudes(stage, corner, hours, start + 35)
  expect not intrudes(stage, corner, hours, start + 36)
}

test "weekly hours that have just ended are next in a week" {
  hours = PrivateHours {
    ..PrivateHours.once(march(2), clock_time(9), clock_time(10)),
    last_day: none,
  }

  ends = clock.at(march(9), clock_time(10))
  expect hours.next_span(ends - 1)?.end == ends
  expect hours.next_span(ends)?.start == clock.at(march(16), clock_time(9))
}

type MarchDay = Int where 1 <= it <= 31
type Hour = Int where 0 <= it <= 23

// Hours that have no next stretch are deleted, so this searches much further than `next_span` does.
test "hours are only over when no stretch is left" (
  first: MarchDay,
  last: MarchDay?,
  weekdays: Weekdays,
  from: Hour,
  to: Hour,
  today: MarchDay,
  hour: Hour,
) {
  hours = PrivateHours {
    first_day: march(first),
    last_day: last.map(day => march(day)),
    weekdays,
    from: clock_time(from),
    to: clock_time(to),
  }

  now = clock.at(march(today), clock_time(hour))
  stretches = List.filled_by(90, i => hours.span_on(march(1).day_number() + i))
  expect hours.next_span(now) == stretches.first_where(it => it.start < it.end and now < it.end)
}
