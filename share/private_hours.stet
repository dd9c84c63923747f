// Hours when a resident doesn't want the cradle outside, and whether a descent intrudes on them.
import json { Json }
import time { Date }
import ./apartment { Apartment }
import ./clock
import ./clock { ClockTime, Span, Weekdays, minutes_per_day }
import ./descent { Descent }

// They begin at `from` on each of `weekdays`, from the first day to the last, if there is one. If
// `to` isn't later than `from`, they end on the next day.
pub data PrivateHours {
  first_day: Date,
  last_day: Date?,
  weekdays: Weekdays,
  from: ClockTime,
  to: ClockTime,
}

// A resident sets all of it.
pub PrivateHours is Json

pub fn PrivateHours.once(day: Date, from: ClockTime, to: ClockTime) -> PrivateHours {
  weekday = clock.weekday_of(day.day_number())
  PrivateHours { first_day: day, last_day: day, weekdays: [weekday], from, to }
}

fn PrivateHours.begin_on(self, day: Int) -> Bool {
  is_over = @last_day is some(last) and day > last.day_number()
  day >= @first_day.day_number() and not is_over and @weekdays.has(clock.weekday_of(day))
}

// What the hours mean, a minute at a time.
pub spec fn PrivateHours.cover(self, minute: Int) -> Bool {
  (day, time) = (minute.floor_div(minutes_per_day), minute.floor_mod(minutes_per_day))
  (from, to) = (clock.since_midnight(@from), clock.since_midnight(@to))
  if from < to {
    @begin_on(day) and from <= time < to
  } else {
    (@begin_on(day) and from <= time) or (@begin_on(day - 1) and time < to)
  }
}

// The stretch that begins on this day. It's empty if none does.
pub fn PrivateHours.span_on(self, day: Int) -> Span {
  midnight = day * minutes_per_day
  if not @begin_on(day) { return Span { start: midnight, end: midnight } }
  (from, to) = (clock.since_midnight(@from), clock.since_midnight(@to))
  Span { start: midnight + from, end: midnight + if from < to { to } else { to + minutes_per_day } }
}

// The first stretch that isn't over by `now`, if there is one.
pub fn PrivateHours.next_span(self, now: Int) -> Span? {
  first = max(@first_day.day_number(), clock.day_of(now) - 1)
  for day in first..=first + 8 {
    span = @span_on(day)
    if span.end > max(span.start, now) { return span }
  }

  none
}

fn PrivateHours.touch(self, span: Span) -> Bool {
  require span.end - span.start <= minutes_per_day
  claim result == any minute: Int { span.has(minute) and @cover(minute) }

  day = clock.day_of(span.start)
  @touch_from(day - 1, span) or @touch_from(day, span) or @touch_from(day + 1, span)
}

fn PrivateHours.touch_from(self, day: Int, span: Span) -> Bool {
  claim if result { @cover(max(@span_on(day).start, span.start)) }

  @span_on(day).overlaps(span)
}

// Whether there's a minute, at `now` or later, when the cradle is outside this home in these hours.
pub spec fn clash(descent: Descent, home: Apartment, hours: PrivateHours, now: Int) -> Bool {
  claim if result { home.strips.has(descent.strip) }

  any minute: Int {
    minute >= now and descent.is_outside(home, minute) and hours.cover(minute)
  }
}

pub fn intrudes(descent: Descent, home: Apartment, hours: PrivateHours, now: Int) -> Bool {
  claim result == clash(descent, home, hours, now)

  if not home.strips.has(descent.strip) or home.floor > descent.floors { return false }
  pass = descent.pass(home.floor)
  hours.touch(Span { start: max(pass.start, now), end: pass.end })
}
