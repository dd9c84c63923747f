// Hours when a resident doesn't want the cradle outside, and whether a stage intrudes on them.
import json { Json }
import time { Date }
import ./apartment { Apartment }
import ./clock
import ./clock { ClockTime, Minute, Span, Weekdays, minutes_per_day }
import ./descent { Stage }

// They begin at `from` on each of `weekdays`, from the first day to the last, if there is one. If
// `to` isn't later than `from`, they end on the next day.
pub data PrivateHours {
  first_day: Date,
  last_day: Date?,
  weekdays: Weekdays,
  from: ClockTime,
  to: ClockTime,
}

// A resident sets all of it.
pub PrivateHours is Json

pub fn PrivateHours.once(day: Date, from: ClockTime, to: ClockTime) -> PrivateHours {
  spec start = clock.at(day, from)
  spec end = clock.at(day, to) + if start < clock.at(day, to) { 0 } else { minutes_per_day }
  claim every minute: Int { result.cover(minute) == (start <= minute < end) }

  weekday = clock.weekday_of(day.day_number())
  PrivateHours { first_day: day, last_day: day, weekdays: [weekday], from, to }
}

fn PrivateHours.begin_on(self, day: Int) -> Bool {
  is_over = @last_day is some(last) and day > last.day_number()
  day >= @first_day.day_number() and not is_over and @weekdays.has(clock.weekday_of(day))
}

// The rule and the code both call `begin_on`, so this checks it against Stet's own calendar.
pub proof fn begin_on_the_chosen_days(hours: PrivateHours, date: Date) {
  claim hours.begin_on(date.day_number())
    == (hours.first_day <= date
      and (hours.last_day is not some(last) or date <= last)
      and any weekday in hours.weekdays { Int(weekday) + 1 == date.weekday() })
}

// What the hours mean, a minute at a time.
pub spec fn PrivateHours.cover(self, minute: Int) -> Bool {
  (day, time) = (minute.floor_div(minutes_per_day), minute.floor_mod(minutes_per_day))
  (from, to) = (clock.since_midnight(@from), clock.since_midnight(@to))
  if from < to {
    @begin_on(day) and from <= time < to
  } else {
    (@begin_on(day) and from <= time) or (@begin_on(day - 1) and time < to)
  }
}

// The stretch that begins on this day. It's empty if none does.
fn PrivateHours.span_on(self, day: Int) -> Span {
  midnight = day * minutes_per_day
  if not @begin_on(day) { return Span { start: midnight, end: midnight } }
  (from, to) = (clock.since_midnight(@from), clock.since_midnight(@to))
  Span { start: midnight + from, end: midnight + if from < to { to } else { to + minutes_per_day } }
}

// The stretches of these hours that fall on this day, including any from the night before.
pub fn spans_touching(reserved: [PrivateHours], day: Int) -> List<Span> {
  claim every span in result { span.start < span.end }
  claim every minute: Int {
    if clock.day_of(minute) == day {
      (any span in result { span.has(minute) }) == any hours in reserved { hours.cover(minute) }
    }
  }

  var spans = List<Span>()
  for hours in reserved {
    (night_before, own) = (hours.span_on(day - 1), hours.span_on(day))
    if night_before.end > day * minutes_per_day { spans.push(night_before) }
    if own.end > own.start { spans.push(own) }
  }

  spans
}

// Whether they cover no minute from `now` on.
pub spec fn PrivateHours.are_over(self, now: Int) -> Bool {
  opaque

  not any minute: Int { minute >= now and @cover(minute) }
}

// The first stretch that isn't over by `now`, if there is one.
pub fn PrivateHours.next_span(self, now: Minute) -> Span? {
  // Hours that have no next stretch are deleted.
  claim (result is none) == @are_over(now)

  // Up to the stretch's end, they cover just its minutes, so it's the first.
  claim if result is some(span) {
    every minute: Int {
      if now <= minute < span.end { @cover(minute) == span.has(minute) }
    }
  }

  first = max(@first_day.day_number(), clock.day_of(now) - 1)
  for day in first..=first + 8 {
    invariant every earlier in first..day { @has_ended_on(earlier, now) }

    span = @span_on(day)
    if span.end > max(span.start, now) {
      prove @cover(max(span.start, now))
      return span
    }
  }

  prove every day: Int { @has_ended_on(day, now) } by { one_week_is_enough(self, first, day) }
  prove every minute: Int {
    if minute >= now { not @cover(minute) }
  } by {
    prove @has_ended_on(minute.floor_div(minutes_per_day), now)
    prove @has_ended_on(minute.floor_div(minutes_per_day) - 1, now)
  }

  none
}

// Whether the stretch that begins on this day, if any does, is over by `now`.
spec fn PrivateHours.has_ended_on(self, day: Int, now: Int) -> Bool {
  (from, to) = (clock.since_midnight(@from), clock.since_midnight(@to))
  not @begin_on(day) or (if from < to { day } else { day + 1 }) * minutes_per_day + to <= now
}

// Hours that begin on any day after `first` also begin in the week that follows it.
proof fn one_week_is_enough(hours: PrivateHours, first: Int, day: Int) {
  claim if hours.first_day.day_number() <= first < day and hours.begin_on(day) {
    hours.begin_on(first + 1 + (day - first - 1) % 7)
  }
}

fn PrivateHours.touch(self, span: Span) -> Bool {
  require span.end - span.start <= minutes_per_day
  claim result == any minute: Int { span.has(minute) and @cover(minute) }

  day = clock.day_of(span.start)
  @touch_from(day - 1, span) or @touch_from(day, span) or @touch_from(day + 1, span)
}

fn PrivateHours.touch_from(self, day: Int, span: Span) -> Bool {
  claim if result { @cover(max(@span_on(day).start, span.start)) }

  @span_on(day).overlaps(span)
}

// Whether there's a minute, at `now` or later, when the cradle is outside this home in these hours.
pub spec fn clash(stage: Stage, home: Apartment, hours: PrivateHours, now: Int) -> Bool {
  claim if result { home.strips.has(stage.strip) }

  any minute: Int {
    minute >= now and stage.is_outside(home, minute) and hours.cover(minute)
  }
}

pub fn intrudes(stage: Stage, home: Apartment, hours: PrivateHours, now: Int) -> Bool {
  claim result == clash(stage, home, hours, now)

  if not stage.has(home.floor) or not home.strips.has(stage.strip) { return false }
  pass = stage.pass(home.floor)
  hours.touch(Span { start: max(pass.start, now), end: pass.end })
}
