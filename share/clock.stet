// The tower's clock. Dubai is four hours ahead of UTC all year, so every day is as long as the
// next, and a time can be a plain count of minutes.
import time { Date, TimeOfDay }

pub const minutes_per_day = 24 * 60
const minutes_ahead_of_utc = 4 * 60

// Minutes are counted from when 1970 began in Dubai. These are the ends of the years 0 to 9999, so
// each Minute has a Date.
const first_minute = -719_528 * minutes_per_day
pub const last_minute = 2_932_897 * minutes_per_day - 1

pub type Minute = Int where first_minute <= it <= last_minute

pub type ClockTime = TimeOfDay where it.second == 0 and it.ms == 0, "Enter hours and minutes."

// In the order of `Date.weekday`.
pub table Weekday | short: Str {
  monday          | "Mon"
  tuesday         | "Tue"
  wednesday       | "Wed"
  thursday        | "Thu"
  friday          | "Fri"
  saturday        | "Sat"
  sunday          | "Sun"
}

pub type Weekdays = List<Weekday> where 1 <= it.size <= 7, "Choose at least one day."

// It includes the minute `start`, but not the minute `end`.
pub data Span { start: Int, end: Int }

pub fn Span.has(self, minute: Int) -> Bool { @start <= minute < @end }

pub fn Span.overlaps(self, other: Span) -> Bool { max(@start, other.start) < min(@end, other.end) }

pub fn minute_of(moment: Moment) -> Minute {
  (moment.ms().floor_div(60_000) + minutes_ahead_of_utc).clamp(first_minute, last_minute)
}

// Days are counted as `Date.day_number` counts them.
pub fn day_of(minute: Int) -> Int { minute.floor_div(minutes_per_day) }

pub fn date_of(minute: Int) -> Date {
  claim midnight(result) <= minute < midnight(result) + minutes_per_day

  Date.from_day_number(day_of(minute))
}

pub fn midnight(date: Date) -> Minute { date.day_number() * minutes_per_day }

pub fn since_midnight(time: ClockTime) -> Int { time.hour * 60 + time.minute }

pub fn at(date: Date, time: ClockTime) -> Minute { midnight(date) + since_midnight(time) }

pub fn clock_time(hour: Int, minute: Int = 0) -> ClockTime {
  TimeOfDay { hour, minute, second: 0, ms: 0 }
}

// Day 0 was a Thursday.
pub fn weekday_of(day: Int) -> Weekday { Weekday.all[(day.floor_mod(7) + 3) % 7] }
