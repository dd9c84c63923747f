// Times and lists as people read them. The server's refusals use these too, so they match the page.
import time { Date }
import ./clock
import ./clock { Span }
import ./tower { Strip }

// As in "2 h 8 min".
pub fn duration(minutes: Int) -> Text {
  match (minutes / 60, minutes % 60) {
    (0, _) => "{minutes} min"
    (hours, 0) => "{hours} h"
    (hours, rest) => "{hours} h {rest} min"
  }
}

expect duration(45) == "45 min" and duration(120) == "2 h" and duration(128) == "2 h 8 min"

// As in "09:05".
pub fn time_at(minute: Int) -> Text {
  since_midnight = minute.floor_mod(clock.minutes_per_day)
  "{(since_midnight / 60).zero_pad(2)}:{(since_midnight % 60).zero_pad(2)}"
}

pub fn times(span: Span) -> Text { "{time_at(span.start)}–{time_at(span.end)}" }

pub fn weekday(date: Date) -> Text { clock.weekday_of(date.day_number()).short }

pub fn day_of_month(date: Date) -> Text { "{date.day} {time.month_names[date.month - 1][..3]}" }

// As in "2 Mar 2027".
pub fn full_date(date: Date) -> Text { "{day_of_month(date)} {date.year}" }

// As in "Tue 2 Mar".
pub fn day(date: Date) -> Text { "{weekday(date)} {day_of_month(date)}" }

// As in "Tue 2 Mar, 09:05–09:11".
pub fn day_and_times(span: Span) -> Text { "{day(clock.date_of(span.start))}, {times(span)}" }

// As in "Tue 2 Mar, 09:05".
pub fn day_and_time(minute: Int) -> Text { "{day(clock.date_of(minute))}, {time_at(minute)}" }

// As `day_and_times`, or if it ends on another day, as in "Fri 5 Mar, 15:30 to Mon 8 Mar, 08:42".
pub fn days_and_times(span: Span) -> Text {
  if clock.day_of(span.start) == clock.day_of(span.end) { return day_and_times(span) }
  "{day_and_time(span.start)} to {day_and_time(span.end)}"
}

// As in "Floors 10–8".
pub fn floors(top: Int, bottom: Int) -> Text {
  if top == bottom { "Floor {top}" } else { "Floors {top}–{bottom}" }
}

// As in "north window (N2)".
pub fn window(strip: Strip) -> Text { "{strip.side.name} window ({strip})" }

pub fn last_cleaned(days_ago: Int?) -> Text {
  match days_ago {
    none => "No cleaning recorded"
    some(0) => "Cleaned today"
    some(1) => "Cleaned yesterday"
    some(days) => "Cleaned {days} days ago"
  }
}

// As in "N2, S1 and N1".
pub fn all_of(names: [Text]) -> Text {
  if names.size < 2 { return names.join("") }
  "{names[..names.size - 1].join(", ")} and {names[names.size - 1]}"
}
