// Whether a stage is in the crew's working time.
import time { Date }
import ../share/clock
import ../share/clock { Span }
import ../share/descent { Stage }
import ../share/slot { Obstacle }
import ../share/tower { Tower }
import ./free_times { is_in_working_time, is_working_minute }

pub fn obstacle(tower: Tower, stage: Stage) -> Obstacle? {
  claim (result is none) == is_in_working_time(tower, stage)

  span = stage.span()
  date = clock.date_of(span.start)
  if not tower.workdays.has(clock.weekday_of(date.day_number())) { return :day_off }
  if span.start < clock.at(date, tower.work_starts) or span.end > clock.at(date, tower.work_ends) {
    prove not is_working_minute(tower, date, span.start)
      or not is_working_minute(tower, date, span.end - 1)
    return :outside_working_hours
  }

  if tower.keeps_midday_break and midday_break(date)?.overlaps(span) == true {
    prove not is_working_minute(tower, date, max(span.start, clock.midnight(date) + 750))
    return :midday_break
  }

  none
}

// The UAE bans work in the sun at these times.
pub fn midday_break(date: Date) -> Span? {
  day_of_year: (Int, Int) = (date.month, date.day)
  if day_of_year < (6, 15) or day_of_year > (9, 15) { return none }
  Span {
    start: clock.at(date, clock.clock_time(12, 30)),
    end: clock.at(date, clock.clock_time(15)),
  }
}
