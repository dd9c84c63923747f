// Whether a change to the tower would upset a stage that's booked.
import ../share/clock
import ../share/clock { Minute }
import ../share/descent { Stage }
import ../share/tower { Tower }
import ./cradle
import ./free_times
import ./proved_rules { is_filed }
import ./state { State }
import ./working_day

// Whether going from `was` to `tower` would give a booked stage a plan that the crew can't keep.
// A limit only counts if it's been tightened, so that a misfit that's already saved stops nothing.
// `original_start` is that of the stage's descent.
pub fn upsets(
  db: State,
  was: Tower,
  tower: Tower,
  stage: Stage,
  original_start: Minute,
  now: Minute,
) -> Bool {
  claim if is_filed(db) {
    if result {
      stage.start > now and not free_times.can_be_kept(db, tower, stage, original_start)
    } else {
      stage.start <= now or free_times.still_fits(db, was, db, tower, stage, original_start)
    }
  }

  if stage.start <= now { return false }
  (span, pace, move) = (stage.span(), tower.minutes_per_floor, tower.minutes_to_move)
  is_off_pace = pace != was.minutes_per_floor and pace != stage.minutes_per_floor
  is_too_close = move > was.minutes_to_move
    and cradle.other_uses(db, tower, stage.strip, original_start, now)
      .any(other => cradle.are_too_close(span, other, move))

  is_off_pace or is_too_close or loses_working_time(was, tower, stage)
}

fn loses_working_time(was: Tower, tower: Tower, stage: Stage) -> Bool {
  claim if result { working_day.obstacle(tower, stage) is not none }
  claim if working_day.obstacle(was, stage) is none {
    result == (working_day.obstacle(tower, stage) is not none)
  }

  (span, date) = (stage.span(), clock.date_of(stage.start))
  weekday = clock.weekday_of(date.day_number())
  (opens, closes) = (clock.at(date, tower.work_starts), clock.at(date, tower.work_ends))
  has_new_break = tower.keeps_midday_break and not was.keeps_midday_break
  (was.workdays.has(weekday) and not tower.workdays.has(weekday))
    or opens > max(span.start, clock.at(date, was.work_starts))
    or closes < min(span.end, clock.at(date, was.work_ends))
    or (has_new_break and working_day.midday_break(date)?.overlaps(span) == true)
}
