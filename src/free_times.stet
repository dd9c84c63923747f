// When a descent may start, as NOTES.md words it. None of this runs. The planner and the mutations
// that book are proved to agree with it, so it mustn't call their helpers.
import time { Date }
import ../share/clock
import ../share/clock { Minute, Span, minutes_per_day }
import ../share/descent { Delay, Descent, Stage, floor_is_no_sooner, is_no_sooner }
import ../share/tower { Floor, Strip, Tower }
import ./privacy
import ./state { Ended, State }

// Whether this is a descent of the tower as it is now, whose first `kept` stages are booked
// already, and which has nothing in the way of the rest.
pub spec fn can_be_booked(db: State, descent: Descent, kept: Int, now: Int) -> Bool {
  db.tower is some(tower)
    and is_laid_out(tower, descent, kept)
    and (kept == 0 or keeps_stages(db, descent, kept))
    and descent.first_due == db.booked.row(descent.strip.name())?.first_due
    and every i in kept..descent.stages.size {
      is_free(db, tower, descent.stages[i], original_start_for(db, descent.strip, kept, now), now)
    }
}

pub spec fn keeps_stages(db: State, descent: Descent, kept: Int) -> Bool {
  db.booked.row(descent.strip.name()) is some(booked)
    and kept < booked.stages.size
    and kept < descent.stages.size
    and every i in 0..kept { descent.stages[i] == booked.stages[i] }
}

// Whether a strip's booked descent, if it has one, may be moved to this plan.
pub spec fn may_become(booked: Descent?, plan: Descent, kept: Int, now: Int) -> Bool {
  booked is not some(descent) or (plan != descent and (kept > 0 or now < descent.start()))
}

// The original start that a new plan of this strip inherits, or none if it's as good as new. Here
// and below, see `Descent.original_start`.
pub spec fn original_start_for(db: State, strip: Strip, kept: Int, now: Int) -> Minute? {
  booked = db.booked.row(strip.name()) else return none
  if kept > 0 or booked.original_start() <= now { booked.original_start() } else { none }
}

// Whether it's the plan that the chosen time gives, in which no later stage could start sooner.
pub spec fn is_the_plan(db: State, descent: Descent, kept: Int, now: Int) -> Bool {
  can_be_booked(db, descent, kept, now)
    and db.tower is some(tower)
    and every i in kept + 1..descent.stages.size {
      every sooner: Stage {
        if is_sooner(descent.stages[i - 1], descent.stages[i], sooner) {
          not is_free(db, tower, sooner, original_start_for(db, descent.strip, kept, now), now)
        }
      }
    }
}

// What's true of any plan for this tower, whatever else is booked or reserved.
pub spec fn is_laid_out(tower: Tower, descent: Descent, kept: Int) -> Bool {
  stages = descent.stages
  descent.covers(tower) and 0 <= kept < stages.size and every i in kept..stages.size {
    is_at_pace(tower, stages[i])
      and stages[i].start <= stages[kept].start + 168 * 60
      and (i == kept or may_follow(stages[i - 1].end(), stages[i].start))
  }
}

// When a stage may start, if the one before it ends at `end`.
pub spec fn may_follow(end: Int, start: Int) -> Bool {
  start == end or (start > end and start % 15 == 0)
}

// Whether `sooner` is `stage` at an earlier time at which it might have followed `before`.
pub spec fn is_sooner(before: Stage, stage: Stage, sooner: Stage) -> Bool {
  sooner.is_like(stage) and sooner.start < stage.start and may_follow(before.end(), sooner.start)
}

// Whether the strip's booked descent may become `late`, by starting the stage after the first
// `kept` this many minutes late.
pub spec fn can_start_late(db: State, late: Descent, kept: Int, minutes: Int, now: Int) -> Bool {
  db.tower is some(tower)
    and tower.has_strip(late.strip)
    and db.booked.row(late.strip.name()) is some(booked)
    and is_put_back(tower, booked, late, kept, minutes, now)
    and now < booked.stages[kept].end()
    and makes_no_visit_earlier(booked, late)
    and every stage in late.stages {
      booked.stages.has(stage)
        or is_free(db, tower, stage, original_start_for(db, late.strip, kept, now), now)
    }
}

// Whether `late` has the times that such a late start gives.
pub spec fn is_put_back(
  tower: Tower,
  booked: Descent,
  late: Descent,
  kept: Int,
  minutes: Int,
  now: Int,
) -> Bool {
  has_missed_start = kept == 0 and booked.start() <= now
  0 <= kept < booked.stages.size
    and late.strip == booked.strip
    and late.first_due
      == (if has_missed_start { some(booked.original_start()) } else { booked.first_due })
    and late.stages.size == booked.stages.size
    and every i in 0..late.stages.size {
      is_put_back_at(tower, booked.stages, late.stages, kept, minutes, i)
    }
}

pub spec fn is_put_back_at(
  tower: Tower,
  booked: [Stage],
  late: [Stage],
  kept: Int,
  minutes: Int,
  i: Int,
) -> Bool {
  (was, stage) = (booked[i], late[i])
  if i < kept or (i > kept and late[i - 1].end() <= was.start) { return stage == was }
  stage.start == (if i == kept { was.start + minutes } else { late[i - 1].end() })
    and stage.is_like(Stage { ..was, minutes_per_floor: tower.minutes_per_floor })
}

pub spec fn makes_no_visit_earlier(booked: Descent, late: Descent) -> Bool {
  every floor: Floor {
    if floor <= booked.floors() and floor <= late.floors() {
      late.pass(floor).start >= booked.pass(floor).start
    }
  }
}

// A late start can only be refused for an earlier visit if the tower's pace has become faster.
pub proof fn only_a_faster_pace_is_earlier(
  tower: Tower,
  booked: Descent,
  late: Descent,
  kept: Int,
  minutes: Delay,
  now: Int,
) {
  require is_put_back(tower, booked, late, kept, minutes, now)
  require every stage in booked.stages { stage.minutes_per_floor <= tower.minutes_per_floor }
  claim makes_no_visit_earlier(booked, late)

  prove every i in 0..booked.stages.size { is_no_sooner(booked.stages[i], late.stages[i]) }

  prove every floor: Floor {
    if floor <= booked.floors() { late.pass(floor).start >= booked.pass(floor).start }
  } by {
    floor_is_no_sooner(booked, late, floor)
  }
}

// Whether nothing is in this stage's way.
pub spec fn is_free(
  db: State,
  tower: Tower,
  stage: Stage,
  original_start: Minute?,
  now: Int,
) -> Bool {
  opaque

  now < stage.start <= now + 366 * minutes_per_day
    and is_in_working_time(tower, stage)
    and has_the_cradle(db, tower, stage, original_start)
    and not privacy.disturbs(db, stage, now)
}

// Whether the crew of this tower could keep to a stage that's booked.
pub spec fn can_be_kept(db: State, tower: Tower, stage: Stage, original_start: Minute) -> Bool {
  is_at_pace(tower, stage)
    and is_in_working_time(tower, stage)
    and has_the_cradle(db, tower, stage, original_start)
}

// Each part stands alone, so a stage that's a misfit in one way can't be made one in another.
pub spec fn still_fits(
  before: State,
  was: Tower,
  after: State,
  tower: Tower,
  stage: Stage,
  original_start: Minute,
) -> Bool {
  (if is_at_pace(was, stage) { is_at_pace(tower, stage) })
    and (if is_in_working_time(was, stage) { is_in_working_time(tower, stage) })
    and (if has_the_cradle(before, was, stage, original_start) {
      has_the_cradle(after, tower, stage, original_start)
    })
}

spec fn is_at_pace(tower: Tower, stage: Stage) -> Bool {
  stage.minutes_per_floor == tower.minutes_per_floor
}

pub spec fn is_in_working_time(tower: Tower, stage: Stage) -> Bool {
  date = clock.date_of(stage.start)
  is_workday = any weekday in tower.workdays { Int(weekday) + 1 == date.weekday() }
  is_workday and every minute in stage.start..stage.end() { is_working_minute(tower, date, minute) }
}

pub spec fn is_working_minute(tower: Tower, date: Date, minute: Int) -> Bool {
  time_of_day = minute - clock.midnight(date)
  is_summer = 615 <= 100 * Int(date.month) + date.day <= 915
  is_break = tower.keeps_midday_break and is_summer and 12 * 60 + 30 <= time_of_day < 15 * 60
  not is_break
    and clock.since_midnight(tower.work_starts)
      <= time_of_day
      < clock.since_midnight(tower.work_ends)
}

// The strip's booked descent is left out, since this stage is either part of it or would replace
// it.
pub spec fn has_the_cradle(db: State, tower: Tower, stage: Stage, original_start: Minute?) -> Bool {
  clear_of_booked = every name: Text {
    if db.booked.row(name) is some(other) and other.strip != stage.strip {
      every theirs in other.stages { leave_time_to_move(tower, stage.span(), theirs.span()) }
    }
  }

  clear_of_ridden = every key: (Int, Text) {
    if db.history.row(key) is some(ended)
        and not is_own_replaced_plan(ended, stage.strip, original_start) {
      every theirs in ended.descent.stages {
        if time_on_the_ropes(ended, theirs) is some(ride) {
          leave_time_to_move(tower, stage.span(), ride)
        }
      }
    }
  }

  clear_of_booked and clear_of_ridden
}

pub spec fn is_own_replaced_plan(ended: Ended, strip: Strip, original_start: Minute?) -> Bool {
  ended.outcome is :moved
    and ended.descent.strip == strip
    and original_start == ended.descent.original_start()
}

// Whatever became of a descent, the cradle was out for as much of each stage as passed while it was
// booked. That includes the minute in which it was closed.
pub spec fn time_on_the_ropes(ended: Ended, stage: Stage) -> Span? {
  (start, end) = (stage.start, stage.end())
  if ended.outcome is :cleaned { return Span { start, end } }
  closed_at = ended.closed_at else return none
  if closed_at < start { none } else { Span { start, end: min(closed_at + 1, end) } }
}

pub spec fn leave_time_to_move(tower: Tower, one: Span, other: Span) -> Bool {
  max(other.start - one.end, one.start - other.end) >= tower.minutes_to_move
}
