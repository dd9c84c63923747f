// Why a booking, a move and a late start keep the rules in proved_rules.stet: each takes only free
// times, leaves the other plans workable, and needs no second cradle. None of this runs.
import ../share/descent { Delay, Descent, KeptCount, Stage, stages_go_down_in_turn }
import ../share/tower { Tower }
import ./free_times
import ./proved_rules {
  books_only_free_times, has_one_cradle, is_apart, is_booked_free, is_filed, is_started_late,
  leaves_plans_workable, was_booked,
}
import ./state { State }

// Whether all that's changed is that `descent` is booked, and any that it replaces is in the
// history as moved. That one either hadn't started, or has the same original start.
pub spec fn only_books(before: State, after: State, descent: Descent, now: Int) -> Bool {
  name = descent.strip.name()
  after.tower == before.tower
    and after.booked.row(name) == descent
    and after.booked.differs_only_at(before.booked, name)
    and every key: (Int, Text) {
      if after.history.row(key) is some(ended) and before.history.row(key) != ended {
        before.booked.row(name) == ended.descent
          and ended.descent.strip == descent.strip
          and ended.outcome is :moved
          and ended.closed_at == now
          and (now < ended.descent.start()
            or ended.descent.original_start() == descent.original_start())
      }
    }
}

pub proof fn booking_keeps_the_rules(
  before: State,
  after: State,
  descent: Descent,
  kept: KeptCount,
  now: Int,
) {
  require is_filed(before), only_books(before, after, descent, now)
  require free_times.can_be_booked(before, descent, kept, now)
  require kept > 0
    or before.booked.row(descent.strip.name()) is not some(earlier)
    or now < earlier.start()
  claim books_only_free_times(before, after, now)
  claim leaves_plans_workable(before, after, now)

  if before.tower is some(tower) {
    prove every i in kept..descent.stages.size {
      free_times.has_the_cradle(before, tower, descent.stages[i], descent.original_start())
    }

    plans_keep_the_cradle(before, after, tower, descent, now)
    prove is_booked_free(before, after, descent, now)
  }
}

pub proof fn late_start_keeps_the_rules(
  before: State,
  after: State,
  descent: Descent,
  kept: KeptCount,
  minutes: Delay,
  now: Int,
) {
  require is_filed(before), only_books(before, after, descent, now)
  require free_times.can_start_late(before, descent, kept, minutes, now)
  claim books_only_free_times(before, after, now)
  claim leaves_plans_workable(before, after, now)

  if before.tower is some(tower) {
    plans_keep_the_cradle(before, after, tower, descent, now)
    prove is_started_late(before, after, descent, now)
  }
}

proof fn plans_keep_the_cradle(
  before: State,
  after: State,
  tower: Tower,
  descent: Descent,
  now: Int,
) {
  require is_filed(before), only_books(before, after, descent, now), before.tower == tower
  require every stage in descent.stages {
    was_booked(before, descent, stage)
      or free_times.has_the_cradle(before, tower, stage, descent.original_start())
  }

  claim leaves_plans_workable(before, after, now)
  claim every stage in descent.stages {
    if free_times.has_the_cradle(before, tower, stage, descent.original_start()) {
      free_times.has_the_cradle(after, tower, stage, descent.original_start())
    }
  }

  prove every stage in descent.stages {
    if free_times.has_the_cradle(before, tower, stage, descent.original_start()) {
      free_times.has_the_cradle(after, tower, stage, descent.original_start())
    }
  } by {
    own_stage_keeps_the_cradle(before, after, tower, descent, stage, now)
  }

  prove every name: Text {
    if name != descent.strip.name() and before.booked.row(name) is some(other) {
      every stage in other.stages {
        if free_times.has_the_cradle(before, tower, stage, other.original_start()) {
          free_times.has_the_cradle(after, tower, stage, other.original_start())
        }
      }
    }
  } by {
    others_keep_the_cradle(before, after, tower, descent, name, now)
  }
}

proof fn own_stage_keeps_the_cradle(
  before: State,
  after: State,
  tower: Tower,
  descent: Descent,
  stage: Stage,
  now: Int,
) {
  require only_books(before, after, descent, now), stage.strip == descent.strip
  claim if free_times.has_the_cradle(before, tower, stage, descent.original_start()) {
    free_times.has_the_cradle(after, tower, stage, descent.original_start())
  }

  if before.booked.row(descent.strip.name()) is some(earlier) { stages_go_down_in_turn(earlier) }
}

proof fn others_keep_the_cradle(
  before: State,
  after: State,
  tower: Tower,
  descent: Descent,
  name: Text,
  now: Int,
) {
  require is_filed(before), only_books(before, after, descent, now)
  require every stage in descent.stages {
    was_booked(before, descent, stage)
      or free_times.has_the_cradle(before, tower, stage, descent.original_start())
  }

  claim if name != descent.strip.name() and before.booked.row(name) is some(other) {
    every stage in other.stages {
      if free_times.has_the_cradle(before, tower, stage, other.original_start()) {
        free_times.has_the_cradle(after, tower, stage, other.original_start())
      }
    }
  }

  if name != descent.strip.name() and before.booked.row(name) is some(other) {
    prove other.strip != descent.strip
    prove every stage in other.stages {
      if free_times.has_the_cradle(before, tower, stage, other.original_start()) {
        every theirs in descent.stages {
          free_times.leave_time_to_move(tower, stage.span(), theirs.span())
        }
      }
    }
  }
}

pub proof fn booking_keeps_one_cradle(before: State, after: State, descent: Descent) {
  spec name = descent.strip.name()

  require after.booked.row(name) == descent, after.booked.differs_only_at(before.booked, name)
  require every stage in descent.stages {
    (before.booked.row(name) is some(earlier) and earlier.stages.has(stage))
      or is_apart(before, name, stage)
  }

  claim if has_one_cradle(before) { has_one_cradle(after) }

  if has_one_cradle(before) {
    prove every stage in descent.stages { is_apart(before, name, stage) }
    prove every other_name: Text {
      if other_name != name and before.booked.row(other_name) is some(other) {
        every stage in other.stages { not descent.needs_cradle_in(stage.span()) }
      }
    }
  }
}
