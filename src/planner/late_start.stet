// The plan that a late start gives, and whether it can be worked.
part of planner

// That of `free_times`, of the rows that the planner has gathered.
pub spec fn Planner.can_start_late(self, booked: Descent, late: Descent, minutes: Int) -> Bool {
  free_times.is_put_back(@tower, booked, late, @kept, minutes, @now)
    and @now < booked.stages[@kept].end()
    and free_times.makes_no_visit_earlier(booked, late)
    and every stage in late.stages { booked.stages.has(stage) or @is_free(stage) }
}

pub fn Planner.checked_late_plan(self, booked: Descent, minutes: Delay) -> Descent {
  proved require booked == @booked and booked.strip == @strip and @kept < booked.stages.size
  claim succeeds == any late: Descent { @can_start_late(booked, late, minutes) }
  claim if succeeds {
    @can_start_late(booked, result, minutes) and result.covers(@tower)
  }

  if booked.stages[@kept].end() <= @now {
    fail calls.invalid("That stage has ended, so it can't start late.")
  }

  late = @late_plan(booked, minutes)
  if @obstacle_to_late(booked, late) is some(obstacle) {
    fail calls.invalid(obstacle.explanation())
  }

  if late.is_ever_ahead_of(booked) {
    fail calls.invalid("The tower's pace is faster now, so that would make a visit earlier.")
  }

  late
}

// The plan if the first stage that isn't kept starts late. Like any new stage, one that shifts goes
// at the tower's pace, which may have changed since it was due.
pub fn Planner.late_plan(self, booked: Descent, minutes: Delay) -> Descent {
  require booked.covers(@tower), @kept < booked.stages.size
  claim result.covers(@tower)
  claim every late: Descent {
    (result == late) == free_times.is_put_back(@tower, booked, late, @kept, minutes, @now)
  }

  var stages = copy booked.stages, earliest = booked.stages[@kept].start + minutes
  for i in @kept..booked.stages.size {
    invariant stages.size == booked.stages.size
    invariant earliest
      == if i == @kept { booked.stages[i].start + minutes } else { stages[i - 1].end() }
    invariant every j in i..stages.size { stages[j] == booked.stages[j] }
    invariant every j in 0..i {
      free_times.is_put_back_at(@tower, booked.stages, stages, @kept, minutes, j)
    }

    // No other plan has those times.
    invariant every late: Descent {
      if free_times.is_put_back(@tower, booked, late, @kept, minutes, @now) {
        every j in 0..i { late.stages[j] == stages[j] }
      }
    }

    if stages[i].start < earliest {
      stages[i] = Stage {
        ..stages[i],
        start: earliest,
        minutes_per_floor: @tower.minutes_per_floor,
      }
    }

    earliest = stages[i].end()
  }

  has_missed_start = @kept == 0 and booked.start() <= @now
  Descent {
    ..booked,
    stages,
    first_due: if has_missed_start { booked.original_start() } else { booked.first_due },
  }
}

// What's in the way of the stages that have shifted. The others stand as they were booked.
pub fn Planner.obstacle_to_late(self, booked: Descent, late: Descent) -> Obstacle? {
  proved require late.strip == @strip
  claim (result is none)
    == every stage in late.stages { booked.stages.has(stage) or @is_free(stage) }

  for stage in late.stages {
    if not booked.stages.has(stage) and @obstacle(stage) is some(obstacle) { return obstacle }
  }

  none
}
