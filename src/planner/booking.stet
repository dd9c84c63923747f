// The checks on a plan that a supervisor sends, to book it or to move a descent to it.
part of planner

// A move has to pass this, and then `check_can_book`.
pub fn check_can_move(booked: Descent, offered: Descent, kept: KeptCount, now: Minute) {
  claim succeeds
    == (offered.strip == booked.strip and free_times.may_become(booked, offered, kept, now))

  match obstacle_to_move(booked, offered, kept, now) {
    none if offered.strip == booked.strip => {}
    some(:started) => fail calls.invalid(Obstacle.started.explanation())
    else => fail calls.invalid("Choose another time for {booked.strip}.")
  }
}

pub fn Planner.check_can_book(self, offered: Descent) {
  proved require offered.strip == @strip
  claim succeeds == @can_book(offered)

  if offered.first_due != @booked?.first_due {
    fail calls.invalid("That descent has changed. Check the new times.")
  }

  if not @keeps_stages(offered) {
    fail calls.invalid("The earlier stages have to keep their times.")
  }

  if not @has_figures_of(offered) {
    fail calls.invalid("The tower's floors, landings or pace have changed. Check the new times.")
  }

  if not @has_regular_times(offered) {
    fail calls.invalid("After a stop, a stage starts on a quarter hour.")
  }

  if @obstacle_to(offered) is some(obstacle) { fail calls.invalid(obstacle.explanation()) }
}

// Whether it begins with the stages that are kept, and has more.
fn Planner.keeps_stages(self, descent: Descent) -> Bool {
  @kept < descent.stages.size and descent.stages[..@kept] == @kept_stages()
}

// Whether it has this tower's stages, and the new ones are at its pace.
fn Planner.has_figures_of(self, descent: Descent) -> Bool {
  descent.covers(@tower)
    and descent.stages[@kept..].all(it => it.minutes_per_floor == @tower.minutes_per_floor)
}

// Whether each stage after the chosen time starts as the one before ends, or on a quarter hour.
fn Planner.has_regular_times(self, descent: Descent) -> Bool {
  claim result == every i in @kept + 1..descent.stages.size {
    free_times.may_follow(descent.stages[i - 1].end(), descent.stages[i].start)
  }

  for i in @kept + 1..descent.stages.size {
    start = descent.stages[i].start
    if start != descent.stages[i - 1].end() and start % minutes_between_offers != 0 { return false }
  }

  true
}

// Why a plan can't be booked any longer, if it can't. A stage may have come free sooner since it
// was shown, which doesn't matter.
fn Planner.obstacle_to(self, descent: Descent) -> Obstacle? {
  proved require descent.strip == @strip and @kept < descent.stages.size
  claim (result is none) == every i in @kept..descent.stages.size {
    @is_free(descent.stages[i])
      and descent.stages[i].start <= descent.stages[@kept].start + longest_wait
  }

  rest = descent.stages[@kept..]
  for stage in rest {
    if stage.start > rest[0].start + longest_wait { return :unfinished }
    if @obstacle(stage) is some(obstacle) { return obstacle }
  }

  none
}
