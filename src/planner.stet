// A Planner has all that bears on one strip's plans, and says what's in the way of a stage. Each
// job that needs that is a part, in planner/.
//
// An offer and a booking or a move agree because they ask the same two questions:
// `Planner.obstacle_given` of each new stage, and `obstacle_to_move` of any plan that would replace
// a booked one. offer_proof.stet proves that every offer is accepted.
import calls
import time { Date }
import ../share/clock
import ../share/clock { Minute, Span, minutes_per_day }
import ../share/descent { Delay, Descent, KeptCount, Stage }
import ../share/slot { Obstacle, Slot }
import ../share/tower { Floor, Strip, Tower }
import ./cradle
import ./free_times { is_in_working_time, leave_time_to_move }
import ./free_times
import ./privacy
import ./proved_rules { is_apart, is_filed }
import ./state { State }
import ./working_day

part planner/booking, planner/late_start, planner/offers

const minutes_between_offers = 15
const longest_wait = 168 * 60  // from the chosen time until any later stage starts
const furthest_ahead = 366 * minutes_per_day

pub type Planner {
  pub readonly tower: Tower,
  pub readonly strip: Strip,
  pub readonly now: Minute,
  pub readonly booked: Descent?,  // the strip's, which a new plan would replace
  pub readonly kept: KeptCount,   // how many of its stages stay
  in_the_way: List<Span>,         // when other descents have the cradle
  reserved: privacy.Reserved,
}
  claim @reserved.strip == @strip and @tower.has_strip(@strip)
  claim @kept == 0 or (@booked is some(it) and @kept < it.stages.size and it.covers(@tower))

pub fn Planner.new(
  db: State,
  tower: Tower,
  strip: Strip,
  now: Minute,
  kept: KeptCount = 0,
) -> Planner {
  require tower.has_strip(strip)
  claim result.tower == tower and result.strip == strip and result.now == now
  claim result.booked == db.booked.row(strip.name()) and result.kept == kept
  claim every stage: Stage {
    if stage.strip == strip and result.is_free(stage) {
      not privacy.disturbs(db, stage, now) and is_apart(db, strip.name(), stage)
    }
  }

  claim if is_filed(db) and db.tower == tower {
    every descent: Descent {
      if descent.strip == strip {
        result.can_book(descent) == free_times.can_be_booked(db, descent, kept, now)
          and result.is_the_plan(descent) == free_times.is_the_plan(db, descent, kept, now)
      }
    }
  }

  claim if is_filed(db) and db.tower == tower and db.booked.row(strip.name()) is some(it) {
    every late: Descent, minutes: Delay {
      if late.strip == strip {
        result.can_start_late(it, late, minutes)
          == free_times.can_start_late(db, late, kept, minutes, now)
      }
    }
  }

  booked = db.booked.get(strip.name())
  if kept > 0 and not (booked is some(it) and kept < it.stages.size and it.covers(tower)) {
    panic("stages are only kept from a booked descent that fits the tower, and has more")
  }

  is_carried_on = booked is some(it) and (kept > 0 or it.original_start() <= now)
  original_start = if is_carried_on { booked?.original_start() } else { none }
  planner = Planner {
    tower,
    strip,
    now,
    booked,
    kept,
    in_the_way: cradle.other_uses(db, tower, strip, original_start, now),
    reserved: privacy.Reserved(db, strip),
  }

  proof if is_filed(db) and db.tower == tower {
    prove planner.has_the_rows_of(db)
    prove every descent: Descent {
      if descent.strip == strip {
        planner.can_book(descent) == free_times.can_be_booked(db, descent, kept, now)
          and planner.is_the_plan(descent) == free_times.is_the_plan(db, descent, kept, now)
      }
    } by {
      judges_plans_alike(planner, db, descent)
    }
  }

  planner
}

spec fn Planner.has_the_rows_of(self, db: State) -> Bool {
  original_start = free_times.original_start_for(db, @strip, @kept, @now)
  @booked == db.booked.row(@strip.name()) and every stage: Stage {
    if stage.strip == @strip {
      @is_free(stage) == free_times.is_free(db, @tower, stage, original_start, @now)
    }
  }
}

proof fn judges_plans_alike(planner: Planner, db: State, descent: Descent) {
  require planner.has_the_rows_of(db)
  require db.tower == planner.tower, descent.strip == planner.strip

  spec kept = planner.kept
  claim planner.can_book(descent) == free_times.can_be_booked(db, descent, kept, planner.now)
  claim planner.is_the_plan(descent) == free_times.is_the_plan(db, descent, kept, planner.now)
}

fn Planner.kept_stages(self) -> [Stage] {
  claim result.size == @kept
  claim if @booked is some(it) {
    every i in 0..@kept { result[i] == it.stages[i] }
  }

  if @booked is some(booked) { booked.stages[..@kept] } else { [] }
}

// This and the next two are those of `free_times`, of the rows that the planner has gathered.
pub spec fn Planner.is_free(self, stage: Stage) -> Bool {
  @now < stage.start <= @now + furthest_ahead
    and is_in_working_time(@tower, stage)
    and (every other in @in_the_way { leave_time_to_move(@tower, stage.span(), other) })
    and not @reserved.clash_with(stage, @now)
}

pub spec fn Planner.can_book(self, descent: Descent) -> Bool {
  descent.strip == @strip
    and descent.first_due == @booked?.first_due
    and free_times.is_laid_out(@tower, descent, @kept)
    and (every i in 0..@kept { descent.stages[i] == @kept_stages()[i] })
    and every i in @kept..descent.stages.size { @is_free(descent.stages[i]) }
}

pub spec fn Planner.is_the_plan(self, descent: Descent) -> Bool {
  @can_book(descent) and every i in @kept + 1..descent.stages.size {
    @is_soonest(descent.stages[i - 1], descent.stages[i])
  }
}

spec fn Planner.is_soonest(self, before: Stage, stage: Stage) -> Bool {
  every sooner: Stage {
    if free_times.is_sooner(before, stage, sooner) { not @is_free(sooner) }
  }
}

// ## What can be in the way

// Why a booked descent can't be moved to this plan, however free its stages are.
fn obstacle_to_move(booked: Descent, plan: Descent, kept: KeptCount, now: Minute) -> Obstacle? {
  claim (result is none) == free_times.may_become(booked, plan, kept, now)

  if not booked.can_be_moved(kept, now) { return :started }
  if plan == booked { return :already_booked }
  none
}

// What's in this stage's way, if anything.
fn Planner.obstacle(self, stage: Stage) -> Obstacle? {
  proved require stage.strip == @strip
  claim (result is none) == @is_free(stage)

  @obstacle_given(@reserved.on(clock.day_of(stage.start), stage), stage)
}

// Private hours come last, so that they're only given away where they make a difference.
fn Planner.obstacle_given(self, private: privacy.ReservedDay, stage: Stage) -> Obstacle? {
  proved require if privacy.is_ahead_on(stage, clock.day_of(stage.start), @now) {
    private.rules_out(stage) == @reserved.clash_with(stage, @now)
  }

  claim (result is none) == @is_free(stage)

  if stage.start <= @now { return :passed }
  if stage.start > @now + furthest_ahead { return :too_far_ahead }
  if working_day.obstacle(@tower, stage) is some(obstacle) { return obstacle }
  if @in_the_way.any(other => cradle.are_too_close(stage.span(), other, @tower.minutes_to_move)) {
    return :cradle_busy
  }

  if private.rules_out(stage) { return :private_hours }
  none
}
