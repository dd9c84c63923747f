// When a descent of one strip can start, and how it then goes on. The times that are offered and
// the check on a booking both come from `Planner.obstacle_given`, so they agree.
import time { Date }
import ../share/clock
import ../share/clock { Minute, Span, minutes_per_day }
import ../share/descent { Delay, Descent, KeptCount, Stage }
import ../share/slot { Obstacle, Slot }
import ../share/tower { Floor, Strip, Tower }
import ./cradle
import ./free_times { is_in_working_time, leave_time_to_move }
import ./free_times
import ./privacy
import ./rules
import ./state { State }
import ./working_day

const minutes_between_offers = 15
const longest_wait = 168 * 60  // from the chosen time until any later stage starts
const furthest_ahead = 366 * minutes_per_day

pub type Planner {
  pub readonly tower: Tower,
  pub readonly strip: Strip,
  pub readonly now: Minute,
  pub readonly kept: List<Stage>,   // of the strip's booked descent, if only its rest is planned
  pub readonly first_due: Minute?,  // of that descent, which each new plan carries on
  in_the_way: List<Span>,           // when other descents have the cradle
  reserved: privacy.Reserved,
}
  claim @reserved.strip == @strip and @tower.has_strip(@strip)
  claim every stage in @kept { stage.bottom == @tower.stage_bottom(stage.top) }
  claim @kept.is_empty() or @kept[0].top == @tower.floors

pub fn Planner.new(
  db: State,
  tower: Tower,
  strip: Strip,
  now: Minute,
  kept: KeptCount = 0,
) -> Planner {
  require tower.has_strip(strip)
  claim result.tower == tower and result.strip == strip and result.now == now
  claim result.kept.size == kept and are_first_stages(db, strip, result.kept)
  claim every stage: Stage {
    if stage.strip == strip and result.is_free(stage) {
      not privacy.disturbs(db, stage, now) and rules.is_apart(db, strip.name(), stage)
    }
  }

  claim if rules.is_filed(db) and db.tower == tower {
    every descent: Descent {
      if descent.strip == strip {
        result.can_book(descent) == free_times.can_be_booked(db, descent, kept, now)
          and result.is_the_plan(descent) == free_times.is_the_plan(db, descent, kept, now)
      }
    }
  }

  claim if rules.is_filed(db) and db.tower == tower and db.booked.row(strip.name()) is some(it) {
    every late: Descent, minutes: Delay {
      if late.strip == strip {
        result.can_start_late(it, late, minutes)
          == free_times.can_start_late(db, late, kept, minutes, now)
      }
    }
  }

  kept_stages = first_stages(db, tower, strip, kept)
  booked = db.booked.get(strip.name())
  began: Minute? = if booked is some(it) and (kept > 0 or it.began() <= now) {
    it.began()
  } else {
    none
  }

  planner = Planner {
    tower,
    strip,
    now,
    kept: kept_stages,
    first_due: booked?.first_due,
    in_the_way: cradle.other_uses(db, tower, strip, began, now),
    reserved: privacy.Reserved(db, strip),
  }

  proof if rules.is_filed(db) and db.tower == tower {
    prove planner.has_the_rows_of(db)
    prove every descent: Descent {
      if descent.strip == strip {
        planner.can_book(descent) == free_times.can_be_booked(db, descent, kept, now)
          and planner.is_the_plan(descent) == free_times.is_the_plan(db, descent, kept, now)
      }
    } by {
      judges_plans_alike(planner, db, descent)
    }
  }

  planner
}

pub spec fn are_first_stages(db: State, strip: Strip, stages: [Stage]) -> Bool {
  stages.is_empty()
    or (db.booked.row(strip.name()) is some(booked)
      and stages.size < booked.stages.size
      and every i in 0..stages.size { stages[i] == booked.stages[i] })
}

spec fn Planner.has_the_rows_of(self, db: State) -> Bool {
  began = free_times.began_of(db, @strip, @kept.size, @now)
  @first_due == db.booked.row(@strip.name())?.first_due and every stage: Stage {
    if stage.strip == @strip {
      @is_free(stage) == free_times.is_free(db, @tower, stage, began, @now)
    }
  }
}

proof fn judges_plans_alike(planner: Planner, db: State, descent: Descent) {
  require planner.has_the_rows_of(db), are_first_stages(db, planner.strip, planner.kept)
  require db.tower == planner.tower, descent.strip == planner.strip

  spec kept = planner.kept.size
  claim planner.can_book(descent) == free_times.can_be_booked(db, descent, kept, planner.now)
  claim planner.is_the_plan(descent) == free_times.is_the_plan(db, descent, kept, planner.now)
}

fn first_stages(db: State, tower: Tower, strip: Strip, count: KeptCount) -> List<Stage> {
  claim result.size == count and are_first_stages(db, strip, result)
  claim every stage in result { stage.bottom == tower.stage_bottom(stage.top) }
  claim result.is_empty() or result[0].top == tower.floors

  if count == 0 { return [] }
  booked = db.booked.get(strip.name()) else panic("only a booked descent has stages to keep")
  if count >= booked.stages.size or not booked.covers(tower) {
    panic("a booked descent fits the tower, and has a stage left to move")
  }

  booked.stages[..count]
}

// This and the next two are those of `free_times`, of the rows that the planner has gathered.
pub spec fn Planner.is_free(self, stage: Stage) -> Bool {
  @now < stage.start <= @now + furthest_ahead
    and is_in_working_time(@tower, stage)
    and (every other in @in_the_way { leave_time_to_move(@tower, stage.span(), other) })
    and not @reserved.clash_with(stage, @now)
}

pub spec fn Planner.can_book(self, descent: Descent) -> Bool {
  descent.strip == @strip
    and descent.first_due == @first_due
    and free_times.is_laid_out(@tower, descent, @kept.size)
    and (every i in 0..@kept.size { descent.stages[i] == @kept[i] })
    and every i in @kept.size..descent.stages.size { @is_free(descent.stages[i]) }
}

pub spec fn Planner.is_the_plan(self, descent: Descent) -> Bool {
  @can_book(descent) and every i in @kept.size + 1..descent.stages.size {
    @is_soonest(descent.stages[i - 1], descent.stages[i])
  }
}

spec fn Planner.is_soonest(self, before: Stage, stage: Stage) -> Bool {
  every sooner: Stage {
    if free_times.is_sooner(before, stage, sooner) { not @is_free(sooner) }
  }
}

// Whether it's this strip's stage from `top`, as the tower has it now.
spec fn Planner.is_stage(self, stage: Stage, top: Int) -> Bool {
  stage.strip == @strip
    and stage.top == top
    and stage.bottom == @tower.stage_bottom(stage.top)
    and stage.minutes_per_floor == @tower.minutes_per_floor
}

// Whether it's the stage from `top`, and is free to follow one that ends at `end`.
spec fn Planner.can_follow(self, stage: Stage, top: Int, end: Int) -> Bool {
  @is_stage(stage, top) and free_times.may_follow(end, stage.start) and @is_free(stage)
}

spec fn Planner.is_next(self, before: Stage, stage: Stage) -> Bool {
  @can_follow(stage, before.bottom - 1, before.end()) and @is_soonest(before, stage)
}

// Whether it's the plan that choosing `start` gives.
pub spec fn Planner.gives(self, start: Int, plan: Descent) -> Bool {
  @is_the_plan(plan) and plan.stages[@kept.size].start == start
}

fn Planner.stage(self, top: Floor, start: Minute) -> Stage {
  claim @is_stage(result, top) and result.start == start

  Stage(@tower, @strip, top, start)
}

// The floor that the chosen time is for.
fn Planner.top(self) -> Floor {
  if @kept.last() is some(last) { last.bottom - 1 } else { @tower.floors }
}

// ## Offers
// Every starting time may search a week ahead for each of its stages, so what's found out about a
// stage's day is kept for the next.

// By the stage's top floor, and the day.
type Memo = Map<(Floor, Int), StageDay>

// `is_ruled_out` marks the quarter hours that have been tried in vain.
data StageDay { private: privacy.ReservedDay, is_ruled_out: [Bool; 96] = [false; 96] }

spec fn Planner.is_private_on(self, private: privacy.ReservedDay, top: Int, day: Int) -> Bool {
  every stage: Stage {
    if @is_stage(stage, top) and privacy.is_ahead_on(stage, day, @now) {
      private.rules_out(stage) == @reserved.clash_with(stage, @now)
    }
  }
}

spec fn Planner.is_known(self, known: StageDay, top: Int, day: Int) -> Bool {
  @is_private_on(known.private, top, day) and every stage: Stage {
    if @is_stage(stage, top)
        and stage.start % 15 == 0
        and clock.day_of(stage.start) == day
        and @is_free(stage) {
      not known.is_ruled_out[(stage.start - day * minutes_per_day) / 15]
    }
  }
}

spec fn Planner.agrees_with(self, memo: Memo) -> Bool {
  every key, known in memo { @is_known(known, key.0, key.1) }
}

// Each quarter hour from which the first stage to plan would fit in the day's working hours.
pub fn Planner.slots_on(self, date: Date) -> List<Slot> {
  claim every start: Minute, plan: Descent {
    result.has(Slot { start, obstacle: none, plan })
      == (start % 15 == 0 and clock.day_of(start) == date.day_number() and @gives(start, plan))
  }

  claim result.is_sorted_by(slot => slot.start)

  (private, starts) = (@private_on(@top(), date.day_number()), @quarter_hours(date))
  var slots = List<Slot>(), memo = Memo()
  for done, start in starts {
    invariant @agrees_with(memo) and slots.size == done
    invariant every i in 0..done { slots[i].start == starts[i] and @is_right(slots[i]) }

    slots.push(@slot_at(edit memo, private, start))
  }

  slots
}

fn Planner.private_on(self, top: Floor, day: Int) -> privacy.ReservedDay {
  claim @is_private_on(result, top, day)

  @reserved.on(day, @stage(top, 0))
}

fn Planner.quarter_hours(self, date: Date) -> List<Minute> {
  claim every start in result { start % 15 == 0 and clock.day_of(start) == date.day_number() }
  claim every start: Minute, plan: Descent {
    if start % 15 == 0 and clock.day_of(start) == date.day_number() and @gives(start, plan) {
      result.has(start)
    }
  }

  claim every j in 0..result.size {
    every i in 0..j { result[i] < result[j] }
  }

  first =
    clock.at(date, @tower.work_starts).ceil_div(minutes_between_offers) * minutes_between_offers
  last = clock.at(date, @tower.work_ends) - @tower.stage_minutes(@top())
  var starts = List<Minute>()
  for start in first..=last by minutes_between_offers { starts.push(start) }
  starts
}

spec fn Planner.is_right(self, slot: Slot) -> Bool {
  every plan: Descent { (slot.plan == plan) == @gives(slot.start, plan) }
}

fn Planner.slot_at(self, edit memo: Memo, private: privacy.ReservedDay, start: Minute) -> Slot {
  proved require @agrees_with(memo) and @is_private_on(private, @top(), clock.day_of(start))
  claim @agrees_with(memo)
  claim result.start == start and @is_right(result)

  if @kept.last() is some(last) and @now < start < last.end() {
    return Slot { start, obstacle: :before_kept_stages, plan: none }
  }

  first = @stage(@top(), start)
  if @obstacle_given(private, first) is some(obstacle) {
    return Slot { start, obstacle, plan: none }
  }

  plan = @plan_from(edit memo, first) else return Slot { start, obstacle: :unfinished, plan: none }
  Slot { start, obstacle: none, plan }
}

// It's none if a later stage finds no time within the week.
fn Planner.plan_from(self, edit memo: Memo, first: Stage) -> Descent? {
  proved require @agrees_with(memo) and @is_stage(first, @top()) and @is_free(first)
  claim @agrees_with(memo)
  claim every plan: Descent { (result == plan) == @gives(first.start, plan) }

  var stages = @kept + [first], last = first
  while last.bottom > 1 {
    invariant @agrees_with(memo)
    invariant stages.size > @kept.size and stages[stages.size - 1] == last
    invariant stages[@kept.size] == first and every i in 0..@kept.size { stages[i] == @kept[i] }
    invariant every i in @kept.size + 1..stages.size {
      @is_next(stages[i - 1], stages[i]) and stages[i].start <= first.start + longest_wait
    }

    // No other plan begins then.
    invariant every plan: Descent {
      if @gives(first.start, plan) {
        stages.size <= plan.stages.size
          and every i in 0..stages.size { plan.stages[i] == stages[i] }
      }
    }

    prove every plan: Descent {
      if @gives(first.start, plan) {
        stages.size < plan.stages.size
          and @is_next(last, plan.stages[stages.size])
          and plan.stages[stages.size].start <= first.start + longest_wait
      }
    }

    last = try @stage_after(edit memo, last, first.start + longest_wait)
    stages.push(last)
  }

  found = Descent { strip: @strip, stages, first_due: @first_due }
  prove every plan: Descent {
    if @gives(first.start, plan) {
      plan.stages.size == found.stages.size and plan.stages == found.stages
    }
  }

  prove every i in 0..found.stages.size {
    found.stages[i].bottom == @tower.stage_bottom(found.stages[i].top)
  } by {
    cases i < @kept.size, i == @kept.size
  }

  prove found.floors() == @tower.floors
  prove found.covers(@tower)
  prove @gives(first.start, found)
  found
}

// The next stage at its soonest, unless that's after `deadline`.
fn Planner.stage_after(self, edit memo: Memo, before: Stage, deadline: Int) -> Stage? {
  proved require @agrees_with(memo)
  claim @agrees_with(memo)
  claim every stage: Stage {
    (result == stage) == (@is_next(before, stage) and stage.start <= deadline)
  }

  top = Floor(before.bottom - 1)
  for day in clock.day_of(before.end())..clock.day_of(deadline) + 1 {
    invariant @agrees_with(memo)
    invariant every stage: Stage {
      if @can_follow(stage, top, before.end()) { clock.day_of(stage.start) >= day }
    }

    if not memo.has((top, day)) {
      memo[(top, day)] = StageDay { private: @private_on(top, day) }
    }

    stage = @soonest_on(edit memo[(top, day)], top, day, before.end()) else continue
    return if stage.start <= deadline { stage } else { none }
  }

  none
}

// The stage from `top` at the first time on this day when it's free: `end` or a later quarter hour.
fn Planner.soonest_on(self, edit known: StageDay, top: Floor, day: Int, end: Int) -> Stage? {
  proved require @is_known(known, top, day)
  claim @is_known(known, top, day)
  claim if result is some(found) {
    @can_follow(found, top, end) and clock.day_of(found.start) == day
  }

  claim every stage: Stage {
    if @can_follow(stage, top, end) and clock.day_of(stage.start) == day {
      result is some(found) and found.start <= stage.start
    }
  }

  if clock.day_of(end) == day and @obstacle_given(known.private, @stage(top, end)) is none {
    return @stage(top, end)
  }

  for quarter in 0..96 {
    invariant @is_known(known, top, day)
    invariant every stage: Stage {
      if @can_follow(stage, top, end) and clock.day_of(stage.start) == day {
        stage.start >= day * minutes_per_day + quarter * 15
      }
    }

    start = day * minutes_per_day + quarter * minutes_between_offers
    if start <= end or known.is_ruled_out[quarter] { continue }
    if @obstacle_given(known.private, @stage(top, start)) is none { return @stage(top, start) }
    known.is_ruled_out[quarter] = true
  }

  none
}

pub fn Planner.first_offer(self, days: Int) -> Minute? {
  claim if result is some(first) {
    first % 15 == 0 and any plan: Descent { @gives(first, plan) }
  }

  // None on those days is earlier, or if it finds none, there are none.
  claim every start: Minute, plan: Descent {
    if start % 15 == 0 and @gives(start, plan) and clock.day_of(start) < clock.day_of(@now) + days {
      result is some(first) and first <= start
    }
  }

  var memo = Memo()
  for ahead in 0..days {
    invariant @agrees_with(memo)
    invariant every start: Minute, plan: Descent {
      if start % 15 == 0 and @gives(start, plan) {
        clock.day_of(start) >= clock.day_of(@now) + ahead
      }
    }

    date = clock.date_of(@now + ahead * minutes_per_day)
    (private, starts) = (@private_on(@top(), date.day_number()), @quarter_hours(date))
    for done, start in starts {
      invariant @agrees_with(memo)
      invariant every i in 0..done {
        every plan: Descent { not @gives(starts[i], plan) }
      }

      if @slot_at(edit memo, private, start).obstacle is none { return start }
    }
  }

  none
}

// ## The check on a booking

// Whether it begins with the stages that are kept, and has more.
pub fn Planner.keeps_stages(self, descent: Descent) -> Bool {
  @kept.size < descent.stages.size and descent.stages[..@kept.size] == @kept
}

// Whether it has this tower's stages, and the new ones are at its pace.
pub fn Planner.has_figures_of(self, descent: Descent) -> Bool {
  descent.covers(@tower)
    and descent.stages[@kept.size..].all(it => it.minutes_per_floor == @tower.minutes_per_floor)
}

// Whether each stage after the chosen time starts as the one before ends, or on a quarter hour.
pub fn Planner.has_regular_times(self, descent: Descent) -> Bool {
  claim result == every i in @kept.size + 1..descent.stages.size {
    free_times.may_follow(descent.stages[i - 1].end(), descent.stages[i].start)
  }

  for i in @kept.size + 1..descent.stages.size {
    start = descent.stages[i].start
    if start != descent.stages[i - 1].end() and start % minutes_between_offers != 0 { return false }
  }

  true
}

// Why a plan can't be booked any longer, if it can't. A stage may have come free sooner since it
// was shown, which doesn't matter.
pub fn Planner.obstacle_to(self, descent: Descent) -> Obstacle? {
  proved require descent.strip == @strip and @kept.size < descent.stages.size
  claim (result is none) == every i in @kept.size..descent.stages.size {
    @is_free(descent.stages[i])
      and descent.stages[i].start <= descent.stages[@kept.size].start + longest_wait
  }

  rest = descent.stages[@kept.size..]
  for stage in rest {
    if stage.start > rest[0].start + longest_wait { return :unfinished }
    if @obstacle(stage) is some(obstacle) { return obstacle }
  }

  none
}

// ## A late start

// That of `free_times`, of the rows that the planner has gathered.
pub spec fn Planner.can_start_late(self, booked: Descent, late: Descent, minutes: Int) -> Bool {
  free_times.is_put_back(@tower, booked, late, @kept.size, minutes, @now)
    and @now < booked.stages[@kept.size].end()
    and free_times.makes_no_visit_earlier(booked, late)
    and every stage in late.stages { booked.stages.has(stage) or @is_free(stage) }
}

// The plan if the first stage that isn't kept starts late. Like any new stage, one that shifts goes
// at the tower's pace, which may have changed since it was due.
pub fn Planner.late_plan(self, booked: Descent, minutes: Delay) -> Descent {
  require booked.covers(@tower), @kept.size < booked.stages.size
  claim result.covers(@tower)
  claim every late: Descent {
    (result == late) == free_times.is_put_back(@tower, booked, late, @kept.size, minutes, @now)
  }

  var stages = copy booked.stages, earliest = booked.stages[@kept.size].start + minutes
  for i in @kept.size..booked.stages.size {
    invariant stages.size == booked.stages.size
    invariant earliest
      == if i == @kept.size { booked.stages[i].start + minutes } else { stages[i - 1].end() }
    invariant every j in i..stages.size { stages[j] == booked.stages[j] }
    invariant every j in 0..i {
      free_times.is_put_back_at(@tower, booked.stages, stages, @kept.size, minutes, j)
    }

    // No other plan has those times.
    invariant every late: Descent {
      if free_times.is_put_back(@tower, booked, late, @kept.size, minutes, @now) {
        every j in 0..i { late.stages[j] == stages[j] }
      }
    }

    if stages[i].start < earliest {
      stages[i] = Stage {
        ..stages[i],
        start: earliest,
        minutes_per_floor: @tower.minutes_per_floor,
      }
    }

    earliest = stages[i].end()
  }

  has_missed_start = @kept.is_empty() and booked.start() <= @now
  Descent {
    ..booked,
    stages,
    first_due: if has_missed_start { booked.began() } else { booked.first_due },
  }
}

// What's in the way of the stages that have shifted. The others stand as they were booked.
pub fn Planner.obstacle_to_late(self, booked: Descent, late: Descent) -> Obstacle? {
  proved require late.strip == @strip
  claim (result is none)
    == every stage in late.stages { booked.stages.has(stage) or @is_free(stage) }

  for stage in late.stages {
    if not booked.stages.has(stage) and @obstacle(stage) is some(obstacle) { return obstacle }
  }

  none
}

// ## One stage

// What's in this stage's way, if anything.
fn Planner.obstacle(self, stage: Stage) -> Obstacle? {
  proved require stage.strip == @strip
  claim (result is none) == @is_free(stage)

  @obstacle_given(@reserved.on(clock.day_of(stage.start), stage), stage)
}

// Private hours come last, so that they're only given away where they make a difference.
fn Planner.obstacle_given(self, private: privacy.ReservedDay, stage: Stage) -> Obstacle? {
  proved require if privacy.is_ahead_on(stage, clock.day_of(stage.start), @now) {
    private.rules_out(stage) == @reserved.clash_with(stage, @now)
  }

  claim (result is none) == @is_free(stage)

  if stage.start <= @now { return :passed }
  if stage.start > @now + furthest_ahead { return :too_far_ahead }
  if working_day.obstacle(@tower, stage) is some(obstacle) { return obstacle }
  if @in_the_way.any(other => cradle.are_too_close(stage.span(), other, @tower.minutes_to_move)) {
    return :cradle_busy
  }

  if private.rules_out(stage) { return :private_hours }
  none
}
