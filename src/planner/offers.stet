// Finding the starting times to offer, and the plan that each gives.
part of planner

// Whether it's this strip's stage from `top`, as the tower has it now.
spec fn Planner.is_stage(self, stage: Stage, top: Int) -> Bool {
  stage.strip == @strip
    and stage.top == top
    and stage.bottom == @tower.stage_bottom(stage.top)
    and stage.minutes_per_floor == @tower.minutes_per_floor
}

// Whether it's the stage from `top`, and is free to follow one that ends at `end`.
spec fn Planner.can_follow(self, stage: Stage, top: Int, end: Int) -> Bool {
  @is_stage(stage, top) and free_times.may_follow(end, stage.start) and @is_free(stage)
}

spec fn Planner.is_next(self, before: Stage, stage: Stage) -> Bool {
  @can_follow(stage, before.bottom - 1, before.end()) and @is_soonest(before, stage)
}

// Whether it's the plan that choosing `start` gives.
pub spec fn Planner.gives(self, start: Int, plan: Descent) -> Bool {
  @is_the_plan(plan) and plan.stages[@kept].start == start
}

// A plan is offered unless the booked descent couldn't be moved to it.
pub spec fn Planner.offers(self, start: Int, plan: Descent) -> Bool {
  @gives(start, plan) and free_times.may_become(@booked, plan, @kept, @now)
}

fn Planner.stage(self, top: Floor, start: Minute) -> Stage {
  claim @is_stage(result, top) and result.start == start

  Stage(@tower, @strip, top, start)
}

// The floor that the chosen time is for.
fn Planner.top(self) -> Floor {
  if @kept_stages().last() is some(last) { last.bottom - 1 } else { @tower.floors }
}

// ## What's been found out so far
// Every starting time may search a week ahead for each of its stages, so what's found out about a
// stage's day is kept for the next.

// By the stage's top floor, and the day.
type Memo = Map<(Floor, Int), StageDay>

// `is_ruled_out` marks the quarter hours that have been tried in vain.
data StageDay { private: privacy.ReservedDay, is_ruled_out: [Bool; 96] = [false; 96] }

spec fn Planner.is_private_on(self, private: privacy.ReservedDay, top: Int, day: Int) -> Bool {
  every stage: Stage {
    if @is_stage(stage, top) and privacy.is_ahead_on(stage, day, @now) {
      private.rules_out(stage) == @reserved.clash_with(stage, @now)
    }
  }
}

spec fn Planner.is_known(self, known: StageDay, top: Int, day: Int) -> Bool {
  @is_private_on(known.private, top, day) and every stage: Stage {
    if @is_stage(stage, top)
        and stage.start % 15 == 0
        and clock.day_of(stage.start) == day
        and @is_free(stage) {
      not known.is_ruled_out[(stage.start - day * minutes_per_day) / 15]
    }
  }
}

spec fn Planner.agrees_with(self, memo: Memo) -> Bool {
  every key, known in memo { @is_known(known, key.0, key.1) }
}

// ## The search

// Each quarter hour from which the first stage to plan would fit in the day's working hours.
pub fn Planner.slots_on(self, date: Date) -> List<Slot> {
  claim every start: Minute, plan: Descent {
    result.has(Slot { start, obstacle: none, plan })
      == (start % 15 == 0 and clock.day_of(start) == date.day_number() and @offers(start, plan))
  }

  claim result.is_sorted_by(slot => slot.start)

  (private, starts) = (@private_on(@top(), date.day_number()), @quarter_hours(date))
  var slots = List<Slot>(), memo = Memo()
  for done, start in starts {
    invariant @agrees_with(memo) and slots.size == done
    invariant every i in 0..done { slots[i].start == starts[i] and @is_right(slots[i]) }

    slots.push(@slot_at(edit memo, private, start))
  }

  slots
}

fn Planner.private_on(self, top: Floor, day: Int) -> privacy.ReservedDay {
  claim @is_private_on(result, top, day)

  @reserved.on(day, @stage(top, 0))
}

fn Planner.quarter_hours(self, date: Date) -> List<Minute> {
  claim every start in result { start % 15 == 0 and clock.day_of(start) == date.day_number() }
  claim every start: Minute, plan: Descent {
    if start % 15 == 0 and clock.day_of(start) == date.day_number() and @gives(start, plan) {
      result.has(start)
    }
  }

  claim every j in 0..result.size {
    every i in 0..j { result[i] < result[j] }
  }

  first =
    clock.at(date, @tower.work_starts).ceil_div(minutes_between_offers) * minutes_between_offers
  last = clock.at(date, @tower.work_ends) - @tower.stage_minutes(@top())
  prove every start: Minute, plan: Descent {
    if clock.day_of(start) == date.day_number() and @gives(start, plan) {
      @is_stage(plan.stages[@kept], @top()) and clock.at(date, @tower.work_starts) <= start <= last
    }
  }

  var starts = List<Minute>()
  for start in first..=last by minutes_between_offers { starts.push(start) }
  starts
}

spec fn Planner.is_right(self, slot: Slot) -> Bool {
  every plan: Descent { (slot.plan == plan) == @offers(slot.start, plan) }
}

fn Planner.slot_at(self, edit memo: Memo, private: privacy.ReservedDay, start: Minute) -> Slot {
  proved require @agrees_with(memo) and @is_private_on(private, @top(), clock.day_of(start))
  claim @agrees_with(memo)
  claim result.start == start and @is_right(result)

  if @kept_stages().last() is some(last) and @now < start < last.end() {
    return Slot { start, obstacle: :before_kept_stages, plan: none }
  }

  first = @stage(@top(), start)
  if @obstacle_given(private, first) is some(obstacle) {
    return Slot { start, obstacle, plan: none }
  }

  plan = @plan_from(edit memo, first) else return Slot { start, obstacle: :unfinished, plan: none }
  if @booked is some(booked) and obstacle_to_move(booked, plan, @kept, @now) is some(why) {
    return Slot { start, obstacle: why, plan: none }
  }

  Slot { start, obstacle: none, plan }
}

// It's none if a later stage finds no time within the week.
fn Planner.plan_from(self, edit memo: Memo, first: Stage) -> Descent? {
  proved require @agrees_with(memo) and @is_stage(first, @top()) and @is_free(first)
  claim @agrees_with(memo)
  claim every plan: Descent { (result == plan) == @gives(first.start, plan) }

  var stages = @kept_stages() + [first], last = first
  while last.bottom > 1 {
    invariant @agrees_with(memo)
    invariant stages.size > @kept and stages[stages.size - 1] == last
    invariant stages[@kept] == first and every i in 0..@kept { stages[i] == @kept_stages()[i] }
    invariant every i in @kept + 1..stages.size {
      @is_next(stages[i - 1], stages[i]) and stages[i].start <= first.start + longest_wait
    }

    // No other plan begins then.
    invariant every plan: Descent {
      if @gives(first.start, plan) {
        stages.size <= plan.stages.size
          and every i in 0..stages.size { plan.stages[i] == stages[i] }
      }
    }

    prove every plan: Descent {
      if @gives(first.start, plan) {
        stages.size < plan.stages.size
          and @is_next(last, plan.stages[stages.size])
          and plan.stages[stages.size].start <= first.start + longest_wait
      }
    }

    last = try @stage_after(edit memo, last, first.start + longest_wait)
    stages.push(last)
  }

  found = Descent { strip: @strip, stages, first_due: @booked?.first_due }
  prove every plan: Descent {
    if @gives(first.start, plan) {
      plan.stages.size == found.stages.size and plan.stages == found.stages
    }
  }

  prove every i in 0..found.stages.size {
    found.stages[i].bottom == @tower.stage_bottom(found.stages[i].top)
  } by {
    cases i < @kept, i == @kept
  }

  prove found.floors() == @tower.floors
  prove found.covers(@tower)
  prove @gives(first.start, found)
  found
}

// The next stage at its soonest, unless that's after `deadline`.
fn Planner.stage_after(self, edit memo: Memo, before: Stage, deadline: Int) -> Stage? {
  proved require @agrees_with(memo)
  claim @agrees_with(memo)
  claim every stage: Stage {
    (result == stage) == (@is_next(before, stage) and stage.start <= deadline)
  }

  top = Floor(before.bottom - 1)
  for day in clock.day_of(before.end())..clock.day_of(deadline) + 1 {
    invariant @agrees_with(memo)
    invariant every stage: Stage {
      if @can_follow(stage, top, before.end()) { clock.day_of(stage.start) >= day }
    }

    if not memo.has((top, day)) {
      memo[(top, day)] = StageDay { private: @private_on(top, day) }
    }

    stage = @soonest_on(edit memo[(top, day)], top, day, before.end()) else continue
    return if stage.start <= deadline { stage } else { none }
  }

  none
}

// The stage from `top` at the first time on this day when it's free: `end` or a later quarter hour.
fn Planner.soonest_on(self, edit known: StageDay, top: Floor, day: Int, end: Int) -> Stage? {
  proved require @is_known(known, top, day)
  claim @is_known(known, top, day)
  claim if result is some(found) {
    @can_follow(found, top, end) and clock.day_of(found.start) == day
  }

  claim every stage: Stage {
    if @can_follow(stage, top, end) and clock.day_of(stage.start) == day {
      result is some(found) and found.start <= stage.start
    }
  }

  if clock.day_of(end) == day and @obstacle_given(known.private, @stage(top, end)) is none {
    return @stage(top, end)
  }

  for quarter in 0..96 {
    invariant @is_known(known, top, day)
    invariant every stage: Stage {
      if @can_follow(stage, top, end) and clock.day_of(stage.start) == day {
        stage.start >= day * minutes_per_day + quarter * 15
      }
    }

    start = day * minutes_per_day + quarter * minutes_between_offers
    if start <= end or known.is_ruled_out[quarter] { continue }
    if @obstacle_given(known.private, @stage(top, start)) is none { return @stage(top, start) }
    known.is_ruled_out[quarter] = true
  }

  none
}

pub fn Planner.first_offer(self, days: Int) -> Minute? {
  claim if result is some(first) {
    first % 15 == 0 and any plan: Descent { @offers(first, plan) }
  }

  // None on those days is earlier, or if it finds none, there are none.
  claim every start: Minute, plan: Descent {
    if start % 15 == 0
        and @offers(start, plan)
        and clock.day_of(start) < clock.day_of(@now) + days {
      result is some(first) and first <= start
    }
  }

  var memo = Memo()
  for ahead in 0..days {
    invariant @agrees_with(memo)
    invariant every start: Minute, plan: Descent {
      if start % 15 == 0 and @offers(start, plan) {
        clock.day_of(start) >= clock.day_of(@now) + ahead
      }
    }

    date = clock.date_of(@now + ahead * minutes_per_day)
    (private, starts) = (@private_on(@top(), date.day_number()), @quarter_hours(date))
    for done, start in starts {
      invariant @agrees_with(memo)
      invariant every i in 0..done {
        every plan: Descent { not @offers(starts[i], plan) }
      }

      if @slot_at(edit memo, private, start).obstacle is none { return start }
    }
  }

  none
}
