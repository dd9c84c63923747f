// The way down one strip, and when it passes each floor.
import bytes { Bytes, InStore }
import json { Json }
import ./apartment { Apartment }
import ./clock { Minute, Span }
import ./tower { Floor, Pace, Strip, Tower, most_landings }

// One unbroken ride, which cleans the floors from `top` to `bottom`. It has its own copy of the
// tower's figures, so the times that residents were given don't shift.
pub data Stage { strip: Strip, top: Floor, bottom: Floor, start: Minute, minutes_per_floor: Pace }
  where bottom <= top

// The stage that the tower has from this floor down.
pub fn Stage.new(tower: Tower, strip: Strip, top: Floor, start: Minute) -> Stage {
  bottom = tower.stage_bottom(top)
  Stage { strip, top, bottom, start, minutes_per_floor: tower.minutes_per_floor }
}

// Whether they differ only in when they start.
pub spec fn Stage.is_like(self, other: Stage) -> Bool { self == Stage { ..other, start: @start } }

pub fn Stage.has(self, floor: Int) -> Bool { @bottom <= floor <= @top }

pub fn Stage.end(self) -> Int { @start + (@top - @bottom + 1) * @minutes_per_floor }

pub fn Stage.span(self) -> Span { Span { start: @start, end: @end() } }

// When the cradle is at this floor.
pub fn Stage.pass(self, floor: Floor) -> Span {
  claim if @has(floor) {
    every minute: Int { result.has(minute) == (@floor_at(minute) == floor) }
  }

  arrives = @start + (@top - floor) * @minutes_per_floor
  Span { start: arrives, end: arrives + @minutes_per_floor }
}

// Where the cradle is at this minute, or none before it starts and after it ends.
pub fn Stage.floor_at(self, minute: Int) -> Int? {
  claim if result is some(floor) { @has(floor) }

  if @span().has(minute) { @top - (minute - @start) / @minutes_per_floor } else { none }
}

pub spec fn Stage.is_outside(self, home: Apartment, minute: Int) -> Bool {
  home.strips.has(@strip) and @floor_at(minute) == home.floor
}

// Each stage takes up below the one before, once that has ended, and the last ends at floor 1.
// `first_due` is explained at `original_start`.
pub data Descent { strip: Strip, stages: List<Stage>, first_due: Minute? = none }
  where 1 <= stages.size <= most_landings + 1
    and stages[stages.size - 1].bottom == 1
    and (every stage in stages { stage.strip == strip })
    and every i in 1..stages.size {
      stages[i].top == stages[i - 1].bottom - 1 and stages[i - 1].end() <= stages[i].start
    }

// A supervisor sees all of it. A resident is only sent their own visit.
pub Descent is Json

pub Descent is Bytes<InStore> {
  version = 2

  fn upgrade(take old: DescentV1) -> Descent { old.as_one_stage() }
}

// As it was saved when every descent was one ride.
data DescentV1 { strip: Strip, start: Minute, floors: Floor, minutes_per_floor: Pace }

pub DescentV1 is Bytes<InStore>

fn DescentV1.as_one_stage(self) -> Descent {
  DescentV1 { strip, start, floors, minutes_per_floor } = self
  Descent { strip, stages: [Stage { strip, top: floors, bottom: 1, start, minutes_per_floor }] }
}

// How many stages of a booked descent stay as they are, when it's moved or starts late. It's always
// called `kept`, and `stages[kept]` is the first that changes.
pub type KeptCount = Int where 0 <= it <= most_landings

// How many minutes late a stage starts.
pub type Delay = Int where 1 <= it <= 60, "Enter a whole number from 1 to 60."

pub fn Descent.floors(self) -> Floor { @stages[0].top }

// Whether it's on one of the tower's strips, passes every floor, and is divided at the landings.
pub fn Descent.covers(self, tower: Tower) -> Bool {
  tower.has_strip(@strip)
    and @floors() == tower.floors
    and @stages.all(stage => stage.bottom == tower.stage_bottom(stage.top))
}

pub fn Descent.last_stage(self) -> Stage { @stages[@stages.size - 1] }

pub fn Descent.start(self) -> Minute { @stages[0].start }

// Whether the stages after the first `kept` can be planned again.
pub fn Descent.can_be_moved(self, kept: Int, now: Int) -> Bool { kept > 0 or now < @start() }

// This tells which of the replaced plans in the history are this descent's own: those of its strip
// that have the same original start. It needs no time to move the cradle after those, and does
// after any other.
//
// Say that N2 is booked for 09:00, and at 09:05 the crew is said to be 10 minutes late. The 09:00
// plan goes in the history as having had the cradle through 09:05, so a move of 30 minutes would
// rule out 09:10. But the late plan saves the start that it missed as `first_due`, and every later
// plan carries that on, so they all have the original start 09:00. If it's called off, a new
// descent of N2 can only start in the future. Its original start is later, so it has to wait.
//
// A descent that's moved whole before that time has come hasn't had the cradle, so it's as good as
// new, and takes its new start as the original.
pub fn Descent.original_start(self) -> Minute { @first_due else @start() }

pub fn Descent.end(self) -> Int { @last_stage().end() }

// It includes any stops.
pub fn Descent.span(self) -> Span { Span { start: @start(), end: @end() } }

pub fn Descent.needs_cradle_in(self, span: Span) -> Bool {
  @stages.any(stage => stage.span().overlaps(span))
}

// Where the cradle is at this minute, or none before it starts, in a stop and after it ends.
pub fn Descent.floor_at(self, minute: Int) -> Int? {
  (try @stages.first_where(stage => stage.span().has(minute))).floor_at(minute)
}

pub spec fn Descent.is_outside(self, home: Apartment, minute: Int) -> Bool {
  any stage in @stages { stage.is_outside(home, minute) }
}

// When the cradle is at this floor.
pub fn Descent.pass(self, floor: Floor) -> Span {
  require floor <= @floors()
  claim every minute: Int {
    result.has(minute) == any stage in @stages { stage.floor_at(minute) == floor }
  }

  proof each_floor_is_in_one_stage(self, floor)
  stage = @stages.first_where(it => it.has(floor)) else panic("the stages leave out no floor")
  stage.pass(floor)
}

pub fn Descent.passes(self, home: Apartment) -> Bool {
  claim result == any minute: Int { @is_outside(home, minute) }

  proof each_floor_is_in_one_stage(self, home.floor)
  prove every stage in @stages {
    if stage.has(home.floor) { stage.floor_at(stage.pass(home.floor).start) == home.floor }
  }

  home.strips.has(@strip) and home.floor <= @floors()
}

// Whether it gets to any floor before `other` does.
pub fn Descent.is_ever_ahead_of(self, other: Descent) -> Bool {
  claim result == any floor: Floor {
    floor <= @floors() and floor <= other.floors() and @pass(floor).start < other.pass(floor).start
  }

  for floor in 1..=min(@floors(), other.floors()) {
    if @pass(floor).start < other.pass(floor).start { return true }
  }

  false
}

// ## What's true of every descent

pub proof fn stages_go_down_in_turn(descent: Descent) {
  spec stages = descent.stages
  claim every j in 0..stages.size {
    every i in 0..j {
      stages[i].bottom > stages[j].top and stages[i].end() <= stages[j].start
    }
  }
}

pub proof fn each_floor_is_in_one_stage(descent: Descent, floor: Floor) {
  spec stages = descent.stages
  claim (floor <= descent.floors()) == any stage in stages { stage.has(floor) }
  claim every j in 0..stages.size {
    every i in 0..j { not (stages[i].has(floor) and stages[j].has(floor)) }
  }

  stages_go_down_in_turn(descent)
}

// Whether it has the same floors, starts no earlier and goes no faster.
pub spec fn is_no_sooner(was: Stage, stage: Stage) -> Bool {
  (stage.top, stage.bottom) == (was.top, was.bottom)
    and stage.start >= was.start
    and stage.minutes_per_floor >= was.minutes_per_floor
}

pub proof fn floor_is_no_sooner(booked: Descent, late: Descent, floor: Floor) {
  require late.stages.size == booked.stages.size
  require every i in 0..booked.stages.size { is_no_sooner(booked.stages[i], late.stages[i]) }
  claim if floor <= booked.floors() { late.pass(floor).start >= booked.pass(floor).start }

  each_floor_is_in_one_stage(booked, floor)
  if booked.stages.find_where(stage => stage.has(floor)) is some(i) {
    is_passed_by_its_stage(booked, i, floor)
    is_passed_by_its_stage(late, i, floor)
    stage_is_no_sooner(booked.stages[i], late.stages[i], floor)
  }
}

proof fn stage_is_no_sooner(was: Stage, stage: Stage, floor: Floor) {
  require is_no_sooner(was, stage), was.has(floor)
  claim stage.pass(floor).start >= was.pass(floor).start

  prove (was.top - floor) * stage.minutes_per_floor >= (was.top - floor) * was.minutes_per_floor
}

proof fn is_passed_by_its_stage(descent: Descent, i: Int, floor: Floor) {
  require 0 <= i < descent.stages.size
  claim if descent.stages[i].has(floor) {
    floor <= descent.floors() and descent.pass(floor) == descent.stages[i].pass(floor)
  }

  each_floor_is_in_one_stage(descent, floor)
}

pub proof fn stages_end_just_at_landings(descent: Descent, tower: Tower, floor: Floor) {
  claim if descent.covers(tower) and 2 <= floor <= tower.floors {
    tower.landings.has(floor) == any stage in descent.stages { stage.bottom == floor }
  }

  each_floor_is_in_one_stage(descent, floor)
}

pub type Reason = Text
  where not it.is_blank() and it.char_count() <= 120, "Give a reason of up to 120 characters."

// What became of a descent that's no longer booked.
pub type Outcome = cleaned | moved | called_off(Reason)
