// One ride down one strip, and when it passes each floor.
import json { Json }
import ./apartment { Apartment }
import ./clock { Minute, Span }
import ./tower { Floor, Pace, Strip, Tower }

// It has its own copy of the tower's figures, so the times that residents were given don't shift.
pub data Descent { strip: Strip, start: Minute, floors: Floor, minutes_per_floor: Pace }

// There's nothing in it to hide from anyone whose windows it passes.
pub Descent is Json

pub fn Descent.new(tower: Tower, strip: Strip, start: Minute) -> Descent {
  Descent { strip, start, floors: tower.floors, minutes_per_floor: tower.minutes_per_floor }
}

// Whether it's on one of the tower's strips, and passes every floor.
pub fn Descent.covers(self, tower: Tower) -> Bool {
  tower.has_strip(@strip) and @floors == tower.floors
}

pub fn Descent.end(self) -> Int { @start + @floors * @minutes_per_floor }

pub fn Descent.span(self) -> Span { Span { start: @start, end: @end() } }

// When the cradle is at this floor.
pub fn Descent.pass(self, floor: Floor) -> Span {
  claim if floor <= @floors {
    every minute: Int { result.has(minute) == (@floor_at(minute) == floor) }
  }

  arrives = @start + (@floors - floor) * @minutes_per_floor
  Span { start: arrives, end: arrives + @minutes_per_floor }
}

// Where the cradle is at this minute, or none before it starts and after it ends.
pub fn Descent.floor_at(self, minute: Int) -> Int? {
  if @span().has(minute) { @floors - (minute - @start) / @minutes_per_floor } else { none }
}

pub spec fn Descent.is_outside(self, home: Apartment, minute: Int) -> Bool {
  home.strips.has(@strip) and @floor_at(minute) == home.floor
}

pub fn Descent.passes(self, home: Apartment) -> Bool {
  claim result == any minute: Int { @is_outside(home, minute) }

  is_passed = home.strips.has(@strip) and home.floor <= @floors
  prove if is_passed { @is_outside(home, @pass(home.floor).start) }
  is_passed
}

pub type Reason = Text
  where not it.is_blank() and it.char_count() <= 120, "Give a reason of up to 120 characters."

// What became of a descent that's no longer booked.
pub type Outcome = cleaned | moved | called_off(Reason)
