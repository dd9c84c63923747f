// The tower, its strips of windows, and the hours that its cleaners work.
import json { Json }
import ./clock
import ./clock { ClockTime, Weekdays }

pub table Side | letter: Str | label: Str {
  north        | "N"         | "North"
  east         | "E"         | "East"
  south        | "S"         | "South"
  west         | "W"         | "West"
}

pub const most_strips = 24

pub type StripNumber = Int where 1 <= it <= most_strips

// Strips are numbered clockwise as seen from above, so the north side's last is next to E1.
pub data Strip { side: Side, number: StripNumber }

pub fn Strip.name(self) -> Text { "{@side.letter}{@number}" }

// Rows are saved under a strip's name, so two that shared one would overwrite each other.
pub proof fn names_differ(one: Strip, other: Strip) {
  claim (one.name() == other.name()) == (one == other)
}

pub Strip is Shown {
  fn text(self) -> Text { @name() }
}

pub Strip is FromText {
  fn read(text: Str) -> Strip? {
    side = try Side.all.first_where(side => text.starts_with(side.letter))
    number = try (try text.strip_prefix(side.letter)).parse_digits(10)
    Strip { side, number: try StripNumber.of(number) }
  }
}

test "a strip is read back from its name" (strip: Strip) {
  expect Strip.read(strip.name()) == strip
  expect Strip.read(each("", "N", "N0", "N25", "X1", "N-1")) is none
}

// A form shows the message that follows each `where`.
pub type TowerName = Text
  where not it.is_blank() and it.char_count() <= 60, "Enter a name of up to 60 characters."

pub type Floor = Int where 1 <= it <= 200, "Enter a number from 1 to 200."
pub type StripCount = Int where 0 <= it <= most_strips, "Enter a number from 0 to 24."
pub type Pace = Int where 1 <= it <= 60, "Enter from 1 to 60 minutes."
pub type Changeover = Int where 0 <= it <= 240, "Enter from 0 to 240 minutes."

// The limits on landings, which the server and the Landings field both go by.
pub const most_landings = 9
pub const most_landings_in_words = "nine"
pub const not_a_landing = "A landing has to be from floor 2 to the top."

pub fn can_be_landing(floor: Int, top: Floor) -> Bool { 2 <= floor <= top }

// A `where` can't take its message from a constant, so this one spells the number out.
pub type Landings = List<Floor> where it.size <= most_landings, "Choose up to nine landings."

pub data StripCounts { north: StripCount, east: StripCount, south: StripCount, west: StripCount }

pub data Tower {
  name: TowerName,
  floors: Floor,
  strip_counts: StripCounts,
  minutes_per_floor: Pace,
  minutes_to_move: Changeover,  // from one strip to the next
  workdays: Weekdays,
  work_starts: ClockTime,
  work_ends: ClockTime,
  keeps_midday_break: Bool,
  landings: Landings = [],  // where the crew can step off after cleaning that floor, in any order
}

// A supervisor sees and sets all of it.
pub Tower is Json

pub fn Tower.strip_count(self, side: Side) -> StripCount {
  match side {
    :north => @strip_counts.north
    :east => @strip_counts.east
    :south => @strip_counts.south
    :west => @strip_counts.west
  }
}

pub fn Tower.has_strip(self, strip: Strip) -> Bool { strip.number <= @strip_count(strip.side) }

pub fn Tower.strips_on(self, side: Side) -> List<Strip> {
  claim every strip: Strip {
    result.has(strip) == (strip.side == side and @has_strip(strip))
  } by {
    prove if strip.side == side and @has_strip(strip) { result[strip.number - 1] == strip }
  }

  List.filled_by(@strip_count(side), i => Strip { side, number: i + 1 })
}

pub fn Tower.strips(self) -> List<Strip> {
  claim every strip: Strip { result.has(strip) == @has_strip(strip) }

  Side.all.flat_map(side => @strips_on(side))
}

pub fn Tower.descent_minutes(self) -> Int { @floors * @minutes_per_floor }

// The last floor of the stage that begins at `top`.
pub fn Tower.stage_bottom(self, top: Floor) -> Floor {
  claim result <= top and (result == 1 or @landings.has(result))
  claim every landing in @landings { landing <= result or landing > top }

  var bottom: Floor = 1
  for landing in @landings {
    if bottom < landing <= top { bottom = landing }
  }

  bottom
}

// The top floor of each stage, from the roof down.
pub fn Tower.stage_tops(self) -> List<Floor> {
  var tops: List<Floor> = [@floors], bottom = @stage_bottom(@floors)
  while bottom > 1 {
    tops.push(bottom - 1)
    bottom = @stage_bottom(bottom - 1)
  }

  tops
}

pub fn Tower.stage_minutes(self, top: Floor) -> Int {
  (top - @stage_bottom(top) + 1) * @minutes_per_floor
}

pub fn Tower.workday_minutes(self) -> Int {
  clock.since_midnight(@work_ends) - clock.since_midnight(@work_starts)
}
