// When other descents have the cradle. That's each stage that's booked, and each in the history
// that the cradle may still be on its way from.
import ../share/clock { Minute, Span }
import ../share/descent { Descent, Stage, stages_go_down_in_turn }
import ../share/tower { Strip, Tower, names_differ }
import ./free_times { has_the_cradle, leave_time_to_move }
import ./proved_rules { is_filed }
import ./state { Ended, State }

// The tallest tower at the slowest pace, and then the longest move.
const longest_use_of_cradle = 200 * 60 + 240

pub fn are_too_close(a: Span, b: Span, minutes_to_move: Int) -> Bool {
  a.start < b.end + minutes_to_move and b.start < a.end + minutes_to_move
}

// The times that a stage of this strip has to keep clear of. `original_start` is that of its
// descent, or none for a new one (see `Descent.original_start`).
pub fn other_uses(
  db: State,
  tower: Tower,
  strip: Strip,
  original_start: Minute?,
  now: Minute,
) -> List<Span> {
  claim every name: Text {
    if db.booked.row(name) is some(other) and name != strip.name() {
      every stage in other.stages { result.has(stage.span()) }
    }
  }

  claim if is_filed(db) {
    every stage: Stage {
      if stage.strip == strip and stage.start > now {
        (every other in result { leave_time_to_move(tower, stage.span(), other) })
          == has_the_cradle(db, tower, stage, original_start)
      }
    }
  }

  own_name = strip.name()
  prove every other: Strip { (other.name() == own_name) == (other == strip) } by {
    names_differ(other, strip)
  }

  spans_of(booked_apart_from(db, own_name))
    + still_moving_from(db, tower, strip, original_start, now)
}

fn spans_of(descents: [Descent]) -> List<Span> {
  claim every span: Span {
    result.has(span) == any descent in descents {
      any stage in descent.stages { stage.span() == span }
    }
  }

  descents.flat_map(descent => descent.stages.map(stage => stage.span()))
}

// The strip's own descent is no obstacle, since a new one would replace it.
fn booked_apart_from(db: State, own_name: Text) -> List<Descent> {
  claim every other: Descent {
    result.has(other) == any name: Text { name != own_name and db.booked.row(name) == other }
  }

  rows = db.booked.all().to_list()
  prove every row in rows { db.booked.row(row.0) == row.1 }
  rows.filter(row => row.0 != own_name).map(row => row.1)
}

// The rides that are over, but that the cradle may still be on its way from.
fn still_moving_from(
  db: State,
  tower: Tower,
  strip: Strip,
  original_start: Minute?,
  now: Minute,
) -> List<Span> {
  claim if is_filed(db) {
    every ride: Span {
      result.has(ride)
        == (ride.end + tower.minutes_to_move > now and any key: (Int, Text) {
          db.history.row(key) is some(ended) and is_ride_of(ended, strip, original_start, ride)
        })
    }
  }

  rides =
    ended_since(db, now - longest_use_of_cradle).flat_map(it => rides_of(it, strip, original_start))
  rides.filter(ride => ride.end + tower.minutes_to_move > now)
}

fn ended_since(db: State, earliest: Int) -> List<Ended> {
  claim every ended in result {
    any key: (Int, Text) { db.history.row(key) == ended }
  }

  claim every key: (Int, Text) {
    if key.0 >= earliest and db.history.row(key) is some(ended) { result.has(ended) }
  }

  db.history.all().from(earliest).values()
}

spec fn is_ride_of(ended: Ended, strip: Strip, original_start: Minute?, ride: Span) -> Bool {
  claim if result { ride.end <= ended.descent.last_stage().start + 200 * 60 } by {
    stages_go_down_in_turn(ended.descent)
  }

  not free_times.is_own_replaced_plan(ended, strip, original_start)
    and any stage in ended.descent.stages { free_times.time_on_the_ropes(ended, stage) == ride }
}

fn rides_of(ended: Ended, strip: Strip, original_start: Minute?) -> List<Span> {
  claim every ride: Span {
    result.has(ride) == is_ride_of(ended, strip, original_start, ride)
  }

  is_own_plan = ended.descent.strip == strip and original_start == ended.descent.original_start()
  if is_own_plan and ended.outcome is :moved { return [] }
  ended.descent.stages.filter_map(stage => ride_of(ended, stage))
}

// A stage that's called off or replaced once it has started has had the cradle through that minute.
fn ride_of(ended: Ended, stage: Stage) -> Span? {
  claim result == free_times.time_on_the_ropes(ended, stage)

  planned = stage.span()
  match ended.closed_at {
    _ if ended.outcome is :cleaned => planned
    some(stop) if stop >= planned.start => Span { ..planned, end: min(stop + 1, planned.end) }
    else => none
  }
}
