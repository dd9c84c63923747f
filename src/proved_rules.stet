// The rules that `State.rules` proves of every change, and never runs. rules.stet has those that
// are also tested as the server runs.
import ../share/descent { Delay, Descent, KeptCount, Stage }
import ./free_times
import ./state { State }

// ## What's booked

// So a later mutation can't skip the working hours, the midday break or the time to move the
// cradle.
pub spec fn books_only_free_times(before: State, after: State, now: Int) -> Bool {
  every name: Text {
    if after.booked.row(name) is some(descent) and before.booked.row(name) != descent {
      is_booked_free(before, after, descent, now) or is_started_late(before, after, descent, now)
    }
  }
}

// In both of these, the test of `after` is for a change that books several at once.
pub spec fn is_booked_free(before: State, after: State, descent: Descent, now: Int) -> Bool {
  any kept: KeptCount {
    free_times.can_be_booked(before, descent, kept, now)
      and after.tower is some(tower)
      and every i in kept..descent.stages.size {
        free_times.has_the_cradle(after, tower, descent.stages[i], descent.original_start())
      }
  }
}

pub spec fn is_started_late(before: State, after: State, descent: Descent, now: Int) -> Bool {
  (any kept: KeptCount, minutes: Delay {
    free_times.can_start_late(before, descent, kept, minutes, now)
  })
    and after.tower is some(tower)
    and every stage in descent.stages {
      was_booked(before, descent, stage)
        or free_times.has_the_cradle(after, tower, stage, descent.original_start())
    }
}

pub spec fn was_booked(before: State, descent: Descent, stage: Stage) -> Bool {
  before.booked.row(descent.strip.name()) is some(earlier) and earlier.stages.has(stage)
}

// What the crew could keep to before a change, they can keep to after it.
pub spec fn leaves_plans_workable(before: State, after: State, now: Int) -> Bool {
  was = before.tower else return true
  tower = after.tower else return false
  every name: Text {
    if before.booked.row(name) is some(earlier) and after.booked.row(name) is some(descent) {
      every stage in descent.stages {
        if earlier.stages.has(stage) and stage.start > now {
          free_times.still_fits(before, was, after, tower, stage, descent.original_start())
        }
      }
    }
  }
}

// ## One cradle

// Whether no descent that's booked under another name needs the cradle during this stage.
pub spec fn is_apart(db: State, name: Text, stage: Stage) -> Bool {
  every other_name: Text {
    if other_name != name and db.booked.row(other_name) is some(other) {
      not other.needs_cradle_in(stage.span())
    }
  }
}

// So the kept stages, which `rules.descents_are_apart` skips, are apart too.
pub spec fn has_one_cradle(db: State) -> Bool {
  every name: Text {
    if db.booked.row(name) is some(descent) {
      every stage in descent.stages { is_apart(db, name, stage) }
    }
  }
}

pub proof fn a_new_server_has_one_cradle() { claim has_one_cradle(State {}) }

// ## The history, and where rows are filed

// The history tells residents of a change, and the planner where the cradle has been. So no descent
// may just vanish, even if it's there already from an earlier booking.
pub spec fn records_each_ending(before: State, after: State, now: Int) -> Bool {
  every name: Text {
    if before.booked.row(name) is some(descent) and after.booked.row(name) != descent {
      any key: (Int, Text) {
        before.history.row(key) is none
          and after.history.row(key) is some(ended)
          and ended.descent == descent
          and ended.closed_at == now
      }
    }
  }
}

// Residents are told what last became of a descent, so an extra row would be as bad as an edit.
pub spec fn records_only_endings(before: State, after: State, now: Int) -> Bool {
  every key: (Int, Text) {
    if before.history.row(key) is none and after.history.row(key) is some(ended) {
      name = ended.descent.strip.name()
      before.booked.row(name) == ended.descent
        and after.booked.row(name) != ended.descent
        and ended.closed_at == now
    }
  }
}

// Booking finds a strip's descent by its name, and the planner finds recent ones by their last
// stage's start.
pub spec fn is_filed(db: State) -> Bool {
  (every name: Text {
    if db.booked.row(name) is some(descent) { name == descent.strip.name() }
  })
    and every key: (Int, Text) {
      if db.history.row(key) is some(ended) { key.0 == ended.descent.last_stage().start }
    }
}

// `State.rules` proves that each change keeps it, and a start tests `rules.descents_are_filed`.
pub proof fn a_new_server_is_filed() { claim is_filed(State {}) }

pub proof fn a_strip_has_one_descent(db: State, name: Text, other_name: Text) {
  claim if is_filed(db)
      and db.booked.row(name) is some(one)
      and db.booked.row(other_name) is some(other) {
    (one.strip == other.strip) == (name == other_name)
  }
}

// ## Homes

// So no home is altered as a side effect, out of sight of the claims in src/apartments.stet. All
// that goes with an edit is telling its residents.
pub spec fn changes_homes_alone(before: State, after: State) -> Bool {
  (every id: Text { after.apartments.row(id) == before.apartments.row(id) })
    or identical(after, State {
      ..before,
      apartments: after.apartments,
      home_edits: after.home_edits,
    })
}
