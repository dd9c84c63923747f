// The tests behind `State.rules` and `State.invariants`. Each takes the State before and after a
// change, and skips the tables that it left alone.
import server/store
import ../share/apartment { Apartment }
import ../share/descent { Delay, Descent, KeptCount, Stage, stages_go_down_in_turn }
import ../share/tower { Tower }
import ./free_times
import ./privacy
import ./state { State }

pub fn keeps_privacy(before: State, after: State, now: Int) -> Bool {
  is_unaffected = is_same(before.booked, after.booked)
    and is_same(before.private_hours, after.private_hours)
    and is_same(before.apartments, after.apartments)

  is_unaffected or privacy.first_new_intrusion(before, after, now) is none
}

// ## Who may change what

pub fn changes_only_own_details(before: State, after: State, user_id: Str) -> Bool {
  after.names.all_changes(before.names, (id, _, _) => id == user_id)
    and after.requests.all_changes(before.requests, (id, _, _) => id == user_id)
}

// Even its owner can't remove a row, so that hours only go by way of src/my_hours.stet.
pub fn changes_only_own_hours(before: State, after: State, user_id: Str) -> Bool {
  after.private_hours.all_changes(before.private_hours, ((_, id), _, stored) => {
    if stored is none { not after.residents.has(id) } else { id == user_id }
  })
}

pub fn leaves_plans_alone(before: State, after: State) -> Bool {
  // A new table won't compile until it's listed here, so that someone decides who may change it.
  State {
    tower,
    apartments,
    residents,
    booked,
    history,
    last_cleaned,
    names: _,
    requests: _,
    move_outs: _,
    home_edits: _,
    private_hours: _,
  } = after

  tower == before.tower
    and is_same(before.apartments, apartments)
    and is_same(before.residents, residents)
    and is_same(before.booked, booked)
    and is_same(before.history, history)
    and is_same(before.last_cleaned, last_cleaned)
}

fn is_same<K: store.SavedKey, V: Equal + Copy + Owned, By: store.Indexes<K, V>>(
  before: store.Table<K, V, store.InMemory, By>,
  after: store.Table<K, V, store.InMemory, By>,
) -> Bool {
  after.all_changes(before, (_, _, _) => false)
}

// ## Moving out
// Someone who has no name has no account, since their invitation was withdrawn.

pub fn tells_of_each_move_out(before: State, after: State, now: Moment) -> Bool {
  after.residents.all_changes(before.residents, (id, old_home, _) => {
    home_id = old_home else return true
    is_told = after.move_outs.get(id) is some(notice)
      and notice.number == before.apartments.get(home_id)?.number
      and notice.at == now

    is_told or not after.names.has(id)
  })
}

pub fn keeps_notices(before: State, after: State, user_id: Str) -> Bool {
  after.move_outs.all_changes(before.move_outs, (id, _, notice) => {
    if notice is none { return id == user_id or not after.names.has(id) }
    before.residents.get(id) is some(home_id) and after.residents.get(id) != home_id
  })
}

// ## Changes to a home's floor or strips

pub fn tells_of_each_home_edit(before: State, after: State, now: Moment) -> Bool {
  after.apartments.all_changes(before.apartments, (home_id, old_home, new_home) => {
    (some(was), some(home)) = (old_home, new_home) else return true
    home.has_same_windows(was)
      or after.residents_of(home_id).all(id => is_told_of_edit(before, after, id, was, now))
  })
}

fn is_told_of_edit(before: State, after: State, id: Str, was: Apartment, now: Moment) -> Bool {
  notice = after.home_edits.get(id) else return false
  notice.at == now and match before.home_edits.get(id) {
    some(earlier) => notice.floor == earlier.floor and notice.strips == earlier.strips
    none => notice.floor == was.floor and notice.strips == was.strips
  }
}

pub fn keeps_home_edits(before: State, after: State, user_id: Str) -> Bool {
  have_cause = after.home_edits.all_changes(before.home_edits, (id, _, notice) => {
    if notice is none { return id == user_id or not after.residents.has(id) }
    after.residents.get(id) is some(home_id)
      and before.apartments.get(home_id) is some(was)
      and after.apartments.get(home_id) is some(home)
      and not home.has_same_windows(was)
  })

  none_left_behind = after.residents.all_changes(before.residents, (id, old_home, _) => {
    old_home is none or not after.home_edits.has(id)
  })

  have_cause and none_left_behind
}

// ## Descents

pub fn books_ahead_at_pace(before: State, after: State, now: Int) -> Bool {
  all_new_stages(before, after, (_, stage) => {
    stage.start > now and stage.minutes_per_floor == after.tower?.minutes_per_floor
  })
}

// This leaves out the stages that were kept when the rest of a descent was moved.
fn all_new_stages(before: State, after: State, passes: fn(Text, Stage) -> Bool) -> Bool {
  after.booked.all_changes(before.booked, (name, earlier, changed) => {
    descent = changed else return true
    descent.stages.all(stage => earlier?.stages.has(stage) == true or passes(name, stage))
  })
}

// So a later mutation can't skip the working hours, the midday break or the time to move the
// cradle.
pub spec fn books_only_free_times(before: State, after: State, now: Int) -> Bool {
  every name: Text {
    if after.booked.row(name) is some(descent) and before.booked.row(name) != descent {
      is_booked_free(before, after, descent, now) or is_started_late(before, after, descent, now)
    }
  }
}

// In both of these, the test of `after` is for a change that books several at once.
spec fn is_booked_free(before: State, after: State, descent: Descent, now: Int) -> Bool {
  any kept: KeptCount {
    free_times.can_be_booked(before, descent, kept, now)
      and after.tower is some(tower)
      and every i in kept..descent.stages.size {
        free_times.has_the_cradle(after, tower, descent.stages[i], descent.original_start())
      }
  }
}

spec fn is_started_late(before: State, after: State, descent: Descent, now: Int) -> Bool {
  (any kept: KeptCount, minutes: Delay {
    free_times.can_start_late(before, descent, kept, minutes, now)
  })
    and after.tower is some(tower)
    and every stage in descent.stages {
      was_booked(before, descent, stage)
        or free_times.has_the_cradle(after, tower, stage, descent.original_start())
    }
}

spec fn was_booked(before: State, descent: Descent, stage: Stage) -> Bool {
  before.booked.row(descent.strip.name()) is some(earlier) and earlier.stages.has(stage)
}

// What the crew could keep to before a change, they can keep to after it.
pub spec fn leaves_plans_workable(before: State, after: State, now: Int) -> Bool {
  was = before.tower else return true
  tower = after.tower else return false
  every name: Text {
    if before.booked.row(name) is some(earlier) and after.booked.row(name) is some(descent) {
      every stage in descent.stages {
        if earlier.stages.has(stage) and stage.start > now {
          free_times.still_fits(before, was, after, tower, stage, descent.original_start())
        }
      }
    }
  }
}

// The history tells residents of a change, and the planner where the cradle has been. So no descent
// may just vanish, even if it's there already from an earlier booking.
pub spec fn records_each_ending(before: State, after: State, now: Int) -> Bool {
  every name: Text {
    if before.booked.row(name) is some(descent) and after.booked.row(name) != descent {
      any key: (Int, Text) {
        before.history.row(key) is none
          and after.history.row(key) is some(ended)
          and ended.descent == descent
          and ended.closed_at == now
      }
    }
  }
}

// Residents are told what last became of a descent, so an extra row would be as bad as an edit.
pub spec fn records_only_endings(before: State, after: State, now: Int) -> Bool {
  every key: (Int, Text) {
    if before.history.row(key) is none and after.history.row(key) is some(ended) {
      name = ended.descent.strip.name()
      before.booked.row(name) == ended.descent
        and after.booked.row(name) != ended.descent
        and ended.closed_at == now
    }
  }
}

// Booking finds a strip's descent by its name, and the planner finds recent ones by their last
// stage's start.
pub spec fn is_filed(db: State) -> Bool {
  (every name: Text {
    if db.booked.row(name) is some(descent) { name == descent.strip.name() }
  })
    and every key: (Int, Text) {
      if db.history.row(key) is some(ended) { key.0 == ended.descent.last_stage().start }
    }
}

// `State.rules` proves that each change keeps it, and a start tests `descents_are_filed`.
pub proof fn a_new_server_is_filed() { claim is_filed(State {}) }

pub proof fn a_strip_has_one_descent(db: State, name: Text, other_name: Text) {
  claim if is_filed(db)
      and db.booked.row(name) is some(one)
      and db.booked.row(other_name) is some(other) {
    (one.strip == other.strip) == (name == other_name)
  }
}

pub fn descents_are_filed(before: State, after: State) -> Bool {
  are_named = after.booked.all_changes(before.booked, (name, _, changed) => {
    changed is not some(descent) or name == descent.strip.name()
  })

  are_dated = after.history.all_changes(before.history, (key, _, changed) => {
    changed is not some(ended) or key.0 == ended.descent.last_stage().start
  })

  are_named and are_dated
}

pub fn descents_are_apart(before: State, after: State) -> Bool {
  all_new_stages(before, after, (name, stage) => has_cradle_to_itself(after, name, stage))
}

// Whether no descent that's booked under another name needs the cradle during this stage.
pub spec fn is_apart(db: State, name: Text, stage: Stage) -> Bool {
  every other_name: Text {
    if other_name != name and db.booked.row(other_name) is some(other) {
      not other.needs_cradle_in(stage.span())
    }
  }
}

// So the kept stages, which `descents_are_apart` skips, are apart too.
pub spec fn has_one_cradle(db: State) -> Bool {
  every name: Text {
    if db.booked.row(name) is some(descent) {
      every stage in descent.stages { is_apart(db, name, stage) }
    }
  }
}

pub proof fn a_new_server_has_one_cradle() { claim has_one_cradle(State {}) }

fn has_cradle_to_itself(db: State, name: Text, stage: Stage) -> Bool {
  claim result == is_apart(db, name, stage)

  rows = db.booked.all().to_list()
  prove every row in rows { db.booked.row(row.0) == row.1 }
  rows.all(row => row.0 == name or not row.1.needs_cradle_in(stage.span()))
}

pub fn descents_are_whole(before: State, after: State) -> Bool {
  after.booked.all_new_values(before.booked, it => it, descent => is_whole(after, descent))
    and (after.tower == before.tower or after.booked.all().values().all(it => is_whole(after, it)))
}

fn is_whole(db: State, descent: Descent) -> Bool {
  db.tower is some(tower) and descent.covers(tower)
}

// ## Why a booking takes only free times, and leaves the other plans workable

// Whether all that's changed is that `descent` is booked, and any that it replaces is in the
// history as moved. That one either hadn't started, or has the same original start.
pub spec fn only_books(before: State, after: State, descent: Descent, now: Int) -> Bool {
  name = descent.strip.name()
  after.tower == before.tower
    and after.booked.row(name) == descent
    and after.booked.differs_only_at(before.booked, name)
    and every key: (Int, Text) {
      if after.history.row(key) is some(ended) and before.history.row(key) != ended {
        before.booked.row(name) == ended.descent
          and ended.descent.strip == descent.strip
          and ended.outcome is :moved
          and ended.closed_at == now
          and (now < ended.descent.start()
            or ended.descent.original_start() == descent.original_start())
      }
    }
}

pub proof fn booking_keeps_the_rules(
  before: State,
  after: State,
  descent: Descent,
  kept: KeptCount,
  now: Int,
) {
  require is_filed(before), only_books(before, after, descent, now)
  require free_times.can_be_booked(before, descent, kept, now)
  require kept > 0
    or before.booked.row(descent.strip.name()) is not some(earlier)
    or now < earlier.start()
  claim books_only_free_times(before, after, now)
  claim leaves_plans_workable(before, after, now)

  if before.tower is some(tower) {
    prove every i in kept..descent.stages.size {
      free_times.has_the_cradle(before, tower, descent.stages[i], descent.original_start())
    }

    plans_keep_the_cradle(before, after, tower, descent, now)
    prove is_booked_free(before, after, descent, now)
  }
}

pub proof fn late_start_keeps_the_rules(
  before: State,
  after: State,
  descent: Descent,
  kept: KeptCount,
  minutes: Delay,
  now: Int,
) {
  require is_filed(before), only_books(before, after, descent, now)
  require free_times.can_start_late(before, descent, kept, minutes, now)
  claim books_only_free_times(before, after, now)
  claim leaves_plans_workable(before, after, now)

  if before.tower is some(tower) {
    plans_keep_the_cradle(before, after, tower, descent, now)
    prove is_started_late(before, after, descent, now)
  }
}

proof fn plans_keep_the_cradle(
  before: State,
  after: State,
  tower: Tower,
  descent: Descent,
  now: Int,
) {
  require is_filed(before), only_books(before, after, descent, now), before.tower == tower
  require every stage in descent.stages {
    was_booked(before, descent, stage)
      or free_times.has_the_cradle(before, tower, stage, descent.original_start())
  }

  claim leaves_plans_workable(before, after, now)
  claim every stage in descent.stages {
    if free_times.has_the_cradle(before, tower, stage, descent.original_start()) {
      free_times.has_the_cradle(after, tower, stage, descent.original_start())
    }
  }

  prove every stage in descent.stages {
    if free_times.has_the_cradle(before, tower, stage, descent.original_start()) {
      free_times.has_the_cradle(after, tower, stage, descent.original_start())
    }
  } by {
    own_stage_keeps_the_cradle(before, after, tower, descent, stage, now)
  }

  prove every name: Text {
    if name != descent.strip.name() and before.booked.row(name) is some(other) {
      every stage in other.stages {
        if free_times.has_the_cradle(before, tower, stage, other.original_start()) {
          free_times.has_the_cradle(after, tower, stage, other.original_start())
        }
      }
    }
  } by {
    others_keep_the_cradle(before, after, tower, descent, name, now)
  }
}

pub proof fn booking_keeps_one_cradle(before: State, after: State, descent: Descent) {
  spec name = descent.strip.name()

  require after.booked.row(name) == descent, after.booked.differs_only_at(before.booked, name)
  require every stage in descent.stages {
    (before.booked.row(name) is some(earlier) and earlier.stages.has(stage))
      or is_apart(before, name, stage)
  }

  claim if has_one_cradle(before) { has_one_cradle(after) }

  if has_one_cradle(before) {
    prove every stage in descent.stages { is_apart(before, name, stage) }
    prove every other_name: Text {
      if other_name != name and before.booked.row(other_name) is some(other) {
        every stage in other.stages { not descent.needs_cradle_in(stage.span()) }
      }
    }
  }
}

proof fn own_stage_keeps_the_cradle(
  before: State,
  after: State,
  tower: Tower,
  descent: Descent,
  stage: Stage,
  now: Int,
) {
  require only_books(before, after, descent, now), stage.strip == descent.strip
  claim if free_times.has_the_cradle(before, tower, stage, descent.original_start()) {
    free_times.has_the_cradle(after, tower, stage, descent.original_start())
  }

  if before.booked.row(descent.strip.name()) is some(earlier) { stages_go_down_in_turn(earlier) }
}

proof fn others_keep_the_cradle(
  before: State,
  after: State,
  tower: Tower,
  descent: Descent,
  name: Text,
  now: Int,
) {
  require is_filed(before), only_books(before, after, descent, now)
  require every stage in descent.stages {
    was_booked(before, descent, stage)
      or free_times.has_the_cradle(before, tower, stage, descent.original_start())
  }

  claim if name != descent.strip.name() and before.booked.row(name) is some(other) {
    every stage in other.stages {
      if free_times.has_the_cradle(before, tower, stage, other.original_start()) {
        free_times.has_the_cradle(after, tower, stage, other.original_start())
      }
    }
  }

  if name != descent.strip.name() and before.booked.row(name) is some(other) {
    prove other.strip != descent.strip
    prove every stage in other.stages {
      if free_times.has_the_cradle(before, tower, stage, other.original_start()) {
        every theirs in descent.stages {
          free_times.leave_time_to_move(tower, stage.span(), theirs.span())
        }
      }
    }
  }
}

// ## Homes

// So no home is altered as a side effect, out of sight of the claims in src/apartments.stet. All
// that goes with an edit is telling its residents.
pub spec fn changes_homes_alone(before: State, after: State) -> Bool {
  (every id: Text { after.apartments.row(id) == before.apartments.row(id) })
    or identical(after, State {
      ..before,
      apartments: after.apartments,
      home_edits: after.home_edits,
    })
}

pub fn homes_fit(before: State, after: State) -> Bool {
  homes = after.apartments
  homes.all_new_values(before.apartments, it => copy it, home => fits(after, home))
    and (after.tower == before.tower or homes.all().values().all(home => fits(after, home)))
}

fn fits(db: State, home: Apartment) -> Bool { db.tower is some(tower) and home.is_on(tower) }

pub fn homes_exist(before: State, after: State) -> Bool {
  after.residents.all_new_values(before.residents, id => copy id, id => after.apartments.has(id))
    and after.apartments.all_changes(before.apartments, (id, _, _) => {
      after.apartments.has(id) or after.resident_count(id) == 0
    })
}

pub fn hours_are_at_home(before: State, after: State) -> Bool {
  are_at_home = after.private_hours.all_changes(
    before.private_hours,
    ((home_id, id), _, stored) => {
      stored is none or (stored?.owner == id and after.residents.get(id) == home_id)
    },
  )

  none_left_behind = after.residents.all_changes(before.residents, (id, old_home, _) => {
    old_home is not some(home_id) or not after.private_hours.has((home_id, id))
  })

  are_at_home and none_left_behind
}
