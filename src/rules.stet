// The tests behind `State.rules` and `State.invariants`. Each takes the State before and after a
// change, and skips the tables that it left alone. The rules that never run are in
// proved_rules.stet.
import server/store
import ../share/apartment { Apartment }
import ../share/descent { Descent, Stage }
import ./privacy
import ./proved_rules
import ./state { State }

pub fn keeps_privacy(before: State, after: State, now: Int) -> Bool {
  is_unaffected = is_same(before.booked, after.booked)
    and is_same(before.private_hours, after.private_hours)
    and is_same(before.apartments, after.apartments)

  is_unaffected or privacy.first_new_intrusion(before, after, now) is none
}

// ## Who may change what

pub fn changes_only_own_details(before: State, after: State, user_id: Str) -> Bool {
  after.names.all_changes(before.names, (id, _, _) => id == user_id)
    and after.requests.all_changes(before.requests, (id, _, _) => id == user_id)
}

// Even its owner can't remove a row, so that hours only go by way of src/my_hours.stet.
pub fn changes_only_own_hours(before: State, after: State, user_id: Str) -> Bool {
  after.private_hours.all_changes(before.private_hours, ((_, id), _, stored) => {
    if stored is none { not after.residents.has(id) } else { id == user_id }
  })
}

pub fn leaves_plans_alone(before: State, after: State) -> Bool {
  // A new table won't compile until it's listed here, so that someone decides who may change it.
  State {
    tower,
    apartments,
    residents,
    booked,
    history,
    last_cleaned,
    names: _,
    requests: _,
    move_outs: _,
    home_edits: _,
    private_hours: _,
  } = after

  tower == before.tower
    and is_same(before.apartments, apartments)
    and is_same(before.residents, residents)
    and is_same(before.booked, booked)
    and is_same(before.history, history)
    and is_same(before.last_cleaned, last_cleaned)
}

fn is_same<K: store.SavedKey, V: Equal + Copy + Owned, By: store.Indexes<K, V>>(
  before: store.Table<K, V, store.InMemory, By>,
  after: store.Table<K, V, store.InMemory, By>,
) -> Bool {
  after.all_changes(before, (_, _, _) => false)
}

// ## Homes, and who lives in them

pub fn homes_fit(before: State, after: State) -> Bool {
  homes = after.apartments
  homes.all_new_values(before.apartments, it => copy it, home => fits(after, home))
    and (after.tower == before.tower or homes.all().values().all(home => fits(after, home)))
}

fn fits(db: State, home: Apartment) -> Bool { db.tower is some(tower) and home.is_on(tower) }

pub fn homes_exist(before: State, after: State) -> Bool {
  after.residents.all_new_values(before.residents, id => copy id, id => after.apartments.has(id))
    and after.apartments.all_changes(before.apartments, (id, _, _) => {
      after.apartments.has(id) or after.resident_count(id) == 0
    })
}

pub fn hours_are_at_home(before: State, after: State) -> Bool {
  are_at_home = after.private_hours.all_changes(
    before.private_hours,
    ((home_id, id), _, stored) => {
      stored is none or (stored?.owner == id and after.residents.get(id) == home_id)
    },
  )

  none_left_behind = after.residents.all_changes(before.residents, (id, old_home, _) => {
    old_home is not some(home_id) or not after.private_hours.has((home_id, id))
  })

  are_at_home and none_left_behind
}

// ## The notice of a move out
// Someone who has no name has no account, since their invitation was withdrawn.

pub fn tells_of_each_move_out(before: State, after: State, now: Moment) -> Bool {
  after.residents.all_changes(before.residents, (id, old_home, _) => {
    home_id = old_home else return true
    is_told = after.move_outs.get(id) is some(notice)
      and notice.number == before.apartments.get(home_id)?.number
      and notice.at == now

    is_told or not after.names.has(id)
  })
}

pub fn keeps_move_out_notices(before: State, after: State, user_id: Str) -> Bool {
  after.move_outs.all_changes(before.move_outs, (id, _, notice) => {
    if notice is none { return id == user_id or not after.names.has(id) }
    before.residents.get(id) is some(home_id) and after.residents.get(id) != home_id
  })
}

// ## The notice of a home edit, which is a change to its floor or strips

pub fn tells_of_each_home_edit(before: State, after: State, now: Moment) -> Bool {
  after.apartments.all_changes(before.apartments, (home_id, old_home, new_home) => {
    (some(was), some(home)) = (old_home, new_home) else return true
    home.has_same_windows(was)
      or after.residents_of(home_id).all(id => is_told_of_edit(before, after, id, was, now))
  })
}

fn is_told_of_edit(before: State, after: State, id: Str, was: Apartment, now: Moment) -> Bool {
  notice = after.home_edits.get(id) else return false
  notice.at == now and match before.home_edits.get(id) {
    some(earlier) => notice.floor == earlier.floor and notice.strips == earlier.strips
    none => notice.floor == was.floor and notice.strips == was.strips
  }
}

pub fn keeps_home_edit_notices(before: State, after: State, user_id: Str) -> Bool {
  have_cause = after.home_edits.all_changes(before.home_edits, (id, _, notice) => {
    if notice is none { return id == user_id or not after.residents.has(id) }
    after.residents.get(id) is some(home_id)
      and before.apartments.get(home_id) is some(was)
      and after.apartments.get(home_id) is some(home)
      and not home.has_same_windows(was)
  })

  none_left_behind = after.residents.all_changes(before.residents, (id, old_home, _) => {
    old_home is none or not after.home_edits.has(id)
  })

  have_cause and none_left_behind
}

// ## Descents

pub fn books_ahead_at_pace(before: State, after: State, now: Int) -> Bool {
  all_new_stages(before, after, (_, stage) => {
    stage.start > now and stage.minutes_per_floor == after.tower?.minutes_per_floor
  })
}

// This leaves out the stages that were kept when the rest of a descent was moved.
fn all_new_stages(before: State, after: State, passes: fn(Text, Stage) -> Bool) -> Bool {
  after.booked.all_changes(before.booked, (name, earlier, changed) => {
    descent = changed else return true
    descent.stages.all(stage => earlier?.stages.has(stage) == true or passes(name, stage))
  })
}

pub fn descents_are_filed(before: State, after: State) -> Bool {
  are_named = after.booked.all_changes(before.booked, (name, _, changed) => {
    changed is not some(descent) or name == descent.strip.name()
  })

  are_dated = after.history.all_changes(before.history, (key, _, changed) => {
    changed is not some(ended) or key.0 == ended.descent.last_stage().start
  })

  are_named and are_dated
}

pub fn descents_are_apart(before: State, after: State) -> Bool {
  all_new_stages(before, after, (name, stage) => has_cradle_to_itself(after, name, stage))
}

fn has_cradle_to_itself(db: State, name: Text, stage: Stage) -> Bool {
  claim result == proved_rules.is_apart(db, name, stage)

  rows = db.booked.all().to_list()
  prove every row in rows { db.booked.row(row.0) == row.1 }
  rows.all(row => row.0 == name or not row.1.needs_cradle_in(stage.span()))
}

pub fn descents_are_whole(before: State, after: State) -> Bool {
  after.booked.all_new_values(before.booked, it => it, descent => is_whole(after, descent))
    and (after.tower == before.tower or after.booked.all().values().all(it => is_whole(after, it)))
}

fn is_whole(db: State, descent: Descent) -> Bool {
  db.tower is some(tower) and descent.covers(tower)
}
