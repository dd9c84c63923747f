// Booking a descent, and what becomes of it.
import calls { Seen }
import server/backend { Now, Staff, Tx }
import ../share/clock
import ../share/clock { Minute }
import ../share/descent { Delay, Descent, KeptCount, Outcome, Reason }
import ./access
import ./booking_proofs
import ./free_times { can_be_booked, can_start_late }
import ./planner { check_can_move }
import ./privacy
import ./proved_rules { is_apart, is_filed }
import ./state { Ended, State }

// `offered` is the descent that the supervisor was shown. Whatever has been saved since counts,
// since a mutation's checks and its edits are one transaction.
// allow(mass-assignment): it's only saved if the planner finds nothing wrong with it.
export mutation book(staff: Staff, edit db: State, edit tx: Tx, offered: Descent) {
  spec name = offered.strip.name()
  claim if is_filed(old db) {
    succeeds
      == (may_place(old db, staff, offered, 0, old tx.now) and (old db).booked.row(name) is none)
  }

  claim if succeeds { is_placed(old db, db, offered, 0) }

  if db.booked.has(offered.strip.name()) {
    fail calls.invalid("{offered.strip} already has a descent booked.")
  }

  place(staff, edit db, tx, offered, 0)
  proof booking_proofs.booking_keeps_one_cradle(old db, db, offered)
  proof if is_filed(old db) {
    booking_proofs.booking_keeps_the_rules(old db, db, offered, 0, clock.minute_of(tx.now))
  }
}

// The first `kept` stages stay as they are. If the new time is refused, the old one stands.
// allow(mass-assignment): as for `book`.
export mutation move(
  staff: Staff,
  edit db: State,
  edit tx: Tx,
  seen: Seen<Descent>,
  offered: Descent,
  kept: KeptCount = 0,
) {
  spec is_a_move =
    is_booked(old db, seen.value) and offered.strip == seen.value.strip and offered != seen.value
  spec is_in_time = kept > 0 or clock.minute_of(old tx.now) < seen.value.start()
  claim if is_filed(old db) {
    succeeds == (is_a_move and is_in_time and may_place(old db, staff, offered, kept, old tx.now))
  }

  claim if succeeds { is_placed(old db, db, offered, kept) }
  claim if succeeds { is_recorded(old db, db, seen.value, :moved) }

  current = still_booked(db, seen)
  check_can_move(current, offered, kept, clock.minute_of(tx.now))
  place(staff, edit db, tx, offered, kept)
  record(edit db, edit tx, current, :moved)
  proof booking_proofs.booking_keeps_one_cradle(old db, db, offered)
  proof if is_filed(old db) {
    booking_proofs.booking_keeps_the_rules(old db, db, offered, kept, clock.minute_of(tx.now))
  }
}

// The stage after the first `kept` starts late, and pushes back any that it then runs into.
// allow(mass-assignment): what was seen is only compared.
export mutation start_late(
  staff: Staff,
  edit db: State,
  edit tx: Tx,
  seen: Seen<Descent>,
  kept: KeptCount,
  minutes: Delay,
) {
  spec name = seen.value.strip.name()
  spec now = clock.minute_of(old tx.now)
  claim if is_filed(old db) {
    succeeds
      == (is_booked(old db, seen.value)
        and may_start_late(old db, staff, seen.value, kept, minutes, now))
  }

  claim if succeeds and is_filed(old db) {
    db.booked.row(name) is some(late) and can_start_late(old db, late, kept, minutes, now)
  }

  // No visit is earlier, and no other strip's descent changes.
  claim if succeeds {
    db.booked.row(name) is some(late)
      and late.floors() == seen.value.floors()
      and free_times.makes_no_visit_earlier(seen.value, late)
      and db.booked.differs_only_at((old db).booked, name)
  }

  // It's saved whole, or changes nothing. What was seen is no longer booked, so it counts once.
  claim if succeeds {
    is_recorded(old db, db, seen.value, :moved) and not is_booked(db, seen.value)
  } else {
    identical(db, old db)
  }

  current = still_booked(db, seen)
  place_late(staff, edit db, clock.minute_of(tx.now), current, kept, minutes)
  record(edit db, edit tx, current, :moved)
  prove privacy.adds_no_clash(old db, db, now)
  proof if db.booked.row(name) is some(late) {
    booking_proofs.booking_keeps_one_cradle(old db, db, late)
    if is_filed(old db) {
      booking_proofs.late_start_keeps_the_rules(old db, db, late, kept, minutes, now)
    }
  }
}

// allow(mass-assignment): what was seen is only compared.
export mutation call_off(
  _: Staff,
  edit db: State,
  edit tx: Tx,
  seen: Seen<Descent>,
  reason: Reason,
) {
  claim succeeds == is_booked(old db, seen.value)
  claim if succeeds { is_closed(old db, db, seen.value, :called_off(reason)) }
  claim identical(db.last_cleaned, (old db).last_cleaned)

  close(edit db, edit tx, still_booked(db, seen), :called_off(reason))
}

// This waits for the end, since until then the floors below are still expecting the cradle.
// allow(mass-assignment): what was seen is only compared.
export mutation sign_off(_: Staff, edit db: State, edit tx: Tx, seen: Seen<Descent>) {
  spec strip_name = seen.value.strip.name()
  spec earlier_day = (old db).last_cleaned.row(strip_name)?.day_number() else Int.min_value()
  claim succeeds
    == (is_booked(old db, seen.value) and seen.value.end() <= clock.minute_of(old tx.now))
  claim if succeeds { is_closed(old db, db, seen.value, :cleaned) }

  // The strip's last cleaning is its last stage's day, unless a later one has been recorded.
  claim if succeeds {
    db.last_cleaned.row(strip_name)?.day_number()
        == max(earlier_day, clock.day_of(seen.value.last_stage().start))
      and db.last_cleaned.differs_only_at((old db).last_cleaned, strip_name)
  }

  descent = still_booked(db, seen)
  if clock.minute_of(tx.now) < descent.end() {
    fail calls.invalid("That descent hasn't ended yet.")
  }

  (name, day) = (descent.strip.name(), clock.date_of(descent.last_stage().start))
  is_latest = db.last_cleaned.get(name) is not some(recorded) or recorded < day
  if is_latest { db.last_cleaned.put(name, day) }
  close(edit db, edit tx, descent, :cleaned)
}

spec fn may_place(db: State, staff: Staff, offered: Descent, kept: Int, now: Moment) -> Bool {
  db.residents.row(staff.id) is none and can_be_booked(db, offered, kept, clock.minute_of(now))
}

spec fn may_start_late(
  db: State,
  staff: Staff,
  booked: Descent,
  kept: Int,
  minutes: Int,
  now: Int,
) -> Bool {
  db.residents.row(staff.id) is none and any late: Descent {
    late.strip == booked.strip and can_start_late(db, late, kept, minutes, now)
  }
}

spec fn is_booked(db: State, descent: Descent) -> Bool {
  db.booked.row(descent.strip.name()) == descent
}

// It's booked, and the other strips' descents are as they were, and overlap no new stage.
spec fn is_placed(before: State, after: State, descent: Descent, kept: Int) -> Bool {
  name = descent.strip.name()
  after.booked.row(name) == descent
    and after.booked.differs_only_at(before.booked, name)
    and every i in kept..descent.stages.size { is_apart(after, name, descent.stages[i]) }
}

spec fn is_closed(before: State, after: State, descent: Descent, outcome: Outcome) -> Bool {
  after.booked.row(descent.strip.name()) is none
    and after.booked.differs_only_at(before.booked, descent.strip.name())
    and is_recorded(before, after, descent, outcome)
}

// The history has one new row, which says this, and is otherwise as it was.
spec fn is_recorded(before: State, after: State, descent: Descent, outcome: Outcome) -> Bool {
  any key: (Int, Text) {
    before.history.row(key) is none
      and after.history.row(key) is some(ended)
      and ended.descent == descent
      and ended.outcome == outcome
      and after.history.differs_only_at(before.history, key)
  }
}

// Books the descent, in place of any other that its strip has.
fn place(staff: Staff, edit db: State, tx: Tx, offered: Descent, kept: KeptCount) {
  claim if is_filed(old db) { succeeds == may_place(old db, staff, offered, kept, tx.now) }
  claim if succeeds { is_placed(old db, db, offered, kept) }
  claim if succeeds { is_harmless(old db, offered, clock.minute_of(tx.now)) }

  planner = access.planner(db, staff, offered.strip, clock.minute_of(tx.now), kept: kept)
  planner.check_can_book(offered)
  db.booked.put(offered.strip.name(), offered)
}

// What the rules that run need of a booking, whatever rows are saved.
spec fn is_harmless(db: State, offered: Descent, now: Int) -> Bool {
  name = offered.strip.name()
  db.tower is some(tower) and offered.covers(tower) and every stage in offered.stages {
    (db.booked.row(name) is some(booked) and booked.stages.has(stage))
      or (stage.start > now
        and stage.minutes_per_floor == tower.minutes_per_floor
        and is_apart(db, name, stage)
        and not privacy.disturbs(db, stage, now))
  }
}

// Books the late plan, in place of the one that its strip has.
fn place_late(
  staff: Staff,
  edit db: State,
  now: Minute,
  booked: Descent,
  kept: KeptCount,
  minutes: Delay,
) {
  proved require is_booked(db, booked)
  claim if is_filed(old db) {
    succeeds == may_start_late(old db, staff, booked, kept, minutes, now)
  }

  claim if succeeds {
    db.booked.row(booked.strip.name()) is some(late)
      and (old db).tower is some(tower)
      and free_times.is_put_back(tower, booked, late, kept, minutes, now)
      and free_times.makes_no_visit_earlier(booked, late)
      and is_harmless(old db, late, now)
      and if is_filed(old db) { can_start_late(old db, late, kept, minutes, now) }
  }

  planner = access.planner(db, staff, booked.strip, now, kept: kept)
  db.booked.put(booked.strip.name(), planner.checked_late_plan(booked, minutes))
}

fn still_booked(db: State, seen: Seen<Descent>) -> Descent {
  current = db.booked.get(seen.value.strip.name())
    else fail calls.not_found("That descent has already been signed off or called off.")

  seen.check_unchanged(current)
  current
}

fn close(edit db: State, edit tx: Tx, descent: Descent, outcome: Outcome) {
  db.booked.remove(descent.strip.name())
  record(edit db, edit tx, descent, outcome)
}

fn record(edit db: State, edit tx: Tx, descent: Descent, outcome: Outcome) {
  ended = Ended { descent, outcome, closed_at: clock.minute_of(tx.now) }
  db.history.insert((descent.last_stage().start, tx.new_id()), ended)
}

// ## The schedule

pub data Past { key id: Text, descent: Descent, outcome: Outcome }

// `booked` is soonest first, and `past` is latest first, by its last stage.
pub data Schedule { booked: List<Descent>, past: List<Past> }

const history_shown = 500

export query schedule(_: Staff, db: State) -> Schedule {
  latest = db.history.all().reversed().limit(history_shown).to_list()
  Schedule {
    booked: db.booked.all().values().sorted_by(descent => descent.start()),
    past: latest.map(((key, ended)) => Past {
      id: key.1,
      descent: ended.descent,
      outcome: ended.outcome,
    }),
  }
}

// The booked descents that still clash with anyone's private hours, as they can once the server's
// clock has run fast. The page passes each new minute, so that it asks again as the cradle goes by.
export query clashing(staff: Staff, db: State, now: Now, _minute: Int = 0) -> List<Descent> {
  claim if db.residents.row(staff.id) is none { succeeds }
  claim if succeeds {
    every descent: Descent {
      result.has(descent)
        == (privacy.is_clashing(db, descent, clock.minute_of(now))
          and any (_, booked) in db.booked.entries() { booked == descent })
    }
  }

  access.intrusions(db, staff, clock.minute_of(now))
}
