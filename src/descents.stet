// Booking a descent, and what becomes of it.
import calls { Seen }
import server/backend { Staff, Tx }
import ../share/clock
import ../share/descent { Descent, Outcome, Reason }
import ./access
import ./state { Ended, State }

// `offered` is the descent that the supervisor was shown. Whatever has been saved since counts,
// since a mutation's checks and its edits are one transaction.
// allow(mass-assignment): it's only saved if it's what the planner would offer now.
export mutation book(staff: Staff, edit db: State, edit tx: Tx, offered: Descent) {
  if db.booked.has(offered.strip.name()) {
    fail calls.invalid("{offered.strip} already has a descent booked.")
  }

  place(staff, edit db, tx, offered)
}

// If the new time is refused, the old one stands.
// allow(mass-assignment): as for `book`.
export mutation move(
  staff: Staff,
  edit db: State,
  edit tx: Tx,
  seen: Seen<Descent>,
  offered: Descent,
) {
  current = still_booked(db, seen)
  if current.start <= clock.minute_of(tx.now) {
    fail calls.invalid("That descent has started, so it can only be called off.")
  }

  if offered.strip != current.strip or offered == current {
    fail calls.invalid("Choose another time for {current.strip}.")
  }

  place(staff, edit db, tx, offered)
  record(edit db, edit tx, current, :moved)
}

// allow(mass-assignment): what was seen is only compared.
export mutation call_off(
  _: Staff,
  edit db: State,
  edit tx: Tx,
  seen: Seen<Descent>,
  reason: Reason,
) {
  close(edit db, edit tx, still_booked(db, seen), :called_off(reason))
}

// This waits for the end, since until then the floors below are still expecting the cradle.
// allow(mass-assignment): what was seen is only compared.
export mutation sign_off(_: Staff, edit db: State, edit tx: Tx, seen: Seen<Descent>) {
  descent = still_booked(db, seen)
  if clock.minute_of(tx.now) < descent.end() {
    fail calls.invalid("That descent hasn't ended yet.")
  }

  (name, day) = (descent.strip.name(), clock.date_of(descent.start))
  is_latest = db.last_cleaned.get(name) is not some(recorded) or recorded < day
  if is_latest { db.last_cleaned.put(name, day) }
  close(edit db, edit tx, descent, :cleaned)
}

// Books the descent, in place of any other that its strip has.
fn place(staff: Staff, edit db: State, tx: Tx, offered: Descent) {
  planner = access.planner(db, staff, offered.strip, clock.minute_of(tx.now))
  if offered != planner.descent_at(offered.start) {
    fail calls.invalid("The tower's floors or pace have changed. Check the new times.")
  }

  if planner.obstacle(offered.start) is some(obstacle) {
    fail calls.invalid(obstacle.explanation())
  }

  name = offered.strip.name()
  prove every other_name: Text {
    if other_name != name and db.booked.row(other_name) is some(other) {
      not other.span().overlaps(offered.span())
    }
  }

  db.booked.put(name, offered)
}

fn still_booked(db: State, seen: Seen<Descent>) -> Descent {
  current = db.booked.get(seen.value.strip.name())
    else fail calls.not_found("That descent has already been signed off or called off.")

  seen.check_unchanged(current)
  current
}

fn close(edit db: State, edit tx: Tx, descent: Descent, outcome: Outcome) {
  db.booked.remove(descent.strip.name())
  record(edit db, edit tx, descent, outcome)
}

fn record(edit db: State, edit tx: Tx, descent: Descent, outcome: Outcome) {
  db.history.insert((descent.start, tx.new_id()), Ended { descent, outcome })
}

// ## The schedule

pub data Past { key id: Text, descent: Descent, outcome: Outcome }

// `booked` is soonest first, and `past` is latest first.
pub data Schedule { booked: List<Descent>, past: List<Past> }

const history_shown = 500

export query schedule(_: Staff, db: State) -> Schedule {
  latest = db.history.all().reversed().limit(history_shown).to_list()
  Schedule {
    booked: db.booked.all().values().sorted_by(descent => descent.start),
    past: latest.map(((key, ended)) => Past {
      id: key.1,
      descent: ended.descent,
      outcome: ended.outcome,
    }),
  }
}
