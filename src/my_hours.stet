// A resident's own private hours.
import calls
import server/backend { Now, User }
import server/private_rows { Private }
import ../share/apartment { Apartment }
import ../share/clock
import ../share/clock { Minute }
import ../share/private_hours { PrivateHours, clash, intrudes }
import ../share/wording
import ./access
import ./access { Resident }
import ./privacy
import ./privacy { has_reserved, home_of, hours_of }
import ./state { State }

const most_reservations = 50

// Those that aren't over, soonest first.
export query list(user: User, db: State, now: Now) -> List<PrivateHours> {
  claim succeeds == (home_of(db, user.id) is not none)
  claim if succeeds {
    every hours: PrivateHours {
      result.has(hours)
        == (has_reserved(db, user.id, hours) and not hours.are_over(clock.minute_of(now)))
    }
  }

  minute = clock.minute_of(now)
  current = still_to_come(db, access.check_is_resident(db, user), minute)
  current.sorted_by(hours => hours.next_span(minute)?.start else minute)
}

// allow(mass-assignment): a resident sets every field of their own hours.
export mutation reserve(user: User, edit db: State, now: Now, hours: PrivateHours) {
  spec present = clock.minute_of(now)
  claim succeeds == may_reserve(old db, user.id, hours, present)
  claim if succeeds { has_reserved(db, user.id, hours) }
  claim if has_reserved(old db, user.id, hours) { identical(db, old db) }
  claim changes_only_own_row(old db, db, user.id)

  // Of their other hours, none is added, and only those that are over can go.
  claim every other: PrivateHours {
    if has_reserved(db, user.id, other) { other == hours or has_reserved(old db, user.id, other) }
  }

  claim every other: PrivateHours {
    if has_reserved(old db, user.id, other) {
      has_reserved(db, user.id, other) or other.are_over(present)
    }
  }

  resident = access.check_is_resident(db, user)
  minute = clock.minute_of(now)
  var reserved = still_to_come(db, resident, minute)
  if reserved.has(hours) { return }
  check_can_add(reserved, hours, minute)
  check_cradle_is_away(db, resident, hours, minute)
  reserved.push(hours)
  prove if privacy.is_kept(db, minute) {
    every kept in reserved { is_clear(db, resident.apartment, kept, minute) }
  }

  save(edit db, resident, reserved)
}

// Hours have no id, since the gaps between ids would tell a resident when others had reserved some.
// allow(mass-assignment): they're only compared.
export mutation release(user: User, edit db: State, hours: PrivateHours) {
  claim succeeds == (home_of(old db, user.id) is not none)
  claim changes_only_own_row(old db, db, user.id)
  claim if succeeds {
    every other: PrivateHours {
      has_reserved(db, user.id, other) == (has_reserved(old db, user.id, other) and other != hours)
    }
  }

  resident = access.check_is_resident(db, user)
  kept = access.own_hours(db, resident).filter(other => other != hours)
  save(edit db, resident, kept)
}

// Asking again for hours that they already have is always accepted.
spec fn may_reserve(db: State, person_id: Text, hours: PrivateHours, now: Int) -> Bool {
  home = home_of(db, person_id) else return false
  has_room = hours_of(db, person_id).count(it => not it.are_over(now)) < 50
  not hours.are_over(now)
    and (has_reserved(db, person_id, hours) or (has_room and is_clear(db, home, hours, now)))
}

// So nothing about their hours is copied to where someone else could be shown it.
spec fn changes_only_own_row(before: State, after: State, person_id: Text) -> Bool {
  identical(after, State { ..before, private_hours: after.private_hours })
    and every key: (Text, Text) {
      key.1 == person_id or identical(after.private_hours.row(key), before.private_hours.row(key))
    }
}

fn still_to_come(db: State, resident: Resident, now: Minute) -> List<PrivateHours> {
  proved require db.residents.row(resident.id) == resident.apartment_id
  claim result == hours_of(db, resident.id).filter(hours => not hours.are_over(now))
  claim every hours: PrivateHours {
    result.has(hours) == (has_reserved(db, resident.id, hours) and not hours.are_over(now))
  }

  access.own_hours(db, resident).filter(hours => hours.next_span(now) is not none)
}

fn check_can_add(reserved: [PrivateHours], hours: PrivateHours, now: Minute) {
  if hours.next_span(clock.midnight(hours.first_day)) is none {
    fail calls.invalid("None of those weekdays falls between those dates.")
  }

  if hours.next_span(now) is none { fail calls.invalid("Those hours have already passed.") }
  if reserved.size >= most_reservations {
    fail calls.invalid("You have {most_reservations} reservations. Release one to add another.")
  }
}

spec fn is_clear(db: State, home: Apartment, hours: PrivateHours, now: Int) -> Bool {
  every name: Text {
    if db.booked.row(name) is some(descent) {
      every stage in descent.stages { not clash(stage, home, hours, now) }
    }
  }
}

fn check_cradle_is_away(db: State, resident: Resident, hours: PrivateHours, now: Int) {
  claim succeeds == is_clear(db, resident.apartment, hours, now)

  home = resident.apartment
  clashes = db.booked.all()
    .to_list()
    .filter(row => { row.1.stages.any(stage => intrudes(stage, home, hours, now)) })

  (name, first) = clashes.min_by(row => row.1.pass(home.floor).start) else return
  prove db.booked.row(name) == first
  when = wording.day_and_times(first.pass(home.floor))
  fail calls.invalid(
    "The cradle is already booked to pass your {name} window on {when}. Choose hours that leave that out, or ask the supervisor to move it."
  )
}

fn save(edit db: State, resident: Resident, take reserved: List<PrivateHours>) {
  proved require db.residents.row(resident.id) == resident.apartment_id
  claim hours_of(db, resident.id) == reserved
  claim every now: Int {
    if privacy.is_kept(old db, now)
        and (old db).apartments.row(resident.apartment_id) == resident.apartment
        and every hours in reserved { is_clear(old db, resident.apartment, hours, now) } {
      privacy.is_kept(db, now)
    }
  }

  db.private_hours.put((resident.apartment_id, resident.id), Private(resident.id, reserved))
}
