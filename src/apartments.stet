// The supervisor's record of each apartment's floor and strips.
import calls { Edit, Seen }
import unicode
import server/backend { Staff, Tx }
import ../share/apartment { Apartment, ApartmentNumber, number_key }
import ../share/clock
import ../share/tower { Floor, Strip, Tower }
import ./access
import ./state { HomeEdit, State }

pub data Listed { key id: Text, apartment: Apartment }

// From the lowest floor up.
export query list(_: Staff, db: State) -> List<Listed> {
  claim succeeds and every id: Text, home: Apartment {
    result.has(Listed { id, apartment: home }) == (db.apartments.row(id) == home)
  }

  homes = db.apartments.all().map(row => Listed { id: row.key(), apartment: row.value() })
  homes.sorted_by(it => (it.apartment.floor, it.apartment.number[..]))
}

// Most floors of a tower are alike, so this can repeat the apartment on each up to `up_to_floor`.
// It returns how many it added.
// allow(mass-assignment): a supervisor sets every field of an apartment.
export mutation add(
  staff: Staff,
  edit db: State,
  edit tx: Tx,
  apartment: Apartment,
  up_to_floor: Floor?,
) -> Int {
  spec last_floor = up_to_floor else apartment.floor

  // Each of those floors gets a home with the strips that were given.
  claim if succeeds {
    every floor in apartment.floor..=last_floor {
      any id: Text {
        (old db).apartments.row(id) is none
          and db.apartments.row(id) is some(home)
          and is_at(home, floor, apartment.strips)
      }
    }
  }

  claim if succeeds { only_adds(old db, db, apartment, last_floor) }

  tower = access.tower(db, staff)
  top = up_to_floor else apartment.floor
  if top < apartment.floor {
    fail calls.invalid("Enter a floor above the apartment's own.", field: "up_to_floor")
  }

  before = copy db
  for floor in apartment.floor..=top {
    invariant only_adds(old db, db, apartment, top)

    home = repeated_on(tidied(apartment), floor)
    id = tx.new_id()
    check_fits(db, tower, id, home)
    db.apartments.insert(id, home)
  }

  check_privacy(before, db, staff, tx.now)
  top - apartment.floor + 1
}

// allow(mass-assignment): a supervisor sets every field of an apartment.
export mutation update(
  staff: Staff,
  edit db: State,
  edit tx: Tx,
  id: Text,
  change: Edit<Apartment>,
) -> Apartment {
  claim every was: Apartment, given: Apartment {
    if succeeds and identical(change, Edit.of(was, given)) {
      is_at(result, given.floor, given.strips)
    }
  }

  claim if succeeds {
    db.apartments.row(id) == result and db.apartments.differs_only_at((old db).apartments, id)
  }

  earlier = access.apartment(db, staff, id)
  home = tidied(change.over(earlier))
  check_fits(db, access.tower(db, staff), id, home)
  before = copy db
  db.apartments.put(id, home)
  check_privacy(before, db, staff, tx.now)
  if not home.has_same_windows(earlier) {
    notice = HomeEdit { floor: earlier.floor, strips: earlier.strips, at: tx.now, id: tx.new_id() }
    tell_residents(edit db, id, notice)
  }

  home
}

// Everyone is told alike, so that nothing here depends on whether they have private hours.
fn tell_residents(edit db: State, home_id: Str, notice: HomeEdit) {
  people = db.residents_of(home_id)
  for done, person_id in people {
    invariant identical(db, State { ..old db, home_edits: db.home_edits })
    invariant every id: Text {
      earlier = (old db).home_edits.row(id)
      db.home_edits.row(id)
        == if people[..done].has(id) { some(merged(earlier, notice)) } else { earlier }
    }

    db.home_edits.put(person_id, merged(db.home_edits.get(person_id), notice))
  }
}

// A notice that hasn't been dismissed keeps its floor and strips.
fn merged(earlier: HomeEdit?, latest: HomeEdit) -> HomeEdit {
  first = earlier else return latest
  HomeEdit { ..latest, floor: first.floor, strips: first.strips }
}

// allow(mass-assignment): what was seen is only compared.
export mutation remove(staff: Staff, edit db: State, id: Text, seen: Seen<Apartment>) {
  claim db.apartments.differs_only_at((old db).apartments, id)

  seen.check_unchanged(access.apartment(db, staff, id))
  if db.resident_count(id) > 0 { fail calls.invalid("Move its residents out first.") }
  db.apartments.remove(id)
}

// Whether it's on this floor, and has just these strips.
spec fn is_at(home: Apartment, floor: Int, strips: [Strip]) -> Bool {
  home.floor == floor and every strip: Strip { home.strips.has(strip) == strips.has(strip) }
}

// The homes that were there are as they were, and any other is `given` on a floor up to `top`.
spec fn only_adds(before: State, after: State, given: Apartment, top: Int) -> Bool {
  every id: Text {
    if before.apartments.row(id) is not none {
      after.apartments.row(id) == before.apartments.row(id)
    } else if after.apartments.row(id) is some(home) {
      given.floor <= home.floor <= top and is_at(home, home.floor, given.strips)
    }
  }
}

// Trims the number, and lists each strip once, in order round the tower.
fn tidied(home: Apartment) -> Apartment {
  claim if succeeds { is_at(result, home.floor, home.strips) }

  number = ApartmentNumber.of(unicode.trim(home.number))
    else fail calls.invalid("Enter the apartment's number.", field: "number")

  var strips = home.strips.sorted_by(strip => (Int(strip.side), strip.number))
  strips.dedup()
  Apartment { number, floor: home.floor, strips }
}

// The same apartment on another floor, as 504 is 1204 on the twelfth.
fn repeated_on(home: Apartment, floor: Floor) -> Apartment {
  if floor == home.floor { return home }
  unit = home.number.strip_prefix("{home.floor}") else fail calls.invalid(
    "To be repeated, its number has to start with its floor.",
    field: "number",
  )

  number = ApartmentNumber.of("{floor}{unit}")
    else fail calls.invalid("That number would be too long on floor {floor}.", field: "number")

  Apartment { ..home, number, floor }
}

fn check_fits(db: State, tower: Tower, id: Str, home: Apartment) {
  if home.floor > tower.floors {
    fail calls.invalid("The tower has only {tower.floors} floors.")
  }

  if not home.is_on(tower) {
    fail calls.invalid("The tower doesn't have all of those strips.")
  }

  if db.apartments.find(it => it.number, number_key(home.number)) is some((other, _))
      and other != id {
    fail calls.invalid("There's already an apartment {home.number}.", field: "number")
  }
}

fn check_privacy(before: State, db: State, staff: Staff, now: Moment) {
  if access.first_new_intrusion(before, db, staff, clock.minute_of(now)) is some(descent) {
    fail calls.invalid(
      "The descent of {descent.strip} would then pass this home during its private hours. Call it off first."
    )
  }
}
