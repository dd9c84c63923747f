// Who lives where. A newcomer says which apartment is theirs, and a supervisor moves them in.
import calls { Seen }
import server/backend { Now, Staff, Tx, User }
import server/members { Members }
import ../share/apartment { ApartmentNumber, number_key }
import ./access
import ./account
import ./roles { Role }
import ./state { database, MoveOut, State }

// It takes any number, so that a stranger can't find out which exist.
export mutation ask_to_move_in(user: User, edit db: State, number: ApartmentNumber) {
  access.check_is_newcomer(db, user)
  db.requests.put(user.id, number)
}

// `apartment_id` is none if no apartment has that number.
pub data Request { key person_id: Text, name: Text, email: Text, number: Text, apartment_id: Text? }

export query requests(_: Staff) -> List<Request> {
  (db, people) = (database.state(), database.members())
  db.requests.all().keys().filter_map(person_id => request_of(db, people, person_id))
}

// Anyone can give any name, so this has the address that they've shown is theirs.
fn request_of(db: State, people: Members, person_id: Str) -> Request? {
  number = try db.requests.get(person_id)
  Request {
    person_id,
    name: account.name_of(db, person_id),
    email: people.get(person_id)?.name else "",
    number,
    apartment_id: db.apartments.find(it => it.number, number_key(number)).map(found => found.0),
  }
}

export query waiting_count(_: Staff, db: State) -> Int { db.requests.size() }

// allow(mass-assignment): what was seen is only compared.
export mutation confirm(staff: Staff, edit db: State, edit tx: Tx, seen: Seen<Request>) {
  request = still_waiting(db, tx, seen)
  apartment_id = request.apartment_id else fail calls.invalid("No apartment has that number.")
  move_in(staff, edit db, edit tx, request.person_id, apartment_id)
}

// allow(mass-assignment): what was seen is only compared.
export mutation decline(_: Staff, edit db: State, edit tx: Tx, seen: Seen<Request>) {
  request = still_waiting(db, tx, seen)
  db.requests.remove(request.person_id)
}

fn still_waiting(db: State, tx: Tx, seen: Seen<Request>) -> Request {
  current = request_of(db, tx.members, seen.value.person_id)
    else fail calls.not_found("That request has already been answered.")

  seen.check_unchanged(current)
  current
}

// The supervisor chooses the apartment, whatever the person may have asked for.
export mutation move_in(
  staff: Staff,
  edit db: State,
  edit tx: Tx,
  person_id: Text,
  apartment_id: Text,
) {
  person = tx.members.get(person_id) else fail calls.not_found("That account has been removed.")
  _ = access.apartment(db, staff, apartment_id)
  if db.residents.has(person_id) {
    fail calls.invalid("{account.name_of(db, person_id)} has already been moved into an apartment.")
  }

  if person.role >= Role.supervisor.rank() { fail supervisor_as_resident() }
  db.requests.remove(person_id)
  db.residents.insert(person_id, apartment_id)
}

// Everyone is told alike, so that nothing here depends on whether they had private hours.
export mutation move_out(_: Staff, edit db: State, now: Now, person_id: Text, number: Seen<Text?>) {
  number.check_unchanged(apartment_number(db, person_id))
  if db.residents.get(person_id) is some(apartment_id) {
    home = db.apartments.get(apartment_id) else panic("every resident's apartment exists")
    db.move_outs.put(person_id, MoveOut { number: home.number, at: now })
  }

  forget_home(edit db, person_id)
}

pub fn apartment_number(db: State, person_id: Str) -> Text? {
  db.apartments.get(try db.residents.get(person_id))?.number
}

pub fn forget_home(edit db: State, person_id: Str) {
  db.requests.remove(person_id)
  apartment_id = db.residents.get(person_id) else return
  db.private_hours.remove((apartment_id, person_id))
  db.home_edits.remove(person_id)
  db.residents.remove(person_id)
}

// Call this in the change that gives someone a role.
pub fn prepare_for_role(edit db: State, person_id: Str, role: Role) {
  if role is :resident { return }
  if db.residents.has(person_id) { fail supervisor_as_resident() }
  db.requests.remove(person_id)
}

fn supervisor_as_resident() -> calls.CallError {
  calls.invalid(
    "A supervisor can't also be a resident, since the starting times hint at neighbors' private hours."
  )
}
