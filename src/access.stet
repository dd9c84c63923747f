// Who may see and do what. Queries and mutations get their rows from these functions, and don't
// test the caller themselves. Only a supervisor or an admin can be a `Staff`.
import calls
import server/backend { Staff, User }
import server/private_rows
import ../share/apartment { Apartment }
import ../share/clock { Minute }
import ../share/descent { Descent, KeptCount }
import ../share/private_hours { PrivateHours }
import ../share/tower { Strip, Tower }
import ./planner { Planner }
import ./privacy
import ./roles { Role }
import ./state { HomeEdit, MoveOut, State }

// ## Supervisors

pub fn is_supervisor(user: User) -> Bool { user.role >= Role.supervisor.rank() }

pub fn tower(db: State, _: Staff) -> Tower {
  db.tower else fail calls.not_found("The tower hasn't been set up yet.")
}

pub fn tower_with(db: State, staff: Staff, strip: Strip) -> Tower {
  saved = tower(db, staff)
  if not saved.has_strip(strip) { fail calls.not_found("The tower has no strip {strip}.") }
  saved
}

pub fn apartment(db: State, _: Staff, id: Str) -> Apartment {
  db.apartments.get(id) else fail calls.not_found("That apartment has been removed.")
}

// These three tell which times private hours rule out, so no resident may use them. A claim in
// main.stet leaves a call no other way to find that out.
pub fn planner(db: State, staff: Staff, strip: Strip, now: Minute, kept: KeptCount = 0) -> Planner {
  claim if succeeds { db.residents.row(staff.id) is none }

  check_lives_elsewhere(db, staff)
  saved = tower_with(db, staff, strip)
  has_more = db.booked.get(strip.name()) is some(booked) and kept < booked.stages.size
  if kept > 0 and not has_more {
    fail calls.not_found("That descent has no stage {kept + 1}.")
  }

  Planner(db, saved, strip, now, kept: kept)
}

pub fn first_new_intrusion(before: State, db: State, staff: Staff, now: Minute) -> Descent? {
  claim if succeeds { db.residents.row(staff.id) is none }

  check_lives_elsewhere(db, staff)
  privacy.first_new_intrusion(before, db, now)
}

pub fn intrusions(db: State, staff: Staff, now: Minute) -> List<Descent> {
  claim if succeeds { db.residents.row(staff.id) is none }

  check_lives_elsewhere(db, staff)
  db.booked.all().to_list().filter(row => privacy.would_intrude(db, row.1, now)).map(row => row.1)
}

fn check_lives_elsewhere(db: State, staff: Staff) {
  if db.residents.has(staff.id) { fail calls.forbidden("A resident can't plan descents.") }
}

// ## Newcomers

pub fn check_is_newcomer(db: State, user: User) {
  if is_supervisor(user) {
    fail calls.forbidden("A supervisor can't also be a resident.")
  }

  if db.residents.has(user.id) { fail calls.forbidden("You've already been moved in.") }
}

pub fn own_request(db: State, user: User) -> Text? { db.requests.get(user.id) }

// ## Anyone who has been moved out, whatever they are now

pub fn own_move_out(db: State, user: User) -> MoveOut? { db.move_outs.get(user.id) }

// ## Residents

// A caller who lives in the tower. Only this module can make one, so no export can ask as someone
// else.
pub check Resident {
  pub readonly id: Text,
  pub readonly apartment_id: Text,
  pub readonly apartment: Apartment,
}

pub fn resident(db: State, user: User) -> Resident? {
  apartment_id = try db.residents.get(user.id)
  Resident { id: user.id, apartment_id, apartment: try db.apartments.get(apartment_id) }
}

pub fn check_is_resident(db: State, user: User) -> Resident {
  resident(db, user) else fail calls.forbidden("Only someone who lives in the tower can do that.")
}

pub fn own_home_edit(db: State, resident: Resident) -> HomeEdit? { db.home_edits.get(resident.id) }

pub fn own_hours(db: State, resident: Resident) -> List<PrivateHours> {
  claim if db.residents.row(resident.id) == resident.apartment_id {
    result == privacy.hours_of(db, resident.id)
  }

  stored = db.private_hours.get((resident.apartment_id, resident.id)) else return []
  stored.read(private_rows.read_as(resident.id)) else panic("a row's key names its owner")
}
