// Who may see and do what. Queries and mutations get their rows from these functions, and don't
// test the caller themselves. Only a supervisor or an admin can be a `Staff`.
import calls
import server/backend { Staff }
import ../share/apartment { Apartment }
import ../share/tower { Tower }
import ./state { State }

pub fn tower(db: State, _: Staff) -> Tower {
  db.tower else fail calls.not_found("The tower hasn't been set up yet.")
}

pub fn apartment(db: State, _: Staff, id: Str) -> Apartment {
  db.apartments.get(id) else fail calls.not_found("That apartment has been removed.")
}
