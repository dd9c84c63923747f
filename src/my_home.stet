// What a resident sees of their own home.
import server/backend { User }
import ../share/apartment { Apartment }
import ../share/tower { Tower }
import ./access
import ./state { State }

pub data Home { tower: Tower, apartment: Apartment }

// A newcomer has the number that they gave, if they've given one.
pub type Standing = supervisor | newcomer(Text?) | resident(Home)

export query standing(user: User, db: State) -> Standing {
  if access.is_supervisor(user) { return :supervisor }
  resident = access.resident(db, user) else return :newcomer(access.own_request(db, user))
  :resident(Home {
    tower: db.tower else panic("it has an apartment"),
    apartment: resident.apartment,
  })
}
