// Proofs that a resident's screen doesn't depend on anyone else's private hours. Nothing calls
// these. Each asks a query twice, and between the two replaces or removes someone else's row.
import server/backend { Now, User }
import server/private_rows { Private }
import ../share/private_hours { PrivateHours }
import ./my_home
import ./my_hours
import ./state { State }

type Row = Private<List<PrivateHours>>

pub fn hours_stay_hidden(
  edit db: State,
  user: User,
  now: Now,
  key: (Text, Text),
  row: Row?,
) -> ProofOnly<Bool> fails nothing {
  claim result

  if key.1 == user.id { return proof_only(true) }
  before = outcome(() => my_hours.list(user, db, now))
  replace_row(edit db, key, row)
  after = outcome(() => my_hours.list(user, db, now))
  proof_only(identical(before, after))
}

pub fn home_stays_the_same(
  edit db: State,
  user: User,
  now: Now,
  key: (Text, Text),
  row: Row?,
) -> ProofOnly<Bool> fails nothing {
  claim result

  before = outcome(() => my_home.standing(user, db, now))
  replace_row(edit db, key, row)
  after = outcome(() => my_home.standing(user, db, now))
  proof_only(identical(before, after))
}

fn replace_row(edit db: State, key: (Text, Text), row: Row?) {
  if row is some(stored) { db.private_hours.put(key, stored) } else { db.private_hours.remove(key) }
}

// A refusal could give a secret away too.
type Outcome<T, E> = replied(T) | refused(E)

fn outcome<T, E>(query: fn() -> T fails E) -> Outcome<T, E> {
  :replied(query() catch failure { return :refused(failure) })
}
