// Proofs that the four calls for a resident's home and hours don't depend on anyone else's private
// hours. Nothing calls these. Each makes a call twice, once with someone else's row replaced or
// removed.
import server/backend { Now, User }
import server/private_rows { Private }
import ../share/private_hours { PrivateHours }
import ./my_home
import ./my_hours
import ./privacy { hours_of }
import ./state { State }

type Row = Private<List<PrivateHours>>

pub fn hours_stay_hidden(
  edit db: State,
  user: User,
  now: Now,
  key: (Text, Text),
  row: Row?,
) -> ProofOnly<Bool> fails nothing {
  claim result

  if key.1 == user.id { return proof_only(true) }
  before = outcome(() => my_hours.list(user, db, now))
  replace_row(edit db, key, row)
  after = outcome(() => my_hours.list(user, db, now))
  proof_only(identical(before, after))
}

pub fn home_stays_the_same(
  edit db: State,
  user: User,
  now: Now,
  key: (Text, Text),
  row: Row?,
) -> ProofOnly<Bool> fails nothing {
  claim result

  before = outcome(() => my_home.standing(user, db, now))
  replace_row(edit db, key, row)
  after = outcome(() => my_home.standing(user, db, now))
  proof_only(identical(before, after))
}

// ## Writes
// Each also leaves the caller with the same hours either way, and its own claim says that it saves
// nothing else.

pub fn reserving_tells_nothing(
  edit db: State,
  user: User,
  now: Now,
  hours: PrivateHours,
  key: (Text, Text),
  row: Row?,
) -> ProofOnly<Bool> fails nothing {
  claim result

  if key.1 == user.id { return proof_only(true) }
  var other = copy db

  // allow(lost-edit): it's only compared.
  replace_row(edit other, key, row)
  reply = outcome(() => my_hours.reserve(user, edit db, now, hours))
  other_reply = outcome(() => my_hours.reserve(user, edit other, now, hours))
  proof_only(identical(reply, other_reply) and hours_of(db, user.id) == hours_of(other, user.id))
}

pub fn releasing_tells_nothing(
  edit db: State,
  user: User,
  hours: PrivateHours,
  key: (Text, Text),
  row: Row?,
) -> ProofOnly<Bool> fails nothing {
  claim result

  if key.1 == user.id { return proof_only(true) }
  var other = copy db

  // allow(lost-edit): it's only compared.
  replace_row(edit other, key, row)
  reply = outcome(() => my_hours.release(user, edit db, hours))
  other_reply = outcome(() => my_hours.release(user, edit other, hours))
  proof_only(identical(reply, other_reply) and hours_of(db, user.id) == hours_of(other, user.id))
}

fn replace_row(edit db: State, key: (Text, Text), row: Row?) {
  if row is some(stored) { db.private_hours.put(key, stored) } else { db.private_hours.remove(key) }
}

// A refusal could give a secret away too.
type Outcome<T, E> = replied(T) | refused(E)

fn outcome<T, E>(query: fn() -> T fails E) -> Outcome<T, E> {
  :replied(query() catch failure { return :refused(failure) })
}
