// These tests break each rule in `State.rules` on purpose. The mutations never do, so nothing else
// would notice if a rule were weakened or removed.
import ./samples { corner_501, hours_on, small_tower }

fn sample_state() -> State {
  var db = State { tower: small_tower }
  db.apartments.insert("501", corner_501)
  db.residents.insert("ann", "501")
  db.private_hours.insert(("501", "ann"), Private("ann", [hours_on(2, 9, 10)]))
  db
}

// Returns the rule that `user_id` would break by this edit. Sam is the supervisor.
fn broken_rule(user_id: Str, make_edit: fn(edit State)) -> Text? {
  before = sample_state()
  role = if user_id == "sam" { Role.supervisor } else { Role.resident }
  var after = copy before, tx = saved_state.fake_tx(user_id, Moment.epoch(), role.rank())
  make_edit(edit after)
  saved_state.run_rules(before, after, edit tx)
  tx.broken_rule.map(rule => Text("{rule.text()}"))
}

test "only a supervisor can set someone else's name" {
  expect broken_rule(each("ann", "sam"), db => db.names.put("ann", "Ann")) is none
  expect broken_rule("bo", db => db.names.put("ann", "Ann")) is not none
}

test "only a supervisor changes the tower" {
  faster = Tower { ..small_tower, minutes_per_floor: 1 }
  expect broken_rule("sam", db => { db.tower = faster }) is none
  expect broken_rule("ann", db => { db.tower = faster }) == "only a supervisor changes the plans"
  expect broken_rule("ann", db => db.apartments.remove("501"))
    == "only a supervisor changes the plans"
}

test "every apartment's windows are on the tower" {
  rule = "every apartment's windows are on the tower"
  too_high = Apartment { ..corner_501, floor: 11 }
  expect broken_rule("sam", db => db.apartments.put("501", too_high)) == rule
  expect broken_rule("sam", db => { db.tower = Tower { ..small_tower, floors: 4 } }) == rule
}

test "only a supervisor answers a request, or moves someone in" {
  expect broken_rule("bo", db => db.requests.put("bo", "501")) is none
  expect broken_rule("ann", db => db.requests.put("bo", "501")) is not none
  expect broken_rule("sam", db => db.residents.put("bo", "501")) is none
  expect broken_rule("bo", db => db.residents.put("bo", "501")) is not none
}

test "every resident's apartment exists" {
  rule = "every resident's apartment exists"
  expect broken_rule("sam", db => db.residents.put("bo", "999")) == rule
  expect broken_rule("sam", db => db.apartments.remove("501")) == rule
}

test "only you can change your hours, until you move out" {
  rule = "only you can change your hours, until you move out"
  expect broken_rule("ann", db => db.private_hours.put(("501", "ann"), Private("ann", []))) is none
  expect broken_rule("sam", db => db.private_hours.put(("501", "ann"), Private("ann", []))) == rule
  expect broken_rule("sam", db => db.private_hours.remove(("501", "ann"))) == rule
}

test "private hours are for their owner's home" {
  rule = "private hours are for their owner's home"
  expect broken_rule("bo", db => db.private_hours.put(("501", "bo"), Private("bo", []))) == rule
  expect broken_rule("ann", db => db.private_hours.put(("501", "ann"), Private("bo", []))) == rule
  expect broken_rule("sam", db => db.residents.remove("ann")) == rule
}
