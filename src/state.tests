// These tests break each rule in `State.rules` on purpose. The mutations never do, so nothing else
// would notice if a rule were weakened or removed.
import ../share/tower { StripCounts }
import ./samples {
  corner_501, descent_on, e1, hours_on, landed_tower, n1, n2, small_tower, unbroken,
}

fn sample_state() -> State {
  var db = State { tower: small_tower }
  db.apartments.insert("501", corner_501)
  for id in ["ann", "bo"] { db.names.insert(id, "Someone") }
  db.residents.insert("ann", "501")
  db.move_outs.insert("bo", MoveOut { number: "802", at: Moment.epoch() })
  db.private_hours.insert(("501", "ann"), Private("ann", [hours_on(2, 9, 10)]))
  db.booked.insert("N1", descent_on(n1, 2, 9, 0))
  db.booked.insert("N2", descent_on(n2, 3, 9, 0))
  db
}

// Returns the rule that `user_id` would break by this edit. Sam is the supervisor.
fn broken_rule(user_id: Str, make_edit: fn(edit State)) -> Text? {
  broken_from(sample_state(), user_id, make_edit)
}

fn broken_from(before: State, user_id: Str, make_edit: fn(edit State)) -> Text? {
  role = if user_id == "sam" { Role.supervisor } else { Role.resident }
  var after = copy before, tx = saved_state.fake_tx(user_id, Moment.epoch(), role.rank())
  make_edit(edit after)
  saved_state.run_rules(before, after, edit tx)
  tx.broken_rule.map(rule => Text("{rule.text()}"))
}

// A bad edit often breaks several rules, so each test names the one that it's about.
const own_details = "only a supervisor changes someone else's name or request"
const plans = "only a supervisor changes the plans"

test "only a supervisor can set someone else's name" {
  expect broken_rule(each("ann", "sam"), db => db.names.put("ann", "Ann")) is none
  expect broken_rule("bo", db => db.names.put("ann", "Ann")) == own_details
}

test "only a supervisor changes the tower" {
  faster = Tower { ..small_tower, minutes_per_floor: 1 }
  expect broken_rule("sam", db => { db.tower = faster }) is none
  expect broken_rule("ann", db => { db.tower = faster }) == plans
  expect broken_rule("ann", db => db.apartments.remove("501")) == plans
}

test "every apartment's windows are on the tower" {
  rule = "every apartment's windows are on the tower"
  no_east = StripCounts { ..small_tower.strip_counts, east: 0 }
  expect broken_rule("sam", db => put_501_on(edit db, 11, was_501)) == rule
  expect broken_rule("sam", db => { db.tower = Tower { ..small_tower, strip_counts: no_east } })
    == rule
}

test "only a supervisor answers a request, or moves someone in" {
  expect broken_rule("bo", db => db.requests.put("bo", "501")) is none
  expect broken_rule("ann", db => db.requests.put("bo", "501")) == own_details
  expect broken_rule("sam", db => db.residents.put("bo", "501")) is none
  expect broken_rule("bo", db => db.residents.put("bo", "501")) == plans
}

test "every resident's apartment exists" {
  rule = "every resident's apartment exists"
  expect broken_rule("sam", db => db.residents.put("bo", "999")) == rule
  expect broken_rule("sam", db => db.apartments.remove("501")) == rule
}

test "only you can change your hours, until you move out" {
  rule = "only you can change your hours, until you move out"
  expect broken_rule("ann", db => db.private_hours.put(("501", "ann"), Private("ann", []))) is none
  expect broken_rule("sam", db => db.private_hours.put(("501", "ann"), Private("ann", []))) == rule
  expect broken_rule(each("sam", "ann"), db => db.private_hours.remove(("501", "ann"))) == rule
}

test "private hours are for their owner's home" {
  rule = "private hours are for their owner's home"
  expect broken_rule("bo", db => db.private_hours.put(("501", "bo"), Private("bo", []))) == rule
  expect broken_rule("ann", db => db.private_hours.put(("501", "ann"), Private("bo", []))) == rule
  expect broken_rule("sam", db => {
    db.residents.remove("ann")
    db.move_outs.put("ann", out_of_501)
  }) == rule
}

const out_of_501 = MoveOut { number: "501", at: Moment.epoch() }

fn move_ann_out(edit db: State, notice: MoveOut?) {
  db.private_hours.remove(("501", "ann"))
  db.residents.remove("ann")
  if notice is some(told) { db.move_outs.put("ann", told) }
}

test "whoever is moved out is told" {
  expect broken_rule("sam", db => move_ann_out(edit db, out_of_501)) is none
  wrong: MoveOut? = each(
    none,
    MoveOut { ..out_of_501, number: "802" },
    MoveOut { ..out_of_501, at: Moment.epoch() + 24h },
  )
  expect broken_rule("sam", db => move_ann_out(edit db, wrong)) == "whoever is moved out is told"
}

test "the notice of a move out stays until you dismiss it" {
  rule = "the notice of a move out stays until you dismiss it, or are moved out again"
  expect broken_rule("bo", db => db.move_outs.remove("bo")) is none
  expect broken_rule(each("sam", "ann"), db => db.move_outs.remove("bo")) == rule
  expect broken_rule("sam", db => db.move_outs.put(each("ann", "bo"), out_of_501)) == rule
}

const was_501 = HomeEdit { floor: 5, strips: [n2, e1], at: Moment.epoch(), id: "1" }

fn put_501_on(edit db: State, floor: Floor, notice: HomeEdit?) {
  db.apartments.put("501", Apartment { ..corner_501, floor })
  if notice is some(told) { db.home_edits.put("ann", told) }
}

test "when a home's floor or strips change, everyone who lives there is told" {
  rule = "when a home's floor or strips change, everyone who lives there is told"
  expect broken_rule("sam", db => put_501_on(edit db, 4, was_501)) is none
  wrong: HomeEdit? = each(
    none,
    HomeEdit { ..was_501, floor: 4 },
    HomeEdit { ..was_501, strips: [n2] },
    HomeEdit { ..was_501, at: Moment.epoch() + 24h },
  )
  expect broken_rule("sam", db => put_501_on(edit db, 4, wrong)) == rule
  expect broken_rule("sam", db => db.apartments.put("501", Apartment {
    ..corner_501,
    strips: [n2],
  })) == rule

  var shared = sample_state()
  shared.residents.put("bo", "501")
  expect broken_from(shared, "sam", db => put_501_on(edit db, 4, was_501)) == rule

  var told = sample_state()
  earlier = HomeEdit { ..was_501, floor: 9 }
  told.home_edits.put("ann", earlier)
  expect broken_from(told, "sam", db => put_501_on(edit db, 4, HomeEdit { ..earlier, id: "2" }))
    is none
  expect broken_from(told, "sam", db => put_501_on(edit db, 4, was_501)) == rule
}

test "only its residents are told of a home edit, until they dismiss that or are moved out" {
  rule = "only its residents are told of a home edit, until they dismiss that or are moved out"
  expect broken_rule("sam", db => db.home_edits.put(each("ann", "bo"), was_501)) == rule

  var told = sample_state()
  told.home_edits.put("ann", was_501)
  expect broken_from(told, "ann", db => db.home_edits.remove("ann")) is none
  expect broken_from(told, each("sam", "bo"), db => db.home_edits.remove("ann")) == rule
  expect broken_from(told, "sam", db => move_ann_out(edit db, out_of_501)) == rule
}

test "no change puts the cradle outside a home during its private hours" {
  rule = "the cradle is never planned outside a home during its private hours"
  wednesday: Private<List<PrivateHours>> = Private("ann", [hours_on(3, 9, 10)])
  wider = Apartment { ..corner_501, strips: [n1] }
  expect broken_rule("sam", db => db.booked.put("N1", descent_on(e1, 2, 9, 0))) == rule
  expect broken_rule("ann", db => db.private_hours.put(("501", "ann"), wednesday)) == rule
  expect broken_rule("sam", db => db.apartments.put("501", wider)) == rule
}

fn set_hours(edit db: State, hours: List<PrivateHours>) {
  db.private_hours.put(("501", "ann"), Private("ann", hours))
}

test "a clash that's already saved may stay, but nothing may be added to it" {
  rule = "the cradle is never planned outside a home during its private hours"
  var clashing = sample_state()
  clashing.booked.put("E1", descent_on(e1, 2, 8, 0))
  clashing.booked.remove("N1")
  saved = hours_on(2, 8, 10)
  set_hours(edit clashing, [saved])
  expect broken_from(clashing, "ann", db => set_hours(edit db, [saved, hours_on(5, 8, 9)])) is none
  expect broken_from(clashing, "ann", db => set_hours(edit db, [saved, hours_on(2, 8, 9)])) == rule

  (renamed, lower) =
    (Apartment { ..corner_501, number: "5A" }, Apartment { ..corner_501, floor: 4 })
  expect broken_from(clashing, "sam", db => db.apartments.put("501", renamed)) is none
  expect broken_from(clashing, "sam", db => db.apartments.put("501", lower)) == rule
  expect broken_from(clashing, "sam", db => db.booked.put("E1", descent_on(e1, 2, 8, 1))) == rule
}

test "a descent is booked by a supervisor, ahead, at the tower's pace and for every floor" {
  thursday = descent_on(e1, 4, 9, 0)
  expect broken_rule("sam", db => db.booked.put("E1", thursday)) is none
  expect broken_rule("ann", db => db.booked.put("E1", thursday)) == plans
  wrong = each(
    unbroken(small_tower, e1, 0),
    unbroken(Tower { ..small_tower, minutes_per_floor: 1 }, e1, thursday.start()),
  )
  expect broken_rule("sam", db => db.booked.put("E1", wrong))
    == "a descent is booked for the future, at the tower's pace"

  whole = "a descent passes every floor of the tower, in the stages that its landings make"
  short = unbroken(Tower { ..small_tower, floors: 4 }, e1, thursday.start())
  expect broken_rule("sam", db => db.booked.put("E1", short)) == whole
  expect broken_rule("sam", db => { db.tower = Tower { ..small_tower, floors: 11 } }) == whole
}

test "each stage is held to the rules, and a stop leaves the cradle free" {
  var before = State { tower: landed_tower }
  whole = unbroken(landed_tower, n1, descent_on(n1, 2, 9, 0).start())
  var stages = copy whole.stages
  stages[2].start += 1440
  before.booked.put("N1", Descent { strip: n1, stages })
  in_the_stop = unbroken(landed_tower, e1, stages[2].start - 60)
  expect broken_from(before, "sam", db => db.booked.put("E1", in_the_stop)) is none
  too_late = unbroken(landed_tower, e1, stages[2].start - 59)
  expect broken_from(before, "sam", db => db.booked.put("E1", too_late))
    == "the cradle is never booked for two strips at once"

  stages[2].minutes_per_floor = 7
  expect broken_from(before, "sam", db => db.booked.put("N1", Descent { strip: n1, stages }))
    == "a descent is booked for the future, at the tower's pace"
  expect broken_from(before, "sam", db => { db.tower = Tower { ..landed_tower, landings: [8] } })
    == "a descent passes every floor of the tower, in the stages that its landings make"
}

test "the cradle is never booked for two strips at once" {
  expect broken_rule("sam", db => db.booked.put("E1", descent_on(e1, 3, 9, 59)))
    == "the cradle is never booked for two strips at once"
}

test "a descent is kept under its own strip's name, and then under its last stage's start" {
  rule = "a descent is kept under its own strip's name, and then under its last stage's start"
  second = descent_on(n1, 4, 9, 0)
  expect broken_rule("sam", db => db.booked.put(each("E1", "N2", "n1"), second)) == rule

  ended = Ended { descent: second, outcome: :cleaned }
  expect broken_rule("sam", db => db.history.put((second.start(), "1"), ended)) is none
  expect broken_rule("sam", db => db.history.put((second.end(), "1"), ended)) == rule
}

test "what became of a descent is never changed or lost" {
  rule = "what became of a descent is never changed or lost"
  ended = Ended { descent: descent_on(e1, 2, 9, 0), outcome: :called_off("Wind"), closed_at: 0 }
  key = (Int(ended.descent.start()), Text("1"))
  var before = sample_state()
  before.history.put(key, ended)
  rewritten = each(
    Ended { ..ended, outcome: :called_off("Sand") },
    Ended { ..ended, outcome: :cleaned },
    Ended { ..ended, closed_at: none },
    Ended { ..ended, descent: descent_on(n1, 2, 9, 0) },
  )

  expect broken_from(before, "sam", db => db.history.put(key, rewritten)) == rule
  expect broken_from(before, "sam", db => db.history.remove(key)) == rule
  expect broken_from(before, "sam", db => db.history.clear()) == rule
}

test "only a supervisor adds to the history" {
  ended = Ended { descent: descent_on(n1, 2, 9, 0), outcome: :cleaned }
  expect broken_rule("ann", db => db.history.put((ended.descent.start(), "1"), ended)) == plans
  expect broken_rule("ann", db => db.last_cleaned.put("N1", samples.march(1))) == plans
}
