// The one place that reads everyone's private hours. All that leaves it is whether a descent would
// intrude on any.
import server/private_rows
import server/private_rows { Private }
import ../share/apartment { Apartment }
import ../share/clock
import ../share/clock { Span, minutes_per_day }
import ../share/descent { Descent, Stage }
import ../share/private_hours { PrivateHours, clash, intrudes, spans_touching }
import ../share/tower { Floor, Strip }
import ./state { State }

// The brief's main rule. From `now` on, there's no minute at which a booked descent is outside a
// home whose private hours cover that minute.
pub spec fn is_kept(db: State, now: Int) -> Bool {
  every name: Text {
    if db.booked.row(name) is some(descent) { not is_clashing(db, descent, now) }
  }
}

pub spec fn is_clashing(db: State, descent: Descent, now: Int) -> Bool {
  any stage in descent.stages { disturbs(db, stage, now) }
}

pub spec fn disturbs(db: State, stage: Stage, now: Int) -> Bool {
  any key: (Text, Text) { disturbs_row(db, key, stage, now) }
}

spec fn disturbs_row(db: State, key: (Text, Text), stage: Stage, now: Int) -> Bool {
  db.private_hours.row(key) is some(stored)
    and db.apartments.row(key.0) is some(home)
    and any hours in hours_in(stored) { clash(stage, home, hours, now) }
}

// `State.rules` proves that each change keeps the rule. With these two, it always holds, so long as
// the server's clock never goes back.
pub proof fn holds_on_a_new_server(now: Int) { claim is_kept(State {}, now) }

pub proof fn holds_as_time_passes(db: State, now: Int, later: Int) {
  claim if is_kept(db, now) and now <= later { is_kept(db, later) }
}

// A clock that ran fast can leave a clash. So this says that any clash after a change was there
// before it, between the same stage and the same person's hours, at the same minute.
pub spec fn adds_no_clash(before: State, after: State, now: Int) -> Bool {
  every name: Text, key: (Text, Text) {
    if after.booked.row(name) is some(descent) {
      every stage in descent.stages { not adds_clash_to_row(before, after, name, stage, key, now) }
    }
  }
}

pub proof fn is_kept_if_no_clash_is_added(before: State, after: State, now: Int) {
  about adds_no_clash
  claim if is_kept(before, now) and adds_no_clash(before, after, now) { is_kept(after, now) }
}

spec fn adds_clash_to_row(
  before: State,
  after: State,
  name: Text,
  stage: Stage,
  key: (Text, Text),
  now: Int,
) -> Bool {
  claim if result { disturbs_row(after, key, stage, now) }
  claim if disturbs_row(after, key, stage, now) and not result {
    disturbs_row(before, key, stage, now)
      and before.booked.row(name) is some(descent)
      and descent.stages.has(stage)
  }

  is_kept_stage = before.booked.row(name) is some(descent) and descent.stages.has(stage)
  any hours: PrivateHours, minute: Int {
    minute >= now
      and clashes_at(after, key, stage, hours, minute)
      and not (is_kept_stage and clashes_at(before, key, stage, hours, minute))
  }
}

spec fn clashes_at(
  db: State,
  key: (Text, Text),
  stage: Stage,
  hours: PrivateHours,
  minute: Int,
) -> Bool {
  db.private_hours.row(key) is some(stored)
    and db.apartments.row(key.0) is some(home)
    and hours_in(stored).has(hours)
    and hours.cover(minute)
    and stage.is_outside(home, minute)
}

// Whether these hours are saved for this person, where `is_kept` looks for them.
pub spec fn has_reserved(db: State, person_id: Text, hours: PrivateHours) -> Bool {
  hours_of(db, person_id).has(hours)
}

pub spec fn hours_of(db: State, person_id: Text) -> [PrivateHours] {
  apartment_id = db.residents.row(person_id) else return []
  stored = db.private_hours.row((apartment_id, person_id)) else return []
  hours_in(stored)
}

pub spec fn home_of(db: State, person_id: Text) -> Apartment? {
  apartment_id = db.residents.row(person_id) else return none
  db.apartments.row(apartment_id)
}

// The rule from a resident's side: what they've reserved keeps the cradle from their own windows.
pub proof fn protects(db: State, now: Int, person_id: Text, hours: PrivateHours, name: Text) {
  claim if is_kept(db, now)
      and has_reserved(db, person_id, hours)
      and home_of(db, person_id) is some(home)
      and db.booked.row(name) is some(descent) {
    every minute: Int {
      if minute >= now and hours.cover(minute) { not descent.is_outside(home, minute) }
    }
  }
}

// One resident's hours, and the home that they're for.
data Reservation { home: Apartment, hours: List<PrivateHours> }

spec fn Reservation.clashes_with(self, stage: Stage, now: Int) -> Bool {
  any hours in @hours { clash(stage, @home, hours, now) }
}

// The private hours behind one strip, gathered once so that many starting times can be tried.
pub type Reserved { pub readonly strip: Strip, reservations: List<Reservation> }
  claim every it in @reservations { it.home.strips.has(@strip) }

pub spec fn Reserved.clash_with(self, stage: Stage, now: Int) -> Bool {
  any it in @reservations { it.clashes_with(stage, now) }
}

pub fn Reserved.new(db: State, strip: Strip) -> Reserved {
  claim result.strip == strip
  claim every stage: Stage, now: Int {
    if stage.strip == strip { result.clash_with(stage, now) == disturbs(db, stage, now) }
  }

  var reservations = List<Reservation>()
  keys = db.private_hours.all().keys()
  for done, key in keys {
    invariant every stage: Stage, now: Int {
      if stage.strip == strip {
        (any it in reservations { it.clashes_with(stage, now) })
          == any earlier in keys[..done] { disturbs_row(db, earlier, stage, now) }
      }
    }

    if reservation_on(db, strip, key) is some(found) { reservations.push(found) }
  }

  Reserved { strip, reservations }
}

fn reservation_on(db: State, strip: Strip, key: (Text, Text)) -> Reservation? {
  claim if result is some(found) { found.home.strips.has(strip) }
  claim every stage: Stage, now: Int {
    if stage.strip == strip {
      (result is some(found) and found.clashes_with(stage, now))
        == disturbs_row(db, key, stage, now)
    }
  }

  home = try db.apartments.get(key.0)
  if not home.strips.has(strip) { return none }
  Reservation { home, hours: hours_in(try db.private_hours.get(key)) }
}

fn Reserved.rule_out(self, stage: Stage, now: Int) -> Bool {
  claim result == @clash_with(stage, now)

  @reservations.any(it => it.hours.any(hours => intrudes(stage, it.home, hours, now)))
}

pub fn would_intrude(db: State, descent: Descent, now: Int) -> Bool {
  claim result == is_clashing(db, descent, now)

  reserved = Reserved(db, descent.strip)
  descent.stages.any(stage => reserved.rule_out(stage, now))
}

// Whether all of it is on this day, and still to come.
pub spec fn is_ahead_on(stage: Stage, day: Int, now: Int) -> Bool {
  now <= stage.start and clock.day_of(stage.start) == day == clock.day_of(stage.end() - 1)
}

// The times on this day at which a stage like `model` would reach the home in these hours.
fn Reservation.barred_starts(self, model: Stage, day: Int) -> List<Span> {
  claim every stage: Stage, now: Int {
    if @home.strips.has(stage.strip) and stage.is_like(model) and is_ahead_on(stage, day, now) {
      (any span in result { span.has(stage.start) }) == @clashes_with(stage, now)
    }
  }

  if not model.has(@home.floor) { return [] }  // Most homes are in another stage.
  starts_that_pass(model, @home.floor, @spans_on(day))
}

spec fn passes_in(stage: Stage, floor: Floor, spans: [Span]) -> Bool {
  claim result == any minute: Int {
    stage.floor_at(minute) == floor and any span in spans { span.has(minute) }
  } by {
    prove every span in spans {
      if stage.has(floor) and span.overlaps(stage.pass(floor)) {
        stage.floor_at(max(span.start, stage.pass(floor).start)) == floor
      }
    }
  }

  stage.has(floor) and spans.any(span => span.overlaps(stage.pass(floor)))
}

fn Reservation.spans_on(self, day: Int) -> List<Span> {
  claim every span in result { span.start < span.end }
  claim every stage: Stage, now: Int {
    if @home.strips.has(stage.strip) and is_ahead_on(stage, day, now) {
      passes_in(stage, @home.floor, result) == @clashes_with(stage, now)
    }
  }

  spans_touching(@hours, day)
}

fn starts_that_pass(model: Stage, floor: Floor, spans: [Span]) -> List<Span> {
  proved require model.has(floor) and every span in spans { span.start < span.end }
  claim every stage: Stage {
    if stage.is_like(model) {
      (any span in result { span.has(stage.start) }) == passes_in(stage, floor, spans)
    }
  }

  pass = model.pass(floor)
  (arrives, leaves) = (pass.start - model.start, pass.end - model.start)
  spans.map(it => Span { start: it.start - leaves + 1, end: it.end - arrives })
}

// The minutes of one day at which private hours keep one stage from starting. The calendar is slow
// to consult, so that's done once for the day, and not for each starting time.
pub type ReservedDay { is_barred: [Bool; minutes_per_day] }

// It's for `model` at any time of this day.
pub fn Reserved.on(self, day: Int, model: Stage) -> ReservedDay {
  claim every stage: Stage, now: Int {
    if stage.strip == @strip and stage.is_like(model) and is_ahead_on(stage, day, now) {
      result.rules_out(stage) == @clash_with(stage, now)
    }
  }

  barred = @reservations.flat_map(it => it.barred_starts(model, day))
  ReservedDay { is_barred: minutes_in(barred, day * minutes_per_day) }
}

fn minutes_in(spans: [Span], midnight: Int) -> [Bool; minutes_per_day] {
  claim every time in 0..minutes_per_day {
    result[time] == any span in spans { span.start <= midnight + time < span.end }
  }

  var minutes = [false; minutes_per_day]
  for span in spans {
    (from, to) = (max(span.start - midnight, 0), min(span.end - midnight, minutes_per_day))
    if from < to { minutes[from..to].fill(true) }
  }

  minutes
}

pub fn ReservedDay.rules_out(self, stage: Stage) -> Bool {
  @is_barred[stage.start.floor_mod(minutes_per_day)]
}

// A booked descent that this change has given a new clash, if there is one.
pub fn first_new_intrusion(before: State, after: State, now: Int) -> Descent? {
  claim (result is none) == adds_no_clash(before, after, now)

  keys = after.private_hours.all().keys()
  (_, descent) = try after.booked.all().to_list().first_where(row => {
    keys.any(key => newly_intrudes(before, after, row.0, row.1, key, now))
  })

  descent
}

fn newly_intrudes(
  before: State,
  after: State,
  name: Text,
  descent: Descent,
  key: (Text, Text),
  now: Int,
) -> Bool {
  claim result
    == any stage in descent.stages { adds_clash_to_row(before, after, name, stage, key, now) }

  floor = after.apartments.get(key.0)?.floor else return false
  descent.stages.any(
    it => it.has(floor) and stage_newly_intrudes(before, after, name, it, key, now)
  )
}

fn stage_newly_intrudes(
  before: State,
  after: State,
  name: Text,
  stage: Stage,
  key: (Text, Text),
  now: Int,
) -> Bool {
  claim result == adds_clash_to_row(before, after, name, stage, key, now)

  found = reservation_on(after, stage.strip, key) else return false
  found.hours.any(hours => {
    if not intrudes(stage, found.home, hours, now) { return false }
    earlier = reservation_on(before, stage.strip, key) else return true
    not was_booked(before, name, stage)
      or earlier.home.floor != found.home.floor
      or not earlier.hours.has(hours)
  })
}

fn was_booked(db: State, name: Text, stage: Stage) -> Bool {
  claim result == (db.booked.row(name) is some(descent) and descent.stages.has(stage))

  db.booked.get(name) is some(descent) and descent.stages.has(stage)
}

fn hours_in(stored: Private<List<PrivateHours>>) -> List<PrivateHours> {
  stored.read(private_rows.read_as(stored.owner)) else panic("its owner may read it")
}

// The rule and the code both call `hours_in`, so only this would notice if it lost any.
pub proof fn hours_are_read_back(owner: Str, hours: List<PrivateHours>) {
  claim identical(hours_in(Private(owner, hours)), hours)
}
