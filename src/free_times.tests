// Compares the planner with a slow model, which paints a calendar a minute at a time. It shares no
// code with the planner or with the rule that it's proved against, so it checks that rule too.
import random
import server/private_rows { Private }
import ../share/apartment { Apartment }
import ../share/clock { ClockTime, Minute, Weekday, Weekdays, clock_time }
import ../share/descent { Outcome }
import ../share/private_hours { PrivateHours }
import ../share/slot { Obstacle, Slot }
import ../share/tower { Floor, Strip }
import ./planner { Planner }
import ./samples { e1, e2, n1, n2, s1, small_tower, unbroken }
import ./state { Ended }
import ./tower_change

data Wish { home: Apartment, hours: PrivateHours }

// It's still booked if it has no outcome, and otherwise it was until `closed_at`.
data Ride { descent: Descent, outcome: Outcome?, closed_at: Minute }

// What bears on the plans for N2 whose chosen time is on `date`. They begin with `kept_stages`.
data World {
  tower: Tower,
  date: Date,
  now: Minute,
  wishes: List<Wish>,
  rides: List<Ride>,
  kept_stages: List<Stage> = [],
}

test "each quarter hour has the plan that a slow model gives it, or is refused for its reason" (
  seed: u64,
) {
  var rng = random.new(seed)
  for _ in 0..10 {
    var world = any_world(edit rng)
    if rng.below(2) == 0 { begin_descent(edit rng, edit world) }
    slots = model_slots(world)
    expect planner_of(world).slots_on(world.date) == slots

    // A drawn descent is hardly ever on offer, so this takes a plan that is, and looks again.
    plan = slots.filter_map(slot => copy slot.plan).last() else continue
    book_n2(edit world, plan)
    expect planner_of(world).slots_on(world.date) == model_slots(world)
  }
}

test "a late start has the plan that a slow model gives it, or is refused for its reason" (
  seed: u64,
) {
  var rng = random.new(seed)
  for _ in 0..10 {
    var world = any_world(edit rng)
    begin_descent(edit rng, edit world)
    (booked, minutes) = (booked_of(world) else never, 1 + rng.below(60))
    due = booked.stages[world.kept_stages.size].start
    world.date = Date.from_day_number(due / 1440)  // The model's calendar begins on that day.
    if rng.below(2) == 0 { world.now = due + rng.below(30) }

    planner = planner_of(world)
    late = planner.late_plan(booked, minutes)
    expect late.stages == model_late_stages(world, booked, minutes)

    calendar = Calendar { private: private_minutes(world), busy: busy_minutes(world) }
    shifted = late.stages.filter(it => not booked.stages.has(it))
    obstacles = shifted.filter_map(it => in_the_way(world, calendar, it))
    expect planner.obstacle_to_late(booked, late) == obstacles.first()
  }
}

test "a change to the tower upsets the descents that a slow model says, and no others" (seed: u64) {
  var rng = random.new(seed)
  for _ in 0..20 {
    var world = any_world(edit rng)
    tower = any_change(edit rng, world)
    stage = any_booking(edit rng, world, tower)
    book_n2(edit world, Descent { strip: n2, stages: [stage] })
    world.kept_stages = [stage]

    was_wrong = misfits(world, stage)
    is_worse = misfits(World { ..world, tower }, stage).any(it => not was_wrong.has(it))
    expect tower_change.upsets(saved(world), world.tower, tower, stage, stage.start, world.now)
      == (stage.start > world.now and is_worse)
  }
}

fn planner_of(world: World) -> Planner {
  Planner(saved(world), world.tower, n2, world.now, kept: world.kept_stages.size)
}

// It takes the place of any that N2 has.
fn book_n2(edit world: World, descent: Descent) {
  world.rides.retain(ride => ride.outcome is not none or ride.descent.strip != n2)
  world.rides.push(Ride { descent, outcome: none, closed_at: 0 })
}

fn saved(world: World) -> State {
  var db = State { tower: world.tower }
  for i, wish in world.wishes {
    db.apartments.insert("{i}", Apartment { ..wish.home, number: "{i}" })
    db.private_hours.insert(("{i}", "{i}"), Private("{i}", [wish.hours]))
  }

  for i, ride in world.rides {
    match ride.outcome {
      none => db.booked.insert(ride.descent.strip.name(), ride.descent)
      some(outcome) => {
        ended = Ended { descent: ride.descent, outcome, closed_at: ride.closed_at }
        db.history.insert((ride.descent.last_stage().start, "{i}"), ended)
      }
    }
  }

  db
}

// ## The model. Its times are minutes since midnight on the world's date.

// Each floor of N2 and minute that's private, and each minute when the cradle is needed elsewhere.
data Calendar { private: Set<(Int, Int)>, busy: Set<Int> }

fn model_slots(world: World) -> List<Slot> {
  calendar = Calendar { private: private_minutes(world), busy: busy_minutes(world) }
  var slots = List<Slot>()
  for time in 0..1440 by 15 {
    start = midnight_of(world.date) + time
    top = if world.kept_stages.last() is some(last) { last.bottom - 1 } else { world.tower.floors }
    first = stage_from(world.tower, top, start)
    if not is_in_hours(world, first) { continue }
    is_too_soon =
      start > world.now and world.kept_stages.any(it => start < it.start + length_of(it))
    obstacle: Obstacle? = if is_too_soon {
      :before_kept_stages
    } else {
      in_the_way(world, calendar, first)
    }

    plan = if obstacle is none { model_plan(world, calendar, first) } else { none }
    reason = if obstacle is none { why_not_offered(world, plan) } else { obstacle }
    slots.push(Slot { start, obstacle: reason, plan: if reason is none { plan } else { none } })
  }

  slots
}

// For a time whose first stage is free.
fn why_not_offered(world: World, plan: Descent?) -> Obstacle? {
  if plan is none { return :unfinished }
  booked = try booked_of(world)
  if world.kept_stages.is_empty() and booked.stages[0].start <= world.now { return :started }
  if plan == booked { :already_booked } else { none }
}

fn model_plan(world: World, calendar: Calendar, first: Stage) -> Descent? {
  var stages = world.kept_stages + [first]
  while stages.last() is some(before) and before.bottom > 1 {
    var next = stage_from(world.tower, before.bottom - 1, before.start + length_of(before))
    loop {
      if next.start - first.start > 7 * 1440 { return none }
      if in_the_way(world, calendar, next) is none { break }
      next.start += 15 - next.start % 15
    }

    stages.push(next)
  }

  Descent { strip: n2, stages, first_due: booked_of(world)?.first_due }
}

// Each stage waits, a minute at a time, until the crew is ready for it.
fn model_late_stages(world: World, booked: Descent, minutes: Int) -> List<Stage> {
  var stages = copy world.kept_stages
  for was in booked.stages[world.kept_stages.size..] {
    var start = was.start + if stages.size == world.kept_stages.size { minutes } else { 0 }
    while stages.any(it => start < it.start + length_of(it)) { start += 1 }
    stages.push(if start == was.start { was } else { stage_from(world.tower, was.top, start) })
  }

  stages
}

fn booked_of(world: World) -> Descent? {
  copy (try world.rides.first_where(it => it.outcome is none and it.descent.strip == n2)).descent
}

// Whether it's a plan of the descent that N2 is carrying on.
fn is_the_same_descent(world: World, plan: Descent) -> Bool {
  booked = booked_of(world) else return false
  due = booked.first_due else booked.stages[0].start
  is_carried_on = not world.kept_stages.is_empty() or due <= world.now
  is_carried_on and plan.strip == n2 and due == (plan.first_due else plan.stages[0].start)
}

fn stage_from(tower: Tower, top: Floor, start: Minute) -> Stage {
  var bottom = top
  while bottom > 1 and not tower.landings.has(bottom) { bottom -= 1 }
  Stage { strip: n2, top, bottom, start, minutes_per_floor: tower.minutes_per_floor }
}

fn is_in_hours(world: World, stage: Stage) -> Bool {
  time = stage.start % 1440
  minutes(world.tower.work_starts) <= time
    and time + length_of(stage) <= minutes(world.tower.work_ends)
}

fn in_the_way(world: World, calendar: Calendar, stage: Stage) -> Obstacle? {
  if stage.start <= world.now { return :passed }
  if stage.start - world.now > 366 * 1440 { return :too_far_ahead }
  start = stage.start - midnight_of(world.date)
  if not falls_on(later(world.date, start / 1440), world.tower.workdays) { return :day_off }
  if not is_in_hours(world, stage) { return :outside_working_hours }
  ride = ride_down(stage, start)
  if ride.any(((_, time)) => is_midday_break(world, time)) { return :midday_break }
  if ride.any(((_, time)) => calendar.busy.has(time)) { return :cradle_busy }
  if ride.any(place => calendar.private.has(place)) { return :private_hours }
  none
}

// `early`, `late` and `crowded` have how many minutes the stage is out by.
type Misfit = other_pace(Int) | day_off | early(Int) | late(Int) | in_break | crowded(Int)

// Every way in which a stage of N2 doesn't fit. One that's two minutes out is also one minute
// out, so a misfit that gets worse adds to the list, and one that's eased doesn't.
fn misfits(world: World, stage: Stage) -> List<Misfit> {
  (tower, start) = (world.tower, stage.start - midnight_of(world.date))
  end = start + length_of(stage)
  var found = List<Misfit>()
  if tower.minutes_per_floor != stage.minutes_per_floor {
    found.push(:other_pace(tower.minutes_per_floor))
  }

  if not falls_on(world.date, tower.workdays) { found.push(:day_off) }
  for out in 0..minutes(tower.work_starts) - start { found.push(:early(out)) }
  for out in 0..end - minutes(tower.work_ends) { found.push(:late(out)) }
  for time in start..end {
    if is_midday_break(world, time) { found.push(:in_break) }
  }

  for out in 0..tower.minutes_to_move {
    shorter = Tower { ..tower, minutes_to_move: tower.minutes_to_move - out }
    busy = busy_minutes(World { ..world, tower: shorter })
    if not List.filled_by(end - start, i => start + i).any(time => busy.has(time)) { break }
    found.push(:crowded(out))
  }

  found
}

// The floor that the cradle is at, for each minute.
fn ride_down(stage: Stage, start: Int) -> List<(Int, Int)> {
  var places = List<(Int, Int)>()
  for floor in reverse stage.bottom..=stage.top {
    for _ in 0..stage.minutes_per_floor { places.push((floor, start + places.size)) }
  }

  places
}

// Each floor of N2 and minute that someone wants to themselves.
fn private_minutes(world: World) -> Set<(Int, Int)> {
  var private = Set<(Int, Int)>()
  for Wish { home, hours } in world.wishes {
    for offset in -1..=8 {
      day = later(world.date, offset)
      is_in_dates = hours.first_day <= day and day <= (hours.last_day else day)
      if not (home.strips.has(n2) and is_in_dates and falls_on(day, hours.weekdays)) { continue }
      var time = minutes(hours.from)
      loop {
        private.add((home.floor, offset * 1440 + time))
        time += 1
        if time % 1440 == minutes(hours.to) { break }
      }
    }
  }

  private
}

// Each minute when the cradle is on another descent, or on its way to or from one.
fn busy_minutes(world: World) -> Set<Int> {
  var busy = Set<Int>()
  for Ride { descent, outcome, closed_at } in world.rides {
    if is_the_same_descent(world, descent) and outcome is some(:moved) { continue }
    for stage in descent.stages {
      length = match outcome {
        none if descent.strip == n2 => continue
        none | some(:cleaned) => length_of(stage)
        _ if closed_at < stage.start => continue
        else => min(length_of(stage), closed_at - stage.start + 1)
      }

      (start, move) = (stage.start - midnight_of(world.date), world.tower.minutes_to_move)
      for time in start - move..start + length + move { busy.add(time) }
    }
  }

  busy
}

fn is_midday_break(world: World, time: Int) -> Bool {
  if not (world.tower.keeps_midday_break and 750 <= time % 1440 < 900) { return false }
  day = later(world.date, time / 1440)
  date(day.year, 6, 15) <= day <= date(day.year, 9, 15)
}

fn falls_on(day: Date, weekdays: Weekdays) -> Bool { weekdays.has(Weekday.all[day.weekday() - 1]) }

fn length_of(stage: Stage) -> Int { (stage.top - stage.bottom + 1) * stage.minutes_per_floor }

fn midnight_of(day: Date) -> Int { day.day_number() * 1440 }

fn minutes(time: ClockTime) -> Int { time.hour * 60 + time.minute }

fn later(day: Date, days: Int) -> Date { day.plus_days(days) else never }

fn date(year: Int, month: Int, day: Int) -> Date { Date.of(year, month, day) else never }

// ## Worlds, drawn evenly and close to one date, so that things in them often meet.

fn any_world(edit rng: random.Rng) -> World {
  turning_points = [date(2027, 6, 15), date(2027, 9, 15), date(2028, 1, 1), date(2028, 2, 29)]
  day = later(turning_points[rng.below(4)], rng.below(5) - 2)
  (floors, sparseness) = (1 + rng.below(10), [1, 3, 3, 100][rng.below(4)])
  var landings =
    List.filled_by(floors - 1, i => Floor(i + 2)).filter(_ => rng.below(sparseness) == 0)
  rng.shuffle(edit landings)
  tower = Tower {
    ..small_tower,
    floors,
    landings,
    minutes_per_floor: 1 + rng.below(10),
    minutes_to_move: rng.below(61),
    workdays: any_weekdays(edit rng),
    work_starts: any_time(edit rng, 0, 10),
    work_ends: any_time(edit rng, 14, 24),
    keeps_midday_break: rng.below(4) > 0,
  }

  days_ago = [0, 1, 1, 9, 9, 366][rng.below(6)]
  World {
    tower,
    date: day,
    now: midnight_of(day) - days_ago * 1440 + minutes(any_time(edit rng, 0, 24)),
    wishes: List.filled_by(rng.below(6), _ => any_wish(edit rng, tower, day)),
    rides: [n1, e1, n2, e2, s1].map(strip => any_ride(edit rng, strip, day))[rng.below(6)..],
  }
}

// Books N2 at any pace, close to the world's date, and chooses how many of its stages to keep. Its
// rest may have been moved before, and it may have started late since, or have stops.
fn begin_descent(edit rng: random.Rng, edit world: World) {
  start = midnight_of(world.date) + rng.below(1440) - 1440 * rng.below(2)
  descent = unbroken(Tower { ..world.tower, minutes_per_floor: 1 + rng.below(10) }, n2, start)
  minutes_late = rng.below(2) * rng.below(120)
  var stages = copy descent.stages, behind = minutes_late
  for edit stage in stages {
    stage.start += behind
    behind += rng.below(2) * rng.below(60)
  }

  booked = Descent { strip: n2, stages, first_due: if minutes_late > 0 { start } else { none } }
  book_n2(edit world, booked)
  world.kept_stages = booked.stages[..rng.below(booked.stages.size)]
  if rng.below(2) == 0 {
    world.rides.push(Ride { descent, outcome: :moved, closed_at: start + rng.below(60) })
  }
}

// Most figures are left as they were, so that each often decides the answer alone.
fn any_change(edit rng: random.Rng, world: World) -> Tower {
  var tower = copy world.tower
  other = any_world(edit rng).tower
  for _ in 0..1 + rng.below(2) {
    match rng.below(7) {
      0 => tower.minutes_per_floor = other.minutes_per_floor
      1 => tower.minutes_to_move = other.minutes_to_move
      2 => tower.workdays = other.workdays
      3 => tower.work_starts = other.work_starts
      4 => tower.work_ends = other.work_ends
      5 => tower.keeps_midday_break = not tower.keeps_midday_break
      else => tower.name = "Opal Tower"
    }
  }

  tower
}

// It's often within a minute of one of the new tower's limits, and needn't fit the old one.
fn any_booking(edit rng: random.Rng, world: World, tower: Tower) -> Stage {
  paces = [world.tower.minutes_per_floor, world.tower.minutes_per_floor, tower.minutes_per_floor]
  var stage = Stage {
    strip: n2,
    top: tower.floors,
    bottom: 1,
    start: 0,
    minutes_per_floor: paces[rng.below(3)],
  }

  (length, midnight) = (stage.end(), midnight_of(world.date))
  var edges: List<Int> = [
    minutes(tower.work_starts),
    minutes(tower.work_ends) - length,
    750 - length,
    900,
    rng.below(1440),
  ]
  for other in world.rides.flat_map(ride => copy ride.descent.stages) {
    edges.push(other.end() + tower.minutes_to_move - midnight)
    edges.push(other.start - tower.minutes_to_move - length - midnight)
  }

  stage.start = midnight + (edges[rng.below(edges.size)] + rng.below(3) - 1).clamp(0, 1439)
  stage
}

fn any_wish(edit rng: random.Rng, tower: Tower, day: Date) -> Wish {
  sides: List<List<Strip>> = [[n2], [n1, n2], [n2, e1], [n1, e1]]
  from = any_time(edit rng, 0, 24)
  Wish {
    home: Apartment {
      number: "1",
      floor: 1 + rng.below(tower.floors),
      strips: sides[rng.below(4)],
    },
    hours: PrivateHours {
      first_day: later(day, [-30, -7, -1, 0, 1][rng.below(5)]),
      last_day: if rng.below(2) == 0 {
        none
      } else {
        later(day, [-2, -1, 0, 1, 5, 6][rng.below(6)])
      },
      weekdays: any_weekdays(edit rng),
      from,
      to: if rng.below(10) == 0 { from } else { any_time(edit rng, 0, 24) },
    },
  }
}

fn any_ride(edit rng: random.Rng, strip: Strip, day: Date) -> Ride {
  outcomes: List<Outcome?> = [none, none, :cleaned, :moved, :called_off("Wind")]
  start = midnight_of(day)
    + minutes(any_time(edit rng, 0, 24))
    - if rng.below(5) == 0 { 1440 } else { 0 }
  var stages = List<Stage>(), top = 1 + rng.below(10), next = start
  while top > 0 {
    bottom = if rng.below(2) == 0 { 1 } else { 1 + rng.below(top) }
    stage = Stage { strip, top, bottom, start: next, minutes_per_floor: 1 + rng.below(10) }
    stages.push(stage)
    top = bottom - 1
    next = stage.end() + [0, rng.below(240), 1440][rng.below(3)]
  }

  Ride {
    descent: Descent { strip, stages: copy stages },
    outcome: outcomes[rng.below(5)],
    closed_at: stages[rng.below(stages.size)].start + [-1440, -1, 0, rng.below(120)][rng.below(4)],
  }
}

fn any_weekdays(edit rng: random.Rng) -> Weekdays {
  Weekdays.of(Weekday.all.filter(_ => rng.below(5) > 0)) else [:friday]
}

// Half of them are on the quarter hour, where they tie with starting times.
fn any_time(edit rng: random.Rng, first_hour: Int, end_hour: Int) -> ClockTime {
  minute = if rng.below(2) == 0 { 15 * rng.below(4) } else { rng.below(60) }
  clock_time(first_hour + rng.below(end_hour - first_hour), minute)
}
