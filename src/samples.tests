// The tower that the tests share. A scene starts on Monday 1 March 2027, just after 13:00 in Dubai.
import calls { Edit, Seen }
import time { Date }
import server/scenarios { TestClient, move_clock }
import ../share/apartment { Apartment }
import ../share/descent { Delay, Descent, KeptCount, Outcome, Reason, Stage }
import ../share/clock
import ../share/clock { Minute, Weekday, Weekdays, clock_time }
import ../share/private_hours { PrivateHours }
import ../share/slot { Slot }
import ../share/wording
import ../share/tower { Strip, StripCounts, Tower }
import ./account { joined, signed_in }
import ./apartments
import ./descents
import ./my_home { Home }
import ./my_hours
import ./people { id_of }
import ./residents
import ./setup
import ./strips

// A descent takes an hour, so it can start from 08:00 to 15:00.
pub const small_tower = Tower {
  name: "Pearl Tower",
  floors: 10,
  strip_counts: StripCounts { north: 2, east: 2, south: 1, west: 0 },
  minutes_per_floor: 6,
  minutes_to_move: 30,
  workdays: [:monday, :tuesday, :wednesday, :thursday, :friday],
  work_starts: clock_time(8),
  work_ends: clock_time(16),
  keeps_midday_break: true,
}

// Its stages take 18, 24 and 18 minutes.
pub const landed_tower = Tower { ..small_tower, landings: [8, 4] }

pub const n1 = Strip { side: :north, number: 1 }
pub const n2 = Strip { side: :north, number: 2 }
pub const e1 = Strip { side: :east, number: 1 }
pub const e2 = Strip { side: :east, number: 2 }
pub const s1 = Strip { side: :south, number: 1 }

// The cradle reaches the corner 30 minutes after it starts, and 802 after 12.
pub const corner_501 = Apartment { number: "501", floor: 5, strips: [n2, e1] }
pub const flat_802 = Apartment { number: "802", floor: 8, strips: [n1, n2] }

pub fn march(day: Int) -> Date { Date.of(2027, 3, day) else never }

pub fn hours_on(day: Int, from: Int, to: Int) -> PrivateHours {
  PrivateHours.once(march(day), clock_time(from), clock_time(to))
}

pub fn every_week(weekdays: Weekdays, from: Int, to: Int) -> PrivateHours {
  PrivateHours { ..hours_on(1, from, to), last_day: none, weekdays }
}

// A descent with no stop.
pub fn unbroken(tower: Tower, strip: Strip, start: Minute) -> Descent {
  var stages = List<Stage>()
  for top in tower.stage_tops() {
    stages.push(Stage(tower, strip, top, stages.last()?.end() else start))
  }

  Descent { strip, stages }
}

pub fn descent_on(strip: Strip, day: Int, hour: Int, minute: Int) -> Descent {
  unbroken(small_tower, strip, clock.at(march(day), clock_time(hour, minute)))
}

// The plan with one stage at another time.
pub fn shifted(plan: Descent, index: Int, minutes: Int) -> Descent {
  var stages = copy plan.stages
  stages[index].start += minutes
  Descent { ..plan, stages }
}

// What the strip's week has for this starting time.
pub fn slot_at(
  supervisor: TestClient,
  strip: Strip,
  date: Date,
  hour: Int,
  minute: Int,
  kept: KeptCount = 0,
) -> Slot {
  slots = copy supervisor.send(Server.strips.week(strip, date, kept: kept))[0].slots
  start = clock.at(date, clock_time(hour, minute))
  copy (slots.first_where(slot => slot.start == start) else panic("not listed"))
}

pub fn offer(supervisor: TestClient, strip: Strip, day: Int, hour: Int, minute: Int) -> Descent {
  slot_at(supervisor, strip, march(day), hour, minute).plan else panic("not offered")
}

pub fn book_offer(
  supervisor: TestClient,
  strip: Strip,
  day: Int,
  hour: Int,
  minute: Int,
) -> Descent {
  plan = offer(supervisor, strip, day, hour, minute)
  supervisor.send(Server.descents.book(plan))
  plan
}

// Moves the whole descent, or the stages after the first `kept`, and returns the new plan.
pub fn move_to_offer(
  supervisor: TestClient,
  booked: Descent,
  day: Int,
  hour: Int,
  minute: Int,
  kept: KeptCount = 0,
) -> Descent {
  plan = slot_at(supervisor, booked.strip, march(day), hour, minute, kept: kept).plan
    else panic("not offered")
  supervisor.send(Server.descents.move(Seen.of(booked), plan, kept: kept))
  plan
}

// Starts the stage after the first `kept` late, and returns the new plan.
pub fn start_late(
  supervisor: TestClient,
  seen: Descent,
  kept: KeptCount,
  minutes: Delay,
) -> Descent {
  supervisor.send(Server.descents.start_late(Seen.of(seen), kept, minutes))
  supervisor.send(Server.strips.details(seen.strip)).booked else never
}

pub fn times_of(descent: Descent) -> List<Text> {
  descent.stages.map(stage => wording.day_and_times(stage.span()))
}

pub fn book(supervisor: TestClient, strip: Strip, day: Int, hour: Int, minute: Int) {
  supervisor.send(Server.descents.book(descent_on(strip, day, hour, minute)))
}

pub fn call_off(supervisor: TestClient, descent: Descent, reason: Reason) {
  supervisor.send(Server.descents.call_off(Seen.of(descent), reason))
}

pub fn save_tower(supervisor: TestClient, tower: Tower) {
  saved = supervisor.send(Server.setup.current())
  _ = supervisor.send(Server.setup.save(Edit.of(saved, some(tower))))
}

// Returns the admin, who does a supervisor's work in these tests.
pub fn set_up_tower() -> TestClient {
  sam = signed_in("admin")
  save_tower(sam, small_tower)
  for home in [corner_501, flat_802] { _ = sam.send(Server.apartments.add(home, none)) }
  sam
}

pub fn set_up_landings() -> TestClient {
  sam = set_up_tower()
  save_tower(sam, landed_tower)
  sam
}

pub fn apartment_id(supervisor: TestClient, number: Str) -> Text {
  listed = supervisor.send(Server.apartments.list())
  copy (listed.first_where(it => it.apartment.number == number) else panic("not listed")).id
}

pub fn edit_home(supervisor: TestClient, was: Apartment, home: Apartment) {
  id = apartment_id(supervisor, was.number)
  _ = supervisor.send(Server.apartments.update(id, Edit.of(was, home)))
}

// For someone who has an account already.
pub fn give_home(supervisor: TestClient, name: Str, number: Str) {
  supervisor.send(
    Server.residents.move_in(id_of(supervisor, name), apartment_id(supervisor, number))
  )
}

pub fn moved_in(supervisor: TestClient, name: Str, number: Str) -> TestClient {
  resident = joined(name)
  give_home(supervisor, name, number)
  resident
}

pub fn move_out(supervisor: TestClient, name: Str, number: Str) {
  seen = Seen.of(some(Text(number)))
  supervisor.send(Server.residents.move_out(id_of(supervisor, name), seen))
}

pub fn booked(sam: TestClient) -> List<Descent> { sam.send(Server.descents.schedule()).booked }

pub fn history(sam: TestClient) -> List<(Descent, Outcome)> {
  sam.send(Server.descents.schedule()).past.map(it => (copy it.descent, copy it.outcome))
}

pub fn home_shown_to(resident: TestClient) -> Home {
  :resident(home) = resident.send(Server.my_home.standing()) else panic("not a resident")
  home
}

pub fn visits_to(resident: TestClient) -> List<Text> {
  home_shown_to(resident).visits.map(visit => wording.day_and_times(visit.span))
}

pub fn visit_notices_to(resident: TestClient) -> List<(Text, Outcome)> {
  home_shown_to(resident).changes.map(it => (wording.day_and_times(it.visit.span), copy it.outcome))
}

pub fn reserve_on_wednesday(resident: TestClient, from: (Int, Int), to: (Int, Int)) {
  hours = PrivateHours.once(march(3), clock_time(from.0, from.1), clock_time(to.0, to.1))
  resident.send(Server.my_hours.reserve(hours))
}

// Every hour from Wednesday 3 March through Tuesday 9 March.
pub fn reserve_a_week(resident: TestClient) {
  week = PrivateHours { ..every_week(Weekday.all, 0, 0), first_day: march(3), last_day: march(9) }
  resident.send(Server.my_hours.reserve(week))
}

// From the start of a scene until this time on Wednesday.
pub fn skip_to_wednesday(hour: Int, minute: Int) { move_clock(35h + 1h * hour + 1m * minute) }

// On a screen, each line in a list of stages and stops.
pub const stage_lines = ".stages li > span:first-child"
