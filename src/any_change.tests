// Draws changes of every kind, one after another, and checks the schedule after each.
import calls { Edit, Seen }
import random
import server/scenarios { TestClient, move_clock }
import ../share/clock
import ../share/private_hours { spans_touching }
import ../share/tower { Tower }
import ./descents
import ./main { play }
import ./my_hours
import ./samples { booked, call_off, e1, hours_on, landed_tower, moved_in, n2, s1, set_up_landings }
import ./server_clock
import ./setup
import ./strips

test "whatever is booked, moved or late, the stages are apart and nobody is disturbed" (seed: u64)
    with scenarios {
  set_time_limit(2m)
  play(() => {
    var rng = random.new(seed)
    sam = set_up_landings()
    ann = moved_in(sam, "ann", "501")
    for _ in 0..25 {
      move_clock(1m * rng.below(300))
      change_something(edit rng, sam, ann)
      var minutes = Set<Int>()
      now = clock.minute_of(sam.send(Server.server_clock.now()))
      reserved = ann.send(Server.my_hours.list())
      for stage in booked(sam).flat_map(it => copy it.stages) {
        for minute in stage.start..stage.end() {
          expect not minutes.has(minute)
          minutes.add(minute)
          if minute < now or stage.floor_at(minute) != 5 or stage.strip == s1 { continue }
          expect not spans_touching(reserved, clock.day_of(minute)).any(it => it.has(minute))
        }
      }
    }
  })
}

// Hours, a new pace and a late start may be refused, but a plan that's on offer may not.
fn change_something(edit rng: random.Rng, sam: TestClient, ann: TestClient) {
  (from, strip) = (8 + rng.below(8), [n2, e1, s1][rng.below(3)])
  hours = hours_on(1 + rng.below(6), from, from + 1 + rng.below(3))
  expect ann.post_call(Server.my_hours.reserve(hours)).status() is 200 | 400
  tower = Tower { ..landed_tower, minutes_per_floor: 4 + rng.below(20) }
  change = Edit.of(sam.send(Server.setup.current()), some(tower))
  expect sam.post_call(Server.setup.save(change)).status() is 200 | 400

  for seen in booked(sam) {
    late = Server.descents.start_late(Seen.of(seen), rng.below(3), 1 + rng.below(60))
    expect sam.post_call(late).status() is 200 | 400
  }

  current = sam.send(Server.strips.details(strip)).booked
  kept = if current is none { 0 } else { rng.below(3) }
  week = sam.send(Server.strips.week(strip, none, kept: kept))
  offers = week.flat_map(day => day.slots.filter_map(slot => copy slot.plan))
  plan = offers.get(rng.below(12)) else return
  match current {
    none => sam.send(Server.descents.book(plan))
    some(it) if rng.below(4) == 0 => call_off(sam, it, "Wind")
    some(it) => sam.send(Server.descents.move(Seen.of(it), plan, kept: kept))
  }
}
