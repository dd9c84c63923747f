import server/private_rows { Private }
import ../share/apartment { Apartment }
import ../share/clock { clock_time }
import ../share/private_hours { PrivateHours }
import ../share/wording
import ./samples { e1, march, n1, n2, small_tower }

fn offers(db: State, date: Date, tower: Tower = small_tower) -> List<Int> {
  planner = Planner(db, tower, n2, clock.midnight(march(1)))
  planner.slots_on(date).filter(slot => slot.obstacle is none).map(slot => Int(slot.start))
}

test "the midday break is kept from 15 June through 15 September, unless it's turned off" {
  (month, day, count) = each((6, 14, 29), (6, 15, 16), (9, 15, 16), (9, 16, 29))
  date = Date.of(2027, month, day) else never
  times = offers(State {}, date).map(wording.time_at)
  expect times.size == count and times.has("11:30") and times.has("15:00")
  expect offers(State {}, date, tower: Tower { ..small_tower, keeps_midday_break: false }).size
    == 29
}

test "starting times are on the quarter hour, even if work isn't" {
  tower = Tower { ..small_tower, work_starts: clock_time(8, 5), work_ends: clock_time(9, 50) }
  expect offers(State {}, march(2), tower: tower).map(wording.time_at)
    == ["08:15", "08:30", "08:45"]
}

// ## Against a slow model

type SmallFloor = Int where 1 <= it <= 10
type DayMinute = Int where 0 <= it < 1440
type Length = Int where 1 <= it <= 200

// A resident who wants some of every Tuesday.
data Wish { floor: SmallFloor, strip_is_theirs: Bool, from: DayMinute, length: Length }

// Rides the cradle down a minute at a time.
fn disturbs_someone(wishes: [Wish], pace: Int, start: Int) -> Bool {
  var minute = start
  for floor in reverse 1..=10 {
    for _ in 0..pace {
      for wish in wishes {
        is_wanted = wish.from <= minute < wish.from + wish.length
        if wish.strip_is_theirs and wish.floor == floor and is_wanted { return true }
      }

      minute += 1
    }
  }

  false
}

fn with_wishes(wishes: [Wish]) -> State {
  var db = State {}
  for i, wish in wishes {
    strips = if wish.strip_is_theirs { [e1, n2] } else { [e1, n1] }
    db.apartments.insert("{i}", Apartment { number: "{i}", floor: wish.floor, strips })
    (from, to) = (wish.from, (wish.from + wish.length) % 1440)
    hours =
      PrivateHours.once(march(2), clock_time(from / 60, from % 60), clock_time(to / 60, to % 60))
    db.private_hours.insert(("{i}", "resident"), Private("resident", [hours]))
  }

  db
}

test "every quarter hour that disturbs nobody is offered, and no other" (
  wishes: List<Wish>,
  pace: SmallFloor,
) {
  tower = Tower { ..small_tower, minutes_per_floor: pace }
  var expected = List<Int>()
  for start in 480..=960 - 10 * pace by 15 {
    if not disturbs_someone(wishes, pace, start) { expected.push(clock.midnight(march(2)) + start) }
  }

  expect offers(with_wishes(wishes), march(2), tower: tower) == expected
}
