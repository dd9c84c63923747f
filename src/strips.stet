// Which strips have waited longest, and when each could be cleaned.
import calls { Edit }
import time { Date }
import server/backend { Now, Staff }
import ../share/apartment { Apartment }
import ../share/clock
import ../share/clock { Minute }
import ../share/descent { Descent, KeptCount }
import ../share/slot { Slot }
import ../share/tower { Strip, Tower }
import ./access
import ./free_times { is_the_plan, may_become }
import ./proved_rules { is_filed }
import ./state { State }

// `first_offer` is none if it's booked, or if there's no time to start in the next two weeks.
pub data StripStatus { strip: Strip, last_cleaned: Date?, booked: Descent?, first_offer: Minute? }

pub data Overview { tower: Tower, strips: List<StripStatus> }

// It's none until the tower has been set up. The page passes each new quarter hour, so that it asks
// again as first offers pass.
export query overview(staff: Staff, db: State, now: Now, _quarter_hour: Int = 0) -> Overview? {
  claim if succeeds { result?.tower == db.tower }
  claim if succeeds and result is some(shown) {
    is_longest_neglected_first(shown.strips)
      and (every strip: Strip {
        shown.tower.has_strip(strip) == any it in shown.strips { it.strip == strip }
      })
      and every it in shown.strips { it.is_as_saved(db) }
  }

  tower = try db.tower
  statuses = tower.strips().map(strip => status_of(staff, db, strip, clock.minute_of(now)))
  Overview { tower, strips: most_neglected_first(statuses) }
}

spec fn StripStatus.is_as_saved(self, db: State) -> Bool {
  @last_cleaned == db.last_cleaned.row(@strip.name()) and @booked == db.booked.row(@strip.name())
}

// Those that have never been cleaned come before all the rest.
spec fn is_longest_neglected_first(statuses: [StripStatus]) -> Bool {
  every i in 1..statuses.size {
    if statuses[i - 1].last_cleaned is some(earlier) {
      statuses[i].last_cleaned is some(later) and earlier.day_number() <= later.day_number()
    }
  }
}

fn status_of(staff: Staff, db: State, strip: Strip, now: Minute) -> StripStatus {
  claim if succeeds { result.strip == strip and result.is_as_saved(db) }

  booked = db.booked.get(strip.name())
  StripStatus {
    strip,
    last_cleaned: db.last_cleaned.get(strip.name()),
    booked,
    first_offer: if booked is none {
      access.planner(db, staff, strip, now).first_offer(days: 14)
    } else {
      none
    },
  }
}

// The sort is stable, so ties stay in order round the tower.
fn most_neglected_first(statuses: [StripStatus]) -> List<StripStatus> {
  claim is_permutation(result, statuses)
  claim is_longest_neglected_first(result)

  statuses.sorted_by(it => it.last_cleaned?.day_number() else Int.min_value())
}

// ## One strip

pub data StripDetails {
  tower: Tower,
  last_cleaned: Date?,
  booked: Descent?,
  homes: List<Apartment>,
}

export query details(staff: Staff, db: State, strip: Strip) -> StripDetails {
  StripDetails {
    tower: access.tower_with(db, staff, strip),
    last_cleaned: db.last_cleaned.get(strip.name()),
    booked: db.booked.get(strip.name()),
    homes: db.apartments.all().values().filter(home => home.strips.has(strip)),
  }
}

pub data Day { date: Date, slots: List<Slot> }

// Seven days of starting times, from `from` or else from today. They're for the stage after the
// first `kept`, or for a new descent if the booked one has gone since the screen asked to move it.
export query week(
  staff: Staff,
  db: State,
  now: Now,
  strip: Strip,
  from: Date?,
  kept: KeptCount = 0,
) -> List<Day> {
  spec booked = db.booked.row(strip.name())
  spec still_kept = if booked is none { 0 } else { kept }
  spec first_day = max(from?.day_number() else Int.min_value(), clock.day_of(clock.minute_of(now)))
  claim succeeds
    == (db.residents.row(staff.id) is none
      and db.tower?.has_strip(strip) == true
      and (booked is not some(descent) or kept < descent.stages.size)
      and first_day + 6 <= clock.day_of(clock.last_minute))
  claim if succeeds {
    result.size == 7 and every i, day in result { day.date.day_number() == first_day + i }
  }

  // A quarter hour is offered exactly when it gives a plan that any booked descent may become.
  claim if succeeds and is_filed(db) {
    every day in result {
      every start: Minute, plan: Descent {
        day.slots.has(Slot { start, obstacle: none, plan })
          == (start % 15 == 0
            and clock.day_of(start) == day.date.day_number()
            and plan.strip == strip
            and is_the_plan(db, plan, still_kept, clock.minute_of(now))
            and plan.stages[still_kept].start == start
            and may_become(booked, plan, still_kept, clock.minute_of(now)))
      }
    }
  }

  (minute, is_booked) = (clock.minute_of(now), db.booked.has(strip.name()))
  planner = access.planner(db, staff, strip, minute, kept: if is_booked { kept } else { 0 })
  today = clock.date_of(minute)
  first = max(from else today, today)
  last = first.plus_days(6) else fail calls.not_found("That's too far ahead.")
  first.through(last).map(date => Day { date, slots: planner.slots_on(date) })
}

// For a cleaning that wasn't booked here, such as the last one before the app was used.
export mutation set_last_cleaned(
  staff: Staff,
  edit db: State,
  now: Now,
  strip: Strip,
  change: Edit<Date?>,
) -> Date? {
  _ = access.tower_with(db, staff, strip)
  day = change.over(db.last_cleaned.get(strip.name()))
  match day {
    some(future) if future > clock.date_of(clock.minute_of(now)) =>
      fail calls.invalid("That day hasn't come yet.")
    some(past) => db.last_cleaned.put(strip.name(), past)
    none => db.last_cleaned.remove(strip.name())
  }

  day
}
