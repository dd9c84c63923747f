// When a descent of one strip can start. The times that are offered and the check on a booking both
// come from `Planner.obstacle`, so they agree.
import time { Date }
import ../share/clock
import ../share/clock { Minute, Span, minutes_per_day }
import ../share/descent { Descent }
import ../share/slot { Obstacle, Slot }
import ../share/tower { Strip, Tower }
import ./privacy
import ./state { State }

const minutes_between_offers = 15
const furthest_ahead = 366 * minutes_per_day

pub type Planner {
  pub readonly tower: Tower,
  pub readonly strip: Strip,
  pub readonly now: Minute,
  booked: List<(Text, Descent)>,
  just_cleaned: List<Descent>,  // The cradle may still be on its way from one of these.
  reserved: privacy.Reserved,
}

pub fn Planner.new(db: State, tower: Tower, strip: Strip, now: Minute) -> Planner {
  booked = db.booked.all().to_list()
  recent = db.history.all().from(now - 2 * minutes_per_day).values()
  just_cleaned = recent.filter(it => it.outcome is :cleaned).map(it => it.descent)
  Planner { tower, strip, now, booked, just_cleaned, reserved: privacy.Reserved(db, strip) }
}

pub fn Planner.descent_at(self, start: Minute) -> Descent { Descent(@tower, @strip, start) }

// Each quarter hour from which a descent would fit in the day's working hours.
pub fn Planner.slots_on(self, date: Date) -> List<Slot> {
  first =
    clock.at(date, @tower.work_starts).ceil_div(minutes_between_offers) * minutes_between_offers
  last = clock.at(date, @tower.work_ends) - @tower.descent_minutes()
  var slots = List<Slot>()
  for start in first..=last by minutes_between_offers {
    slots.push(Slot { start, obstacle: @obstacle(start) })
  }

  slots
}

pub fn Planner.first_offer(self, days: Int) -> Minute? {
  for ahead in 0..days {
    slots = @slots_on(clock.date_of(@now + ahead * minutes_per_day))
    if slots.first_where(slot => slot.obstacle is none) is some(offer) { return offer.start }
  }

  none
}

// Why a descent can't start then, or none if it can. Private hours come last, so that they're only
// given away where they make a difference.
pub fn Planner.obstacle(self, start: Minute) -> Obstacle? {
  if start <= @now { return :passed }
  if start > @now + furthest_ahead { return :too_far_ahead }
  descent = @descent_at(start)
  if working_day_obstacle(@tower, descent.span()) is some(obstacle) { return obstacle }
  if @needs_cradle_elsewhere(descent) { return :cradle_busy }

  if @reserved.rule_out(descent, @now) { return :private_hours }
  none
}

// The strip's own descent is no obstacle, since a new one would replace it.
fn Planner.needs_cradle_elsewhere(self, descent: Descent) -> Bool {
  own_name = @strip.name()
  @booked.any(row => row.0 != own_name and are_too_close(descent, row.1, @tower.minutes_to_move))
    or @just_cleaned.any(other => are_too_close(descent, other, @tower.minutes_to_move))
}

fn working_day_obstacle(tower: Tower, span: Span) -> Obstacle? {
  date = clock.date_of(span.start)
  if not tower.workdays.has(clock.weekday_of(date.day_number())) { return :day_off }
  if span.start < clock.at(date, tower.work_starts) or span.end > clock.at(date, tower.work_ends) {
    return :outside_working_hours
  }

  if tower.keeps_midday_break and midday_break(date)?.overlaps(span) == true {
    return :midday_break
  }

  none
}

// The UAE bans work in the sun at these times.
fn midday_break(date: Date) -> Span? {
  day_of_year: (Int, Int) = (date.month, date.day)
  if day_of_year < (6, 15) or day_of_year > (9, 15) { return none }
  Span {
    start: clock.at(date, clock.clock_time(12, 30)),
    end: clock.at(date, clock.clock_time(15)),
  }
}

fn are_too_close(a: Descent, b: Descent, minutes_to_move: Int) -> Bool {
  a.start < b.end() + minutes_to_move and b.start < a.end() + minutes_to_move
}
