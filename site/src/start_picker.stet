// A week of starting times for one strip, to choose one from.
import icons { Icon }
import time { Date }
import widgets/tabs
import ../../share/clock
import ../../share/clock { Minute }
import ../../share/descent { Descent }
import ../../share/slot { Obstacle, Slot }
import ../../share/wording
import ../../src/strips { Day }
import ./stage_list
import ./tower_clock

// A time may have passed since the server offered it.
fn obstacle_of(slot: Slot, now: Int) -> Obstacle? {
  if slot.start <= now { :passed } else { slot.obstacle }
}

fn is_offered(slot: Slot, now: Int) -> Bool { obstacle_of(slot, now) is none }

pub fn plan_on_offer(week: [Day], start: Int, now: Int) -> Descent? {
  day = try week.first_where(day => day.date.day_number() == clock.day_of(start))
  (try day.slots.first_where(slot => slot.start == start and is_offered(slot, now))).plan
}

const stop_meaning = "Free, with a stop between stages"

// Only the stages that the time plans count, and not those that are kept when the rest is moved.
fn is_offered_with_stop(slot: Slot, now: Int) -> Bool {
  plan = slot.plan else return false
  planned = plan.stages.filter(stage => stage.start >= slot.start)
  is_offered(slot, now) and stage_list.has_stop(planned)
}

table Look      | label: Str {
  free          | "Free"
  private_hours | "Private hours"
  cradle_busy   | "Cradle elsewhere"
  closed        | "Not available"
}

fn look_of(slot: Slot, now: Int) -> Look {
  match obstacle_of(slot, now) {
    none => :free
    some(:private_hours) => :private_hours
    some(:cradle_busy) => :cradle_busy
    else => :closed
  }
}

pub view StartPicker(week: List<Day>, edit from: Date?, edit start: Minute?) {
  var opened = @start.map(clock.date_of)
  live first_free = week.first_where(day => day.slots.any(it => is_offered(it, tower_clock.now)))
  live shown = week.first_where(day => day.date == @opened) else @first_free else week[0]

  fn turn(days: Int) {
    @from = week[0].date.plus_days(days)
    @start = none
  }

  <div class="card stack picker">
    <div class="row">
      <h2>"Choose a starting time"</h2>
      <button
        class="ghost icon end"
        aria-label="Earlier week"
        disabled={week[0].date <= tower_clock.today}
        on.click={turn(-7)}
      >
        <Icon name={icons.chevron_left}/>
      </button>
      <button class="ghost icon" aria-label="Later week" on.click={turn(7)}>
        <Icon name={icons.chevron_right}/>
      </button>
    </div>
    <tabs.Tabs
      id="days"
      class="days"
      aria-label="Days"
      items={week.map(day => day.date)}
      selected={@shown.date}
      on.select={
        @opened = value
        @start = none
      }
    >
      view label(date) {
        if week.first_where(day => day.date == date) is some(day) { <DaySummary day={day}/> }
      }
    </tabs.Tabs>
    if @first_free is none {
      <p class="alert warning">"No time is free this week. Try another."</p>
    }
    <tabs.Panel id="days" class="slots">
      for slot in @shown.slots key slot.start {
        <SlotButton
          slot={slot}
          is_chosen={@start == slot.start}
          on.choose={
            @start = slot.start
            @opened = clock.date_of(slot.start)
          }
        />
      }
    </tabs.Panel>
    <ClosedTimes slots={@shown.slots}/>
    <ul class="legend">
      for look in Look.all {
        <li><span class="swatch {look.name}"></span>{look.label}</li>
      }
      <li><span class="swatch free with-stop"><Icon name={icons.pause}/></span>{stop_meaning}</li>
    </ul>
  </div>
}

// Why times are crossed out. The legend explains the others.
view ClosedTimes(slots: List<Slot>) {
  live closed = slots.filter(slot => look_of(slot, tower_clock.now) is :closed)

  for obstacle in Obstacle.all {
    starts = @closed.filter(it => obstacle_of(it, tower_clock.now) == obstacle).map(it => it.start)
    if starts.is_empty() { continue }
    <p class="muted">"{runs_of(starts)}: {obstacle.explanation()}"</p>
  }
}

// As in "08:00 to 08:30 and 10:15", since the quarter hours between may be free.
fn runs_of(starts: [Minute]) -> Text {
  var runs = List<Text>(), first = 0
  for i, start in starts {
    if starts.get(i + 1) == start + 15 { continue }
    last = wording.time_at(start)
    runs.push(if first == i { last } else { "{wording.time_at(starts[first])} to {last}" })
    first = i + 1
  }

  wording.all_of(runs)
}

expect runs_of([480, 495, 510, 615]) == "08:00 to 08:30 and 10:15"

view DaySummary(day: Day) {
  live free_count = day.slots.count(slot => is_offered(slot, tower_clock.now))

  <span class="day">
    <small>{wording.weekday(day.date)}</small>
    <strong>{wording.day_of_month(day.date)}</strong>
    <span class="day-bar">
      for slot in day.slots key slot.start {
        <span class={look_of(slot, tower_clock.now).name}></span>
      }
    </span>
    <small class="count">
      if day.slots.any(slot => slot.obstacle is some(:day_off)) {
        "Day off"
      } else {
        "{@free_count} free"
      }
    </small>
  </span>
}

view SlotButton(slot: Slot, is_chosen: Bool, on.choose) {
  live look = look_of(slot, tower_clock.now)
  live has_stop = is_offered_with_stop(slot, tower_clock.now)

  <button
    class="plain slot {@look.name}"
    class.with-stop={@has_stop}
    aria-pressed={is_chosen}
    disabled={@look is not :free}
    title={if @has_stop { stop_meaning } else { obstacle_of(slot, tower_clock.now)?.explanation() }}
    on.click={on.choose()}
  >
    match @look {
      :free if @has_stop => <Icon name={icons.pause}/>
      :private_hours => <Icon name={icons.eye_off}/>
      :cradle_busy => <Icon name={icons.arrow_down_to_line}/>
      else => {}
    }
    {wording.time_at(slot.start)}
  </button>
}
