// A resident's own private hours.
import icons { Icon }
import widgets/dialog
import ../../share/clock
import ../../share/clock { Weekday }
import ../../share/private_hours { PrivateHours }
import ../../share/wording
import ../../src/my_hours

pub view HoursList(reserved: List<PrivateHours>) {
  <div class="card stack">
    <h2>"Your private hours"</h2>
    <p class="muted">
      "Only you are shown these. Supervisors see which starting times aren't free, and could work your hours out from that."
    </p>
    if reserved.is_empty() { <p class="empty">"You haven't reserved any."</p> }
    <ul class="list hours">
      for hours in reserved key "{hours}" { <HoursRow hours={hours}/> }
    </ul>
  </div>
}

view HoursRow(hours: PrivateHours) {
  live name = "{days_of(hours)}, {times_of(hours)}"

  fn release() {
    detail = "The cradle could then be booked to pass in these hours."
    if await dialog.confirm("Release {@name}?", detail, accept: "Release them") {
      await Server.my_hours.release(hours)
    }
  }

  <li>
    <Icon name={icons.eye_off} class="private-icon"/>
    <div>
      <span>{@name}</span>
      if not is_one_day(hours) { <small>{dates_of(hours)}</small> }
    </div>
    <button class="ghost" aria-label="Release {@name}" on.click={await release()}>"Release"</button>
  </li>
}

fn is_one_day(hours: PrivateHours) -> Bool { hours.last_day == hours.first_day }

fn days_of(hours: PrivateHours) -> Text {
  if is_one_day(hours) {
    return "{wording.day(hours.first_day)} {hours.first_day.year}"
  }

  days = Weekday.all.filter(day => hours.weekdays.has(day))
  if days.size == 7 { "Every day" } else { "Every {days.map(day => day.short).join(", ")}" }
}

fn times_of(hours: PrivateHours) -> Text {
  (from, to) = (clock.since_midnight(hours.from), clock.since_midnight(hours.to))
  times = wording.times(clock.Span { start: from, end: to })
  match (from, to) {
    (0, 0) => "all day"
    _ if 0 < to <= from => "{times} the next day"
    else => times
  }
}

fn dates_of(hours: PrivateHours) -> Text {
  first = "From {wording.full_date(hours.first_day)}"
  if hours.last_day is some(last) { "{first} to {wording.full_date(last)}" } else { first }
}
