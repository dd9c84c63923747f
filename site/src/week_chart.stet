// A resident's next seven days, with their private hours and the cradle's visits on one scale.
import ../../share/clock
import ../../share/clock { Span, minutes_per_day }
import ../../share/private_hours { PrivateHours, spans_touching }
import ../../share/wording
import ../../src/my_home { Visit }
import ./tower_clock

pub view WeekChart(visits: List<Visit>, reserved: List<PrivateHours>) {
  live today = clock.day_of(tower_clock.now)

  <div class="card stack">
    <div class="row">
      <h2>"The next seven days"</h2>
      <ul class="legend end">
        <li><span class="swatch private_hours"></span>"Private"</li>
        <li><span class="swatch cradle_busy"></span>"Cradle outside"</li>
      </ul>
    </div>
    <div class="week">
      <span></span>
      <div class="scale" aria-hidden="true">
        for hour in 0..24 by 3 { <span>{wording.time_at(hour * 60)}</span> }
      </div>
      for day in @today..@today + 7 {
        <span>{wording.day(clock.date_of(day * minutes_per_day))}</span>
        <div class="track">
          for i, span in private_spans(reserved, day) key i {
            <Bar span={span} day={day} label="Private" class="private_hours"/>
          }
          for visit in visits if clock.day_of(visit.span.start) == day key visit.strip.name() {
            <Bar span={visit.span} day={day} label="Cradle at {visit.strip}" class="cradle_busy"/>
          }
        </div>
      }
    </div>
  </div>
}

// The parts of the hours that fall on this day, including the end of the night before.
fn private_spans(reserved: [PrivateHours], day: Int) -> List<Span> {
  whole_day = Span { start: day * minutes_per_day, end: (day + 1) * minutes_per_day }
  spans_touching(reserved, day).map(span => Span {
    start: max(span.start, whole_day.start),
    end: min(span.end, whole_day.end),
  })
}

view Bar(span: Span, day: Int, label: Str, ...span) {
  live description = "{label}: {wording.day_and_times(span)}"

  <span
    class="bar"
    style.left="{percent_of_day(span.start - day * minutes_per_day)}%"
    style.width="{percent_of_day(span.end - span.start)}%"
    data-tip={@description}
    ...
  >
    <span class="sr-only">{@description}</span>
  </span>
}

fn percent_of_day(minutes: Int) -> F64 { F64(minutes * 100) / F64(minutes_per_day) }
