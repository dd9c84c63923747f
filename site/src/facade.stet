// The tower's four sides, unfolded. Each strip is as dusty as it is neglected, and shows the cradle
// where the plan has it.
import time
import ../../share/tower { Side, Tower }
import ../../share/wording
import ../../src/strips { StripStatus }
import ./tower_clock

table Dust | label: Str {
  fresh    | "Up to 30 days"
  light    | "31 to 60"
  heavy    | "61 to 90"
  caked    | "Over 90"
  unknown  | "No record"
}

table dust_after(days: Int?) -> Dust {
  none          => :unknown
  some(..=30)   => :fresh
  some(31..=60) => :light
  some(61..=90) => :heavy
  else          => :caked
}

pub fn days_waiting(status: StripStatus, today: time.Date) -> Int? {
  time.days_between(try status.last_cleaned, today)
}

pub view Facade(tower: Tower, strips: List<StripStatus>) {
  <div class="facade">
    for side in Side.all if tower.strip_count(side) > 0 {
      <div class="face" style.flex-grow="{tower.strip_count(side)}">
        <div class="glass">
          for status in strips.filter(it => it.strip.side == side).sorted_by(it => it.strip.number)
              key status.strip.number {
            <StripColumn status={status} floors={tower.floors}/>
          }
        </div>
        <p>{side.label}</p>
      </div>
    }
  </div>
  <ul class="legend">
    for dust in Dust.all {
      <li><span class="swatch dust-{dust.name}"></span>{dust.label}</li>
    }
    <li><span class="swatch cradle-mark"></span>"Cradle booked"</li>
  </ul>
}

pub view DustSwatch(status: StripStatus) {
  <span class="swatch dust-{dust_after(days_waiting(status, tower_clock.today)).name}"></span>
}

view StripColumn(status: StripStatus, floors: Int) {
  live days = days_waiting(status, tower_clock.today)
  live description = "Strip {status.strip}, {wording.last_cleaned(@days).lower_ascii()}"

  <a class="strip" href="/strips/{status.strip}" aria-label={@description} data-tip={@description}>
    <span
      class="panes dust-{dust_after(@days).name}"
      style.background-size="100% {100.0 / F64(floors)}%"
    >
      if status.booked is some(descent) and tower_clock.now < descent.end() {
        // It waits at the roof until it starts, and during a stop.
        floors_above = floors - (descent.floor_at(tower_clock.now) else floors)
        <span class="cradle" style.height="{floors_above * 100 / floors}%"></span>
      }
    </span>
    {status.strip.name()}
  </a>
}
