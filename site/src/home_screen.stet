// A resident's first screen: when to expect the cradle, and when to keep it away.
import time
import ../../share/clock
import ../../share/wording
import ../../src/my_home { Home, Visit }
import ../../src/my_hours
import ./floor_plan { FloorPlan }
import ./hours_form { HoursForm }
import ./hours_list { HoursList }
import ./notices { HomeEditAlert, VisitAlert }
import ./tower_clock
import ./week_chart { WeekChart }

pub view HomeScreen(home: Home) {
  live reserved = Server.my_hours.list()
  live coming = home.visits.filter(visit => visit.span.end > tower_clock.now)

  <title>"Apartment {home.apartment.number}"</title>
  <hgroup>
    <h1>"Apartment {home.apartment.number}"</h1>
    <p>"{home.tower.name}, floor {home.apartment.floor} · All times are Dubai's"</p>
  </hgroup>
  <div class="two-columns">
    // The notices can fill a phone's screen, so the next visit's time comes first.
    <div class="news">
      <Visits visits={@coming}/>
      if home.edit_notice is some(notice) { <HomeEditAlert notice={notice}/> }
      for i, notice in home.changes key i { <VisitAlert notice={notice}/> }
    </div>
    <Windows home={home}/>
  </div>
  if @reserved is some(hours) {
    <WeekChart visits={@coming} reserved={hours}/>
    <div class="two-columns">
      <HoursList reserved={hours}/>
      <HoursForm/>
    </div>
  }
}

view Visits(visits: List<Visit>) {
  <div class="visits">
    if visits.first() is some(next) {
      <p class="eyebrow">
        if next.span.has(tower_clock.now) {
          "The cradle is due outside now"
        } else {
          "Expect the cradle"
        }
      </p>
      <h2>"{near_day(next.span.start, tower_clock.now)}, {wording.times(next.span)}"</h2>
      <p>"at your {wording.window(next.strip)}"</p>
      <ul>
        for visit in visits[1..] key visit.strip.name() {
          <li>"Then {wording.day_and_times(visit.span)}, at your {wording.window(visit.strip)}"</li>
        }
      </ul>
    } else {
      <h2>"No visit is planned"</h2>
      <p>"When a descent is booked past your windows, its time will show here."</p>
    }
  </div>
}

fn near_day(minute: Int, now: Int) -> Text {
  match clock.day_of(minute) - clock.day_of(now) {
    0 => "Today"
    1 => "Tomorrow"
    else => wording.day(clock.date_of(minute))
  }
}

view Windows(home: Home) {
  <div class="card stack">
    <h2>"Your windows"</h2>
    <FloorPlan tower={home.tower}>
      view window(strip) {
        <span class="window" class.mine={home.apartment.strips.has(strip)}>{strip.name()}</span>
      }
      <ul class="cleanings">
        for cleaning in home.last_cleanings key cleaning.strip.name() {
          days_ago = cleaning.day.map(day => time.days_between(day, tower_clock.today))
          <li>"{cleaning.strip}: {wording.last_cleaned(days_ago)}"</li>
        }
      </ul>
    </FloorPlan>
  </div>
}
