// The form with which a resident reserves private hours.
import time { Date }
import widgets/toasts
import ../../share/clock { ClockTime, Weekday, Weekdays }
import ../../share/private_hours { PrivateHours }
import ../../src/my_hours
import ./layout { Field }
import ./tower_clock

pub view HoursForm() {
  var repeats = false

  <div class="card stack">
    <div class="row">
      <h2>"Reserve private hours"</h2>
      <div class="segmented end" role="group" aria-label="How often">
        <button aria-pressed={not @repeats} on.click={@repeats = false}>"One day"</button>
        <button aria-pressed={@repeats} on.click={@repeats = true}>"Every week"</button>
      </div>
    </div>
    if @repeats { <WeeklyForm/> } else { <OneDayForm/> }
  </div>
}

// Neither form is kept on the device, which others may use.
view OneDayForm() {
  fn reserve_day(day: Date, from: ClockTime, to: ClockTime) {
    await reserve(PrivateHours.once(day, from, to))
  }

  // allow(unchecked-edit): it only adds, and suggests today.
  <form
    data-never-store=""
    on.submit={
      await reserve_day(form)
      form.reset()
    }
  >
    <Field label="Day" name="day" type="date" value={tower_clock.today} required/>
    <TimeFields/>
  </form>
}

view WeeklyForm() {
  fn reserve_weekly(
    weekdays: Weekdays,
    first_day: Date,
    last_day: Date?,
    from: ClockTime,
    to: ClockTime,
  ) {
    await reserve(PrivateHours { first_day, last_day, weekdays, from, to })
  }

  // allow(unchecked-edit): it only adds, and suggests today.
  <form
    data-never-store=""
    on.submit={
      await reserve_weekly(form)
      form.reset()
    }
  >
    <fieldset class="toggles" name="weekdays">
      <legend>"Days"</legend>
      for day in Weekday.all {
        <label><input type="checkbox" name="weekdays" value={day}/>{day.short}</label>
      }
    </fieldset>
    <div class="fields">
      <Field label="First day" name="first_day" type="date" value={tower_clock.today} required/>
      <Field label="Last day, if any" name="last_day" type="date"/>
    </div>
    <TimeFields/>
  </form>
}

view TimeFields() {
  <div class="fields">
    <Field label="From" name="from" type="time" required/>
    <Field label="To" name="to" type="time" required/>
  </div>
  <p class="muted">"Hours can run past midnight. For a whole day, choose midnight to midnight."</p>
  <button class="primary">"Reserve"</button>
}

fn reserve(hours: PrivateHours) {
  await Server.my_hours.reserve(hours)
  toasts.show("Reserved. The cradle won't be planned outside then.", kind: :success)
}
