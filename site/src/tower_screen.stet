// Where a supervisor describes the tower, and how its cleaners work.
import editing { Draft }
import widgets/toasts
import ../../share/clock { Weekday, clock_time }
import ../../share/tower { StripCounts, Tower }
import ../../share/wording
import ../../src/setup
import ./landings_field { LandingsField, with_typed }
import ./layout { Field, Shell }

const suggested = Tower {
  name: "Our tower",
  floors: 30,
  strip_counts: StripCounts { north: 6, east: 4, south: 6, west: 4 },
  minutes_per_floor: 4,
  minutes_to_move: 30,
  workdays: [:monday, :tuesday, :wednesday, :thursday, :friday, :saturday],
  work_starts: clock_time(7),
  work_ends: clock_time(17),
  keeps_midday_break: true,
}

view TowerScreen() at "/tower" in Shell {
  live saved = await Server.setup.current()
  var draft = Draft.of(@saved).preset((edit new) => if @saved is none { new.set(suggested) })
  var typed = ""

  // It fails if the text can't be landings, which ends the handler before anything is sent.
  fn add_typed_landings(shown: Tower?, typed_landings: Text) {
    tower = shown else return
    @draft.landings.set(with_typed(tower.landings, typed_landings, tower.floors))
  }

  <title>"Tower"</title>
  <hgroup>
    <h1>"Tower"</h1>
    <p>"Every starting time is worked out from these figures."</p>
  </hgroup>
  <form
    class="wide-form"
    edits={edit @draft}
    key={1}
    on.submit={
      // Each call that's given `form` reads the draft afresh, so the save has what this adds.
      add_typed_landings(form)
      await Server.setup.save(form)
      @typed = ""
      toasts.show("The tower has been saved.", kind: :success)
    }
  >
    <div class="columns">
      <BuildingFields draft={edit @draft} typed_landings={edit @typed}/>
      <CrewFields draft={edit @draft}/>
    </div>
    <footer><button class="primary">"Save tower"</button></footer>
  </form>
}

view BuildingFields(edit draft: Draft<Tower?>, edit typed_landings: Text) {
  <div class="card stack">
    <h2>"The building"</h2>
    <Field label="Name" value={edit @draft.name} required/>
    <Field label="Floors" type="number" value={edit @draft.floors} required/>
    <LandingsField
      landings={edit @draft.landings}
      typed={edit @typed_landings}
      floors={@draft.floors.value() else 1}
    />
    <h3>"Strips of windows on each side"</h3>
    <div class="fields">
      <Field label="North" type="number" value={edit @draft.strip_counts.north} required/>
      <Field label="East" type="number" value={edit @draft.strip_counts.east} required/>
      <Field label="South" type="number" value={edit @draft.strip_counts.south} required/>
      <Field label="West" type="number" value={edit @draft.strip_counts.west} required/>
    </div>
    <p class="muted">
      "A strip is what the cradle cleans on one way down. They're numbered clockwise round the tower, so N1 is at the northwest corner."
    </p>
  </div>
}

view CrewFields(edit draft: Draft<Tower?>) {
  <div class="card stack">
    <h2>"The cleaners"</h2>
    <div class="fields">
      <Field
        label="Minutes per floor"
        type="number"
        value={edit @draft.minutes_per_floor}
        required
      />
      <Field
        label="Minutes between strips"
        type="number"
        value={edit @draft.minutes_to_move}
        required
      />
    </div>
    if @draft.floors.value() is some(floors) and @draft.minutes_per_floor.value() is some(pace) {
      <p class="muted" role="status">
        "A descent takes {wording.duration(floors * pace)}. The pace can't change while any part of a booked descent is still to start."
      </p>
    }
    <div class="fields">
      <Field label="Work starts" type="time" value={edit @draft.work_starts} required/>
      <Field label="Work ends" type="time" value={edit @draft.work_ends} required/>
    </div>
    <fieldset class="toggles">
      <legend>"Working days"</legend>
      for day in Weekday.all {
        <label>
          <input type="checkbox" value={day} checked={edit @draft.workdays}/>{day.short}
        </label>
      }
    </fieldset>
    <label>
      <input type="checkbox" role="switch" checked={edit @draft.keeps_midday_break}/>
      "Stop from 12:30 to 15:00 in summer (15 June to 15 September)"
    </label>
  </div>
}
