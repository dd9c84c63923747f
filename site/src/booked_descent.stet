// How a booked descent is getting on, and what a supervisor can do with it.
import calls { Seen }
import widgets/dialog
import widgets/toasts
import ../../share/descent { Descent, KeptCount }
import ../../src/descents
import ./layout { Field }
import ./stage_list
import ./tower_clock

pub view Progress(descent: Descent) {
  if descent.floor_at(tower_clock.now) is some(floor) {
    <span class="badge warning">"Due at floor {floor} now"</span>
  } else if descent.span().has(tower_clock.now) {
    <span class="badge warning">"Between stages"</span>
  } else if descent.start() < tower_clock.now {
    <span class="badge danger">"To sign off"</span>
  } else {
    <span class="badge primary">"Booked"</span>
  }
}

pub view ClashMark(descent: Descent) {
  live latest = Server.descents.clashing(tower_clock.now)
  live clashing = calls.keep_previous(@latest)

  if @clashing.value?.has(descent) == true {
    <span class="badge danger clash">"Clashes with private hours"</span>
  }
}

// It's for the stage after the first `kept`. The stages share one decision, so that someone else's
// change stops just one press.
pub view LateButton(seen: Seen<Descent>, kept: KeptCount) {
  live has_others = seen.value.stages.size > 1
  var is_asking = false

  stage = seen.value.stages.get(kept) else return

  if tower_clock.now < stage.end() {
    <button
      class="no-print"
      class.small={@has_others}
      aria-label={if @has_others { "Starting late, floor {stage.top}" }}
      on.click={@is_asking = true}
    >
      "Starting late"
    </button>
  }
  if @is_asking {
    <dialog.Dialog aria-label="Starting late" on.close={@is_asking = false}>
      <h2>"How late is the crew starting?"</h2>
      <p>{stage_list.describe(stage)}</p>
      <form
        on.submit={
          await Server.descents.start_late(seen, kept, form)
          toasts.show("Saved. Residents can now see the new times.", kind: :success)
          @is_asking = false
        }
      >
        <Field label="Minutes late" name="minutes" inputmode="numeric" required autofocus/>
        <p class="muted">"From 1 to 60, counted from the start that's shown above."</p>
        <footer>
          <button type="button" on.click={@is_asking = false}>"Cancel"</button>
          <button class="primary">"Start late"</button>
        </footer>
      </form>
    </dialog.Dialog>
  }
}

pub view ClosingButtons(descent: Descent) {
  live decision = calls.deciding_on(descent)
  var is_calling_off = false

  <button aria-label="Call off {descent.strip}" on.click={@is_calling_off = true}>
    "Call off"
  </button>
  if descent.end() <= tower_clock.now {
    <button
      class="primary"
      aria-label="Sign off {descent.strip} as cleaned"
      on.click={await Server.descents.sign_off(@decision.seen)}
    >
      "Sign off as cleaned"
    </button>
  }
  if @is_calling_off {
    <dialog.Dialog aria-label="Call off a descent" on.close={@is_calling_off = false}>
      <h2>"Call off the descent of {descent.strip}?"</h2>
      <form on.submit={await Server.descents.call_off(@decision.seen, form)}>
        <Field label="Reason" name="reason" placeholder="High wind" required autofocus/>
        <p class="muted">"Residents on this strip will see it."</p>
        <footer>
          <button type="button" on.click={@is_calling_off = false}>"Keep it"</button>
          <button class="danger">"Call it off"</button>
        </footer>
      </form>
    </dialog.Dialog>
  }
}
