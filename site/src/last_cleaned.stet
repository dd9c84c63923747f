// When a strip was last cleaned, which a supervisor can correct.
import editing { Draft }
import time { Date }
import widgets/dialog
import ../../share/tower { Strip }
import ../../share/wording
import ../../src/strips
import ./layout { Field }

pub view LastCleaned(strip: Strip, day: Date?) {
  var is_editing = false

  <div class="row">
    <span class="muted">
      if day is some(known) {
        "Last cleaned {wording.full_date(known)}"
      } else {
        "No cleaning recorded"
      }
    </span>
    <button class="small" aria-label="Change the last cleaning" on.click={@is_editing = true}>
      "Change"
    </button>
  </div>
  if @is_editing {
    <Editor strip={strip} day={day} on.close={@is_editing = false}/>
  }
}

view Editor(strip: Strip, day: Date?, on.close) {
  var draft = Draft.of(day)

  <dialog.Dialog aria-label="Last cleaning" on.close={on.close()}>
    <h2>"When was {strip} last cleaned?"</h2>
    <form
      edits={edit @draft}
      key={strip.name()}
      on.submit={
        await Server.strips.set_last_cleaned(strip, form)
        await on.close()
      }
    >
      <Field label="Day" type="date" value={edit @draft} autofocus/>
      <p class="muted">
        "Signing off a descent sets this for you. Leave it blank if nobody knows."
      </p>
      <footer>
        <button type="button" on.click={on.close()}>"Cancel"</button>
        <button class="primary">"Save"</button>
      </footer>
    </form>
  </dialog.Dialog>
}
