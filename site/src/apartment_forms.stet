// The dialogs that add apartments and edit one.
import calls
import editing { Draft }
import widgets/dialog
import widgets/toasts
import ../../share/apartment { Apartment }
import ../../share/tower { Tower }
import ../../src/apartments { Listed }
import ./floor_plan { FloorPlan }
import ./layout { Field }

pub view NewApartment(tower: Tower, on.close) {
  var draft = Draft<Apartment>.blank()

  <dialog.Dialog aria-label="Add apartments" on.close={on.close()}>
    <h2>"Add apartments"</h2>
    <form
      edits={edit @draft}
      key={1}
      on.submit={
        count = await Server.apartments.add(form)
        toasts.show("Added {count.with_noun("apartment", "apartments")}.", kind: :success)
        await on.close()
      }
    >
      <ApartmentFields tower={tower} draft={edit @draft}/>
      <Field label="Repeat up to floor" name="up_to_floor" type="number" placeholder="Optional"/>
      <p class="muted">"Repeating 504 up to floor 7 also adds 604 and 704."</p>
      <footer>
        <button type="button" on.click={on.close()}>"Cancel"</button>
        <button class="primary">"Add"</button>
      </footer>
    </form>
  </dialog.Dialog>
}

pub view ApartmentEditor(tower: Tower, listed: Listed, on.close) {
  live decision = calls.deciding_on(listed.apartment)
  var draft = Draft.of(listed.apartment)

  fn remove() {
    question = "Remove apartment {listed.apartment.number}?"
    if await dialog.confirm(question, accept: "Remove it", is_destructive: true) {
      await Server.apartments.remove(listed.id, @decision.seen)
    }
  }

  <dialog.Dialog aria-label="Edit apartment" on.close={on.close()}>
    <h2>"Apartment {listed.apartment.number}"</h2>
    <form
      edits={edit @draft}
      key={listed.id}
      on.submit={
        await Server.apartments.update(listed.id, form)
        await on.close()
      }
    >
      <ApartmentFields tower={tower} draft={edit @draft}/>
      <footer>
        <button type="button" class="ghost danger" on.click={await remove()}>"Remove"</button>
        <button type="button" on.click={on.close()}>"Cancel"</button>
        <button class="primary">"Save"</button>
      </footer>
    </form>
  </dialog.Dialog>
}

view ApartmentFields(tower: Tower, edit draft: Draft<Apartment>) {
  <div class="fields">
    <Field label="Number" value={edit @draft.number} required autofocus/>
    <Field label="Floor" type="number" value={edit @draft.floor} required/>
  </div>
  <fieldset name="strips">
    <legend>"Windows"</legend>
    <FloorPlan tower={tower}>
      view window(strip) {
        <label class="window">
          <input type="checkbox" value={strip} checked={edit @draft.strips}/>
          {strip.name()}
        </label>
      }
      "Choose every strip that it has windows on. At a corner, that's both sides."
    </FloorPlan>
  </fieldset>
}
