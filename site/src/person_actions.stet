// What a supervisor can do from the People screen.
import calls
import icons { Icon }
import text_search
import widgets/combobox
import widgets/dialog
import widgets/menus { Menu, MenuItem }
import ../../src/apartments
import ../../src/people { Person }
import ../../src/residents
import ../../src/roles { Role }
import ./layout { Field }

pub view PersonMenu(person: Person, is_admin: Bool, on.move_in) {
  live home = calls.deciding_on(person.apartment)

  fn move_out(number: Text) {
    question = "Move {person.name} out of {number}?"
    detail = "Any private hours that they've reserved will end."
    if await dialog.confirm(question, detail, accept: "Move them out", is_destructive: true) {
      await Server.residents.move_out(person.id, @home.seen)
    }
  }

  <Menu class="ghost icon small" aria-label="Manage {person.email}">
    view label() { <Icon name={icons.ellipsis}/> }
    if person.apartment is some(number) {
      <MenuItem on.click={await move_out(number)}>"Move out"</MenuItem>
    } else if person.role is :resident {
      <MenuItem on.click={on.move_in()}>"Move in"</MenuItem>
    }
    for role in Role.all.filter(it => is_admin and it != person.role) key role {
      <MenuItem on.click={await Server.people.set_role(person.id, role)}>
        "Make {role.name}"
      </MenuItem>
    }
    <MenuItem on.click={await Server.people.set_disabled(person.id, not person.is_disabled)}>
      if person.is_disabled { "Enable" } else { "Disable" }
    </MenuItem>
    if person.is_invited {
      <MenuItem on.click={await Server.people.withdraw(person.id)}>"Withdraw invitation"</MenuItem>
    }
  </Menu>
}

pub view MoveInDialog(person: Person, on.close) {
  live listed = Server.apartments.list()
  live options = @listed.map(
    all => all
      .filter(it => text_search.contains(it.apartment.number, @typed))
      .map(it => combobox.Option { value: it.id, label: it.apartment.number })
  )

  var typed = ""

  <dialog.Dialog aria-label="Move in" on.close={on.close()}>
    <h2>"Move {person.name} in"</h2>
    // allow(unchecked-edit): it starts blank, and the server refuses anyone who already has a home.
    <form
      on.submit={
        await Server.residents.move_in(person.id, form)
        await on.close()
      }
    >
      <label>
        "Their apartment"
        <combobox.SearchableSelect
          name="apartment_id"
          options={@options}
          on.search={@typed = value}
          required
        />
      </label>
      <footer>
        <button type="button" on.click={on.close()}>"Cancel"</button>
        <button class="primary">"Move them in"</button>
      </footer>
    </form>
  </dialog.Dialog>
}

pub view InviteDialog(is_admin: Bool, on.close) {
  <dialog.Dialog aria-label="Invitation" on.close={on.close()}>
    <h2>"Invite someone"</h2>
    <form
      on.submit={
        await Server.people.invite(form)
        await on.close()
      }
    >
      <Field label="Their name" name="name" required autocomplete="off"/>
      <Field label="Their email" name="email" type="email" required autocomplete="off"/>
      <label>
        "Their role"
        <select name="role">
          for role in Role.all.filter(it => is_admin or it is :resident) key role {
            <option value={role}>{role.name}</option>
          }
        </select>
      </label>
      if is_admin {
        <p class="muted">"An admin can demote or disable any other admin, including you."</p>
      }
      <footer>
        <button type="button" on.click={on.close()}>"Cancel"</button>
        <button class="primary">"Invite"</button>
      </footer>
    </form>
  </dialog.Dialog>
}
