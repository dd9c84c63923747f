// The supervisor's list of accounts, and of the newcomers who are waiting to be moved in.
import calls
import icons { Icon }
import extra/data_table { DataTable }
import ../../src/account
import ../../src/people { Person }
import ../../src/residents { Request }
import ./layout { Shell }
import ./person_actions { InviteDialog, MoveInDialog, PersonMenu }

view PeopleScreen() at "/people" in Shell {
  live everyone = await Server.people.list()
  live requests = await Server.residents.requests()
  live me = await Server.account.me()
  live is_admin = @me.role is :admin
  var is_inviting = false

  <title>"People"</title>
  <header>
    <hgroup>
      <h1>"People"</h1>
      <p>"Residents can create their own accounts, or you can invite them."</p>
    </hgroup>
    <button class="primary" on.click={@is_inviting = true}>
      <Icon name={icons.mail}/>
      "Invite someone"
    </button>
  </header>
  if not @requests.is_empty() {
    <div class="card stack">
      <h2>"Waiting to be moved in"</h2>
      <ul class="list requests">
        for request in @requests { <RequestRow request={request}/> }
      </ul>
    </div>
  }
  <PeopleTable everyone={@everyone} is_admin={@is_admin}/>
  if @is_inviting {
    <InviteDialog is_admin={@is_admin} on.close={@is_inviting = false}/>
  }
}

view RequestRow(request: Request) {
  live decision = calls.deciding_on(request)

  <li>
    <div>
      "{request.name} says they live in {request.number}"
      <small>
        {request.email}
        if request.apartment_id is none { " · No apartment has that number." }
      </small>
    </div>
    <button
      class="ghost"
      aria-label="Decline {request.email}"
      on.click={await Server.residents.decline(@decision.seen)}
    >
      "Decline"
    </button>
    if request.apartment_id is not none {
      <button
        aria-label="Confirm {request.email}"
        on.click={await Server.residents.confirm(@decision.seen)}
      >
        "Confirm"
      </button>
    }
  </li>
}

view PeopleTable(everyone: List<Person>, is_admin: Bool) {
  live columns = [
    data_table.column("name", "Name"),
    data_table.column("apartment", "Apartment"),
    data_table.column("email", "Email"),
    data_table.column("role", "Role", filter: true),
    data_table.actions_column("Actions"),
  ]

  live table = data_table.table(everyone, person => person.id, @columns, default_sort: "name")
  var moving_in: Person? = none

  <DataTable table={@table} label="People">
    view cell(person, field) {
      match field {
        "name" => {
          "{person.name} "
          if person.is_invited { <span class="badge">"Invited"</span> }
          if person.is_disabled { <span class="badge danger">"Disabled"</span> }
        }
        "actions" => if person.may_change {
          <PersonMenu person={person} is_admin={is_admin} on.move_in={@moving_in = person}/>
        }
        else => "{@table.cell_text(person, field)}"
      }
    }
  </DataTable>
  if @moving_in is some(person) {
    <MoveInDialog person={person} on.close={@moving_in = none}/>
  }
}
