// The supervisor's list of apartments.
import fields
import icons { Icon }
import extra/data_table { DataTable }
import ../../share/tower { Tower }
import ../../src/apartments { Listed }
import ../../src/setup
import ./apartment_forms { ApartmentEditor, NewApartment }
import ./layout { NeedsTower, Shell }

data Row { id: Text, number: Text, floor: Int, strips: Text, is_corner: Bool }

Row is fields.Fields

fn row_of(listed: Listed) -> Row {
  home = listed.apartment
  Row {
    id: listed.id,
    number: home.number,
    floor: home.floor,
    strips: home.strips.map(strip => strip.name()).join(", "),
    is_corner: home.is_corner(),
  }
}

view ApartmentsScreen() at "/apartments" in Shell {
  live saved_tower = await Server.setup.current()
  live listed = await Server.apartments.list()

  <title>"Apartments"</title>
  if @saved_tower is some(tower) {
    <Apartments tower={tower} listed={@listed}/>
  } else {
    <NeedsTower/>
  }
}

view Apartments(tower: Tower, listed: List<Listed>) {
  var is_adding = false
  var editing_id: Text? = none

  <header>
    <hgroup>
      <h1>"Apartments"</h1>
      <p>"A home's private hours cover the strips that are recorded here."</p>
    </hgroup>
    <button class="primary" on.click={@is_adding = true}>
      <Icon name={icons.plus}/>
      "Add apartments"
    </button>
  </header>
  <ApartmentTable listed={listed} on.edit={@editing_id = value}/>
  if @is_adding {
    <NewApartment tower={tower} on.close={@is_adding = false}/>
  }
  if listed.first_where(it => it.id == @editing_id) is some(edited) {
    <ApartmentEditor tower={tower} listed={edited} on.close={@editing_id = none}/>
  }
}

view ApartmentTable(listed: List<Listed>, on.edit: Text) {
  live columns = [
    data_table.column("number", "Apartment"),
    data_table.column("floor", "Floor", numeric: false),
    data_table.column("strips", "Strips", cell_class: "wrap"),
    data_table.actions_column("Edit"),
  ]

  live table = data_table.table(listed.map(row_of), row => row.id, @columns)

  <DataTable table={@table} label="Apartments" empty="No apartments have been recorded yet.">
    view cell(row, field) {
      match field {
        "strips" => {
          "{row.strips} "
          if row.is_corner { <span class="badge">"Corner"</span> }
        }
        "actions" => {
          <button
            class="ghost icon small"
            aria-label="Edit {row.number}"
            on.click={on.edit(row.id)}
          >
            <Icon name={icons.pencil}/>
          </button>
        }
        else => "{@table.cell_text(row, field)}"
      }
    }
  </DataTable>
}
