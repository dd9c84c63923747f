// When a descent passes each floor, and whose windows are there.
import fields
import extra/data_table
import ../../share/apartment { Apartment }
import ../../share/descent { Stage }
import ../../share/wording
import ./stage_list

data Row { floor: Text, times: Text, homes: Text }

Row is fields.Fields

fn rows_of(stage: Stage, homes: [Apartment]) -> List<Row> {
  var rows = List<Row>()
  for floor in reverse stage.bottom..=stage.top {
    numbers = homes.filter(home => home.floor == floor).map(home => Text(home.number))
    rows.push(Row {
      floor: "{floor}",
      times: wording.times(stage.pass(floor)),
      homes: numbers.join(", "),
    })
  }

  rows
}

pub view RunSheet(stages: List<Stage>, homes: List<Apartment>) {
  for i, stage in stages key stage.top {
    if stage_list.stop_before(stages, i) is some(stop) { <p class="sheet-stop">{stop}</p> }
    if stages.size > 1 { <h3 class="sheet-stage">{stage_list.describe(stage)}</h3> }
    <StageSheet stage={stage} homes={homes}/>
  }
}

view StageSheet(stage: Stage, homes: List<Apartment>) {
  live columns = [
    data_table.column("floor", "Floor", sortable: false, width: 64),
    data_table.column("times", "Cradle outside", sortable: false, width: 136),
    data_table.column("homes", "Apartment", sortable: false),
  ]

  live table = data_table.table(rows_of(stage, homes), row => row.floor, @columns, is_paged: false)

  <data_table.Table table={@table} label="Floor by floor" class="run-sheet" cards={false}/>
}
