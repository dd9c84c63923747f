// The booked descents, and what became of the earlier ones.
import fields
import time { Date }
import extra/data_table { DataTable }
import ../../share/clock
import ../../share/descent { Descent }
import ../../share/wording
import ../../src/descents { Past }
import ./booked_descent { ClashMark, ClosingButtons, Progress }
import ./layout { Shell }
import ./stage_list { StageList }

view ScheduleScreen() at "/schedule" in Shell {
  live schedule = await Server.descents.schedule()

  <title>"Schedule"</title>
  <hgroup><h1>"Schedule"</h1><p>"All times are Dubai's."</p></hgroup>
  if @schedule.booked.is_empty() {
    <div class="empty">
      <p>"No descent is booked."</p>
      <a class="button" href="/">"Choose a strip"</a>
    </div>
  }
  <ul class="list booked">
    for descent in @schedule.booked key descent.strip.name() { <BookedRow descent={descent}/> }
  </ul>
  if not @schedule.past.is_empty() {
    <section><h2>"History"</h2><History past={@schedule.past}/></section>
  }
}

view BookedRow(descent: Descent) {
  <li>
    <div>
      <a href="/strips/{descent.strip}">"Strip {descent.strip}"</a>
      <small>{wording.days_and_times(descent.span())}</small>
      <StageList stages={descent.stages}/>
      <ClashMark descent={descent}/>
    </div>
    <Progress descent={descent}/>
    <ClosingButtons descent={descent}/>
  </li>
}

data Row { id: Text, day: Date, times: Text, strip: Text, outcome: Text }

Row is fields.Fields

fn row_of(past: Past) -> Row {
  Row {
    id: past.id,
    day: clock.date_of(past.descent.start()),
    times: wording.times(past.descent.span()),
    strip: past.descent.strip.name(),
    outcome: match past.outcome {
      :cleaned => "Cleaned"
      :moved => "Moved"
      :called_off(reason) => "Called off: {reason}"
    },
  }
}

view History(past: List<Past>) {
  live columns = [
    data_table.column("strip", "Strip", filter: true),
    data_table.column("day", "Day"),
    data_table.column("times", "Planned times", sortable: false),
    data_table.column("outcome", "Outcome", cell_class: "wrap"),
  ]

  live table = data_table.table(past.map(row_of), row => row.id, @columns)

  <DataTable table={@table} label="History">
    view cell(row, field) {
      if field == "day" {
        {wording.full_date(row.day)}
      } else if field == "times"
          and past.first_where(it => it.id == row.id) is some(it)
          and it.descent.stages.size > 1 {
        <StageList stages={it.descent.stages}/>
      } else {
        "{@table.cell_text(row, field)}"
      }
    }
  </DataTable>
}
