// The supervisor's first screen: the strips, longest-neglected first.
import calls
import fields
import icons { Icon }
import extra/data_table
import ../../share/clock
import ../../share/descent { Descent }
import ../../share/wording
import ../../src/strips { Overview, StripStatus }
import ./booked_descent { Progress }
import ./facade { DustSwatch, Facade, days_waiting }
import ./layout { NeedsTower }
import ./tower_clock

pub view StripsScreen() {
  live latest = Server.strips.overview(tower_clock.now / 15)
  live loaded = calls.keep_previous(@latest)

  match @loaded.value {
    some(some(overview)) => <StripsOverview overview={overview}/>
    some(none) => <NeedsTower/>
    none => <div class="facade skeleton" aria-busy="true"></div>
  }
}

view StripsOverview(overview: Overview) {
  live waiting = overview.strips.filter(it => it.booked is none)

  <title>"Strips"</title>
  <header>
    <hgroup>
      <h1>{overview.tower.name}</h1>
      <p>"{wording.day(tower_clock.today)}, {wording.time_at(tower_clock.now)} in Dubai"</p>
    </hgroup>
    if @waiting.first() is some(next) {
      <a class="button primary" href={planning_link(next)}>
        <Icon name={icons.arrow_down_to_line}/>
        "Plan {next.strip} next"
      </a>
    }
  </header>
  <Facade tower={overview.tower} strips={overview.strips}/>
  <Figures strips={overview.strips}/>
  <h2>"Longest-neglected first"</h2>
  <Queue strips={overview.strips}/>
}

// It opens with the first free time chosen.
fn planning_link(status: StripStatus) -> Href {
  start = status.first_offer else return "/strips/{status.strip}"
  "/strips/{status.strip}?from={clock.date_of(start)}&start={start}"
}

view Figures(strips: List<StripStatus>) {
  live waits = strips.filter_map(it => days_waiting(it, tower_clock.today))
  live booked = strips.filter_map(it => it.booked)
  live ended = @booked.count(descent => descent.end() <= tower_clock.now)

  <dl class="stats">
    <div>
      <dt>"Cleaned in the last 30 days"</dt>
      <dd>"{@waits.count(days => days <= 30)} of {strips.size}"</dd>
    </div>
    <div>
      <dt>"Over 90 days, or no record"</dt>
      <dd>"{strips.size - @waits.count(days => days <= 90)}"</dd>
    </div>
    <div><dt>"Booked"</dt><dd>"{@booked.size - @ended}"</dd></div>
    <div><dt>"To sign off"</dt><dd>"{@ended}"</dd></div>
  </dl>
}

data Row { position: Size }

Row is fields.Fields

view Queue(strips: List<StripStatus>) {
  live columns = [
    data_table.column("strip", "Strip", has_data: false),
    data_table.column("cleaned", "Last cleaned", has_data: false),
    data_table.column("next", "Next descent", cell_class: "wrap", has_data: false),
  ]

  live rows = List.filled_by(strips.size, position => Row { position })
  live table = data_table.table(@rows, row => "{row.position}", @columns, is_paged: false)

  <data_table.Table table={@table} label="Strips">
    view cell(row, field) {
      status = strips.get(row.position) else return
      match field {
        "strip" => <a class="row-link strip-name" href={planning_link(status)}>
          <DustSwatch status={status}/>{status.strip.name()}
        </a>
        "cleaned" => "{wording.last_cleaned(days_waiting(status, tower_clock.today))}"
        else => <NextDescent booked={status.booked} first_offer={status.first_offer}/>
      }
    }
  </data_table.Table>
}

view NextDescent(booked: Descent?, first_offer: Int?) {
  if booked is some(descent) {
    <span>"{wording.days_and_times(descent.span())} " <Progress descent={descent}/></span>
  } else if first_offer is some(start) {
    <span class="muted">"Could start {wording.day_and_time(start)}"</span>
  } else {
    <span class="warning">"No free time in the next two weeks"</span>
  }
}
