// One strip: its starting times, or the descent that's booked for it.
import time { Date }
import widgets/toasts
import ../../share/clock { Minute }
import ../../share/descent { Descent }
import ../../share/tower { Strip }
import ../../share/wording
import ../../src/descents
import ../../src/strips { StripDetails }
import ./layout { Shell }
import ./run_sheet { RunSheet }
import ./start_picker { StartPicker, is_on_offer }
import ./tower_clock

view StripScreen(
  strip: Strip,
  edit from: Date? = none,
  edit start: Minute? = none,
) at "/strips/{strip}" in Shell {
  live details = await Server.strips.details(strip)
  live week = await Server.strips.week(strip, @from)

  fn book(descent: Descent) {
    await Server.descents.book(descent)
    toasts.show("Booked. Residents can now see when to expect it.", kind: :success)
    @start = none
  }

  <title>"Strip {strip}"</title>
  <StripHeader strip={strip} details={@details}/>
  <div class="strip-columns">
    if @details.booked is some(booked) {
      <div class="card"><h2>{wording.day_and_times(booked.span())}</h2></div>
      <RunSheet descent={booked} homes={@details.homes}/>
    } else {
      <StartPicker week={@week} from={edit @from} start={edit @start}/>
      <Proposal
        descent={@start.map(minute => Descent(@details.tower, strip, minute))}
        details={@details}
        is_free={is_on_offer(@week, @start else 0, tower_clock.now)}
        verb="Book"
        on.accept={await book(value)}
      />
    }
  </div>
}

view StripHeader(strip: Strip, details: StripDetails) {
  <header>
    <hgroup>
      <h1>"Strip {strip}"</h1>
      <p>
        "{strip.side.label} side · {details.homes.size.with_noun("apartment", "apartments")} · "
        "{wording.duration(details.tower.descent_minutes())} from top to bottom"
      </p>
    </hgroup>
  </header>
}

// The descent that the chosen time would make. If that time goes, no other is chosen in its place.
view Proposal(
  descent: Descent?,
  details: StripDetails,
  is_free: Bool,
  verb: Str,
  on.accept: Descent,
) {
  <div class="card stack proposal">
    if descent is some(proposed) {
      <h2>{wording.day_and_times(proposed.span())}</h2>
      if is_free {
        <p class="muted">"This passes every home outside its private hours."</p>
      } else {
        <p class="alert warning" role="status">"That time is no longer free. Choose another."</p>
      }
      <button class="primary" disabled={not is_free} on.click={await on.accept(proposed)}>
        "{verb} {wording.time_at(proposed.start)}"
      </button>
      <RunSheet descent={proposed} homes={details.homes}/>
    } else {
      <p class="empty">"Choose a time to see when the cradle would pass each floor."</p>
    }
  </div>
}
