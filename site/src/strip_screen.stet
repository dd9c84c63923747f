// One strip: its starting times, or the descent that's booked for it.
import calls
import time { Date }
import widgets/toasts
import ../../share/clock { Minute, Span }
import ../../share/descent { Descent, KeptCount, Stage }
import ../../share/slot { Obstacle }
import ../../share/tower { Floor, Strip }
import ../../share/wording
import ../../src/descents
import ../../src/strips { Day, StripDetails }
import ./booked_descent { ClashMark, ClosingButtons, LateButton, Progress }
import ./last_cleaned { LastCleaned }
import ./layout { Shell }
import ./run_sheet { RunSheet }
import ./stage_list { StageList }
import ./start_picker { StartPicker, plan_on_offer }
import ./tower_clock
import ../../share/apartment { Apartment }

view StripScreen(
  strip: Strip,
  edit from: Date? = none,
  edit start: Minute? = none,
  edit kept: KeptCount = 0,
) at "/strips/{strip}" in Shell {
  live details = await Server.strips.details(strip)
  live week = await Server.strips.week(strip, @from, kept: @kept)

  <title>"Strip {strip}"</title>
  <StripHeader strip={strip} details={@details}/>
  if @details.booked is some(booked) {
    <BookedStrip
      descent={booked}
      details={@details}
      week={@week}
      from={edit @from}
      start={edit @start}
      kept={edit @kept}
    />
  } else {
    <Planning
      strip={strip}
      top={@details.tower.floors}
      details={@details}
      week={@week}
      from={edit @from}
      start={edit @start}
      on.accept={
        @kept = 0  // It may be left from a descent that has gone.
        await Server.descents.book(value)
        toasts.show("Booked. Residents can now see when to expect it.", kind: :success)
      }
    />
  }
}

view BookedStrip(
  descent: Descent,
  details: StripDetails,
  week: List<Day>,
  edit from: Date?,
  edit start: Minute?,
  edit kept: KeptCount,
) {
  live decision = calls.deciding_on(descent)
  var is_moving = false

  <BookedCard
    descent={descent}
    kept={if @is_moving { @kept } else { none }}
    on.choose={
      @is_moving = value is not none
      @kept = value else 0
      @start = none
    }
  />
  if @is_moving and not descent.can_be_moved(@kept, tower_clock.now) {
    <p class="alert warning" role="status">{Obstacle.started.explanation()}</p>
  } else if @is_moving and descent.stages.get(@kept) is some(replaced) {
    <Planning
      strip={descent.strip}
      top={replaced.top}
      details={details}
      week={week}
      from={edit @from}
      start={edit @start}
      on.accept={
        await Server.descents.move(@decision.seen, value, kept: @kept)
        toasts.show("Moved. Residents can now see the new time.", kind: :success)
        @is_moving = false
        @kept = 0
      }
    />
  } else {
    <RunSheet stages={descent.stages} homes={details.homes}/>
  }
}

// The chosen time is for the stage that begins at `top`.
view Planning(
  strip: Strip,
  top: Floor,
  details: StripDetails,
  week: List<Day>,
  edit from: Date?,
  edit start: Minute?,
  on.accept: Descent,
) {
  <div class="two-columns">
    <StartPicker week={week} from={edit @from} start={edit @start}/>
    <div class="card stack proposal">
      if @start is some(minute) {
        <Proposal
          key={minute}
          first={Stage(details.tower, strip, top, minute)}
          offered={plan_on_offer(week, minute, tower_clock.now)}
          homes={details.homes}
          verb={if details.booked is none { "Book" } else { "Move to" }}
          on.accept={await on.accept(value)}
        />
      } else {
        <p class="empty">"Choose a time to see when the cradle would pass each floor."</p>
      }
    </div>
  </div>
}

// `kept` is none unless the descent is being moved, and `on.choose` gives its next value.
view BookedCard(descent: Descent, kept: KeptCount?, on.choose: KeptCount?) {
  live decision = calls.deciding_on(descent)

  <div class="card row">
    <h2>{wording.days_and_times(descent.span())}</h2>
    <ClashMark descent={descent}/>
    <Progress descent={descent}/>
    if descent.stages.size == 1 { <LateButton seen={@decision.seen} kept={0}/> }
    <div class="row end no-print">
      if kept is not none {
        <button on.click={on.choose(none)}>"Keep this time"</button>
      } else {
        <button class="ghost" on.click={Window.print()}>"Print for the crew"</button>
        if descent.can_be_moved(0, tower_clock.now) {
          <button on.click={on.choose(0)}>"Move"</button>
        }
        <ClosingButtons descent={descent}/>
      }
    </div>
    <StageList stages={descent.stages}>
      // To change the stage at an index is to keep that many.
      view beside(index) {
        <LateButton seen={@decision.seen} kept={index}/>
        if index == kept {
          <span class="badge primary">"Moving from here"</span>
        } else if index > 0 {
          <button
            class="small no-print"
            aria-label="Move from here, floor {descent.stages[index].top}"
            on.click={on.choose(KeptCount.of(index))}
          >
            "Move from here"
          </button>
        }
      }
    </StageList>
  </div>
}

view StripHeader(strip: Strip, details: StripDetails) {
  <header>
    <hgroup>
      <h1>"Strip {strip}"</h1>
      <p>
        "{strip.side.label} side · {details.homes.size.with_noun("apartment", "apartments")} · "
        "{wording.duration(details.tower.descent_minutes())} from top to bottom"
      </p>
    </hgroup>
    <LastCleaned strip={strip} day={details.last_cleaned}/>
  </header>
}

// The descent that the chosen time would make. If that time goes, no other is chosen in its place.
view Proposal(
  first: Stage,
  offered: Descent?,
  homes: List<Apartment>,
  verb: Str,
  on.accept: Descent,
) {
  // Later stages could shift by days just before the button is pressed, so they stay as shown.
  var shown = offered
  live is_held = @shown is some(it) and it.stages.size > 1 and it.stages != offered?.stages
  live plan = if @is_held { @shown } else { offered }
  live stages = @plan?.stages else [first]

  task hold_first_offer {
    restart on offered

    if not @is_held { @shown = offered }
  }

  if @plan is some(plan) {
    <h2>{wording.days_and_times(Span { start: first.start, end: plan.end() })}</h2>
  } else {
    <h2>{wording.day_and_times(first.span())}</h2>
  }
  if offered is none {
    <p class="alert warning" role="status">"That time is no longer free. Choose another."</p>
  } else if offered != @plan {
    <p class="alert warning" role="status">"That time now gives another plan."</p>
    <button on.click={@shown = offered}>"Show the new plan"</button>
  } else {
    <p class="muted">"This keeps clear of every home's private hours."</p>
  }
  <StageList stages={@stages}/>
  <button
    class="primary"
    disabled={offered is none}
    on.click={if @plan is some(plan) { await on.accept(plan) }}
  >
    "{verb} {wording.time_at(first.start)}"
  </button>
  <div class="sheets"><RunSheet stages={@stages} homes={homes}/></div>
}
