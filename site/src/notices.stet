// The three kinds of notice on a resident's first screen: of a move out, of an edit to their home,
// and of a visit that was moved or called off.
import calls
import icons { Drawing, Icon }
import ../../share/clock
import ../../share/wording
import ../../src/my_home { VisitNotice }
import ../../src/state { HomeEdit, MoveOut }

// They're told since a move out ends their private hours.
pub view MoveOutAlert(notice: MoveOut) {
  live decision = calls.deciding_on(notice)

  <Dismissible
    kind="moved-out"
    icon={icons.door_open}
    on.dismiss={await Server.my_home.dismiss_notice(@decision.seen)}
  >
    "You were moved out of {notice.number} on {day_of(notice.at)}, and any private hours that you had reserved ended then."
  </Dismissible>
}

// They're told since their private hours go with the home's windows.
pub view HomeEditAlert(notice: HomeEdit) {
  live decision = calls.deciding_on(notice)
  live strips = wording.all_of(notice.strips.map(strip => strip.name()))

  <Dismissible
    kind="home-edit"
    icon={icons.triangle_alert}
    on.dismiss={await Server.my_home.dismiss_home_edit(@decision.seen)}
  >
    "Your home's floor or windows were changed on {day_of(notice.at)}. It had been floor {notice.floor} with {@strips}. "
    "Your private hours cover only the windows that you have now."
  </Dismissible>
}

view Dismissible(kind: Literal, icon: Drawing, children: view(), on.dismiss) {
  <div class="alert warning {kind}" role="status">
    <Icon name={icon}/>
    <span>children()</span>
    <button class="small" on.click={await on.dismiss()}>"Dismiss"</button>
  </div>
}

fn day_of(moment: Moment) -> Text { wording.day(clock.date_of(clock.minute_of(moment))) }

// This one can't be dismissed, since it goes by itself once the visit's day is over.
pub view VisitAlert(notice: VisitNotice) {
  <p class="alert warning change">
    <Icon name={icons.calendar_x}/>
    <span>
      "The visit to your {wording.window(notice.visit.strip)} on {wording.day_and_times(notice.visit.span)} "
      if notice.outcome is :called_off(reason) { "was called off: {reason}" } else { "was moved." }
    </span>
  </p>
}
