// Tells someone that they were moved out, since that ended their private hours.
import calls
import icons { Icon }
import ../../share/clock
import ../../share/wording
import ../../src/my_home
import ../../src/state { MoveOut }

pub view MoveOutNotice(notice: MoveOut) {
  live decision = calls.deciding_on(notice)
  live day = wording.day(clock.date_of(clock.minute_of(notice.at)))

  <div class="alert warning moved-out" role="status">
    <Icon name={icons.door_open}/>
    <span>
      "You were moved out of {notice.number} on {@day}, and any private hours that you had reserved ended then."
    </span>
    <button class="small" on.click={await Server.my_home.dismiss_notice(@decision.seen)}>
      "Dismiss"
    </button>
  </div>
}
