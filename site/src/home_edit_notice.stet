// Tells a resident that their home has other windows now, since their private hours go with it.
import calls
import icons { Icon }
import ../../share/clock
import ../../share/wording
import ../../src/my_home
import ../../src/state { HomeEdit }

pub view HomeEditNotice(notice: HomeEdit) {
  live decision = calls.deciding_on(notice)
  live day = wording.day(clock.date_of(clock.minute_of(notice.at)))
  live strips = wording.all_of(notice.strips.map(strip => strip.name()))

  <div class="alert warning home-edit" role="status">
    <Icon name={icons.triangle_alert}/>
    <span>
      "Your home's floor or windows were changed on {@day}. It had been floor {notice.floor} with {@strips}. "
      "Your private hours cover only the windows that you have now."
    </span>
    <button class="small" on.click={await Server.my_home.dismiss_home_edit(@decision.seen)}>
      "Dismiss"
    </button>
  </div>
}
