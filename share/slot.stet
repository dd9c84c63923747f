// Starting times, and what can be in their way.
import ./clock { Minute }
import ./descent { Descent }

pub type Obstacle =
  | passed
  | before_kept_stages
  | too_far_ahead
  | day_off
  | outside_working_hours
  | midday_break
  | cradle_busy
  | private_hours
  | unfinished
  | started
  | already_booked

pub table Obstacle.explanation(self) -> Str {
  :passed                => "That time has passed."
  :before_kept_stages    => "The earlier stages won't have ended by then."
  :too_far_ahead         => "Descents can be booked up to a year ahead."
  :day_off               => "The cleaners don't work on that day."
  :outside_working_hours => "That descent doesn't fit in the working day."
  :midday_break          => "That descent would run into the summer's midday break."
  :cradle_busy           => "The cradle is needed on another strip then."
  :private_hours         => "That descent would pass a home during its private hours."
  :unfinished            => "That descent couldn't be finished within a week."
  :started               => "That descent has started, so it can't be moved whole."
  :already_booked        => "That's the plan that it has now."
}

// A starting time, which is offered, with the plan that it gives, if nothing is in its way.
pub data Slot { start: Minute, obstacle: Obstacle?, plan: Descent? }
  where (obstacle is none) != (plan is none)
