// The time in Dubai, kept up to date for the screens.
import ../../share/clock

pub var now = clock.minute_of(Clock.now())
pub live today = clock.date_of(@now)

task tick {
  loop {
    await sleep(10s)
    @now = clock.minute_of(Clock.now())
  }
}
