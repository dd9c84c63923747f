// The time in Dubai by the server's clock, kept up to date for the screens.
import ../../share/clock
import ../../src/server_clock

pub var now = clock.minute_of(Clock.now())
pub live today = clock.date_of(@now)

// How far the device's clock is behind the server's.
var lag = 0s

fn update() { @now = clock.minute_of(Clock.now() + @lag) }

task tick {
  loop {
    await sleep(10s)
    update()
  }
}

// This keeps asking, since the device's clock can be set while the page is open.
task follow_server {
  loop {
    await measure_lag()
    await sleep(1m)
  }
}

fn measure_lag() {
  server_time = await Server.server_clock.now() catch _ { return }  // The last measure stands.
  @lag = server_time - Clock.now()
  update()
}
