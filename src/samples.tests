// The tower that the tests share. A scene starts on Monday 1 March 2027, just after 13:00 in Dubai.
import calls { Edit }
import server/scenarios { TestClient }
import ../share/clock { clock_time }
import ../share/tower { StripCounts, Tower }
import ./account { signed_in }
import ./setup

// A descent takes an hour, so it can start from 08:00 to 15:00.
pub const small_tower = Tower {
  name: "Pearl Tower",
  floors: 10,
  strip_counts: StripCounts { north: 2, east: 2, south: 1, west: 0 },
  minutes_per_floor: 6,
  minutes_to_move: 30,
  workdays: [:monday, :tuesday, :wednesday, :thursday, :friday],
  work_starts: clock_time(8),
  work_ends: clock_time(16),
  keeps_midday_break: true,
}

pub fn save_tower(supervisor: TestClient, tower: Tower) {
  saved = supervisor.send(Server.setup.current())
  _ = supervisor.send(Server.setup.save(Edit.of(saved, some(tower))))
}

// Returns the admin, who does a supervisor's work in these tests.
pub fn set_up_tower() -> TestClient {
  sam = signed_in("admin")
  save_tower(sam, small_tower)
  sam
}
