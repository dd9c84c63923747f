// Times and lists as people read them. The server's refusals use these too, so they match the page.

// As in "2 h 8 min".
pub fn duration(minutes: Int) -> Text {
  match (minutes / 60, minutes % 60) {
    (0, _) => "{minutes} min"
    (hours, 0) => "{hours} h"
    (hours, rest) => "{hours} h {rest} min"
  }
}

expect duration(45) == "45 min" and duration(120) == "2 h" and duration(128) == "2 h 8 min"
