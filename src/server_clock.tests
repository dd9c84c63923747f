import test_tabs { css }
import server/scenarios { TestClient, host, wait }
import ./main { play }
import ./my_hours
import ./samples { book, e1, every_week, moved_in, n1, n2, s1, set_up_tower }
import ./strips { record_cleaning }

// What each screen that goes by the time says to the supervisor and to a resident.
fn screens(sam: TestClient, ann: TestClient, browser: Str) -> List<Text> {
  (office, home) =
    (sam.open_tab("/", browser: "office {browser}"), ann.open_tab("/", browser: browser))
  var shown: List<Text> = [office.screen(), home.screen(), home.value("Day")]
  for address in ["/schedule", "/strips/N1", "/strips/E1", "/strips/S1"] {
    office.visit(address)
    shown.push(office.screen())
  }

  shown
}

test "every screen says the same, however wrong the device's clock is" with scenarios, test_tabs {
  set_time_limit(2m)
  play(() => {
    sam = set_up_tower()
    ann = moved_in(sam, "ann", "501")
    ann.send(Server.my_hours.reserve(every_week([:monday], 20, 21)))
    record_cleaning(sam, s1, 30)

    // One descent has ended, one is under way, and one is tomorrow.
    book(sam, n1, 1, 13, 15)
    book(sam, n2, 1, 14, 45)
    book(sam, e1, 2, 9, 0)
    wait(2h)

    expected = screens(sam, ann, "right")
    device = host("device")

    // A simulated browser that's over 30 days slow drops the session's cookie.
    device.move_clock(each(-700h, -4h, 20m, 12h, 9000h))
    device.run_function(() => { expect screens(sam, ann, "wrong") == expected })
  })
}

test "a page that's open recovers when the device's clock is set wrong" with scenarios, test_tabs {
  play(() => {
    sam = set_up_tower()
    (ann, phone) = (moved_in(sam, "ann", "501"), host("phone"))
    book(sam, n2, 1, 14, 0)
    phone.run_function(() => {
      tab = ann.open_tab("/")
      phone.move_clock(2h)
      wait(65s)
      expect tab.texts(css(".visits h2")) == ["Today, 14:30–14:36"]
    })
  })
}
