import calls { Seen }
import test_tabs { css }
import server/scenarios { TestClient, becomes_true, host, move_clock, wait }
import ../share/apartment { Apartment }
import ../share/clock { clock_time }
import ../share/private_hours { PrivateHours }
import ./apartments
import ./descents
import ./main { play }
import ./my_hours
import ./samples {
  book, call_off, corner_501, descent_on, e1, e2, edit_home, every_week, flat_802, hours_on, march,
  moved_in, n1, n2, s1, set_up_tower,
}
import ./strips { record_cleaning }

// What each screen that goes by the time says to the supervisor and to a resident.
fn screens(sam: TestClient, ann: TestClient, browser: Str) -> List<Text> {
  (office, home) =
    (sam.open_tab("/", browser: "office {browser}"), ann.open_tab("/", browser: browser))
  var shown: List<Text> = [office.screen(), home.screen(), home.value("Day")]
  for address in ["/schedule", "/strips/N1", "/strips/E1", "/strips/S1"] {
    office.visit(address)
    shown.push(office.screen())
  }

  shown
}

test "every screen says the same, however wrong the device's clock is" with scenarios, test_tabs {
  set_time_limit(2m)
  play(() => {
    sam = set_up_tower()
    ann = moved_in(sam, "ann", "501")
    ann.send(Server.my_hours.reserve(every_week([:monday], 20, 21)))
    record_cleaning(sam, s1, 30)

    // One descent has ended, one is under way, and one is tomorrow.
    book(sam, n1, 1, 13, 15)
    book(sam, n2, 1, 14, 45)
    book(sam, e1, 2, 9, 0)
    wait(2h)

    expected = screens(sam, ann, "right")
    device = host("device")

    // A simulated browser that's over 30 days slow drops the session's cookie.
    device.move_clock(each(-700h, -4h, 20m, 12h, 9000h))
    device.run_function(() => { expect screens(sam, ann, "wrong") == expected })
  })
}

test "a page that's open recovers when the device's clock is set wrong" with scenarios, test_tabs {
  play(() => {
    sam = set_up_tower()
    (ann, phone) = (moved_in(sam, "ann", "501"), host("phone"))
    book(sam, n2, 1, 14, 0)
    phone.run_function(() => {
      tab = ann.open_tab("/")
      phone.move_clock(2h)
      wait(65s)
      expect tab.texts(css(".visits h2")) == ["Today, 14:30–14:36"]
    })
  })
}

// ## After the server's clock has run fast

// Ann's weekly hours clash with E1's descent, which only seemed to be past when she reserved them.
// Returns the supervisor and Ann.
fn set_up_old_clash() -> (TestClient, TestClient) {
  sam = set_up_tower()
  ann = moved_in(sam, "ann", "501")
  book(sam, e1, 3, 9, 0)
  move_clock(72h)
  ann.send(Server.my_hours.reserve(every_week([:wednesday], 9, 11)))
  move_clock(-72h)
  (sam, ann)
}

test "an old clash stops nothing that doesn't make a new one" with scenarios {
  play(() => {
    (sam, ann) = set_up_old_clash()
    moved_in(sam, "bo", "802").send(Server.my_hours.reserve(hours_on(5, 10, 11)))
    book(sam, s1, 4, 9, 0)
    _ = sam.send(Server.apartments.add(Apartment { number: "301", floor: 3, strips: [e1] }, none))
    half_hour = PrivateHours.once(march(3), clock_time(9, 30), clock_time(10))
    expect ann.send(Server.my_hours.reserve(half_hour)) fails e
      and e.message.contains("your E1 window on Wed 3 Mar, 09:30–09:36.")

    // Nor does it stop changes to the very hours and home that it's in.
    ann.send(Server.my_hours.reserve(every_week([:wednesday], 9, 11)))
    ann.send(Server.my_hours.reserve(hours_on(5, 9, 10)))
    ann.send(Server.my_hours.release(hours_on(5, 9, 10)))
    edit_home(sam, corner_501, Apartment { number: "5A", floor: 5, strips: [e1, e2] })
    call_off(sam, descent_on(s1, 4, 9, 0), "Wind")
  })
}

test "an old clash is no cover for a new one, and the refusal names the new one" with scenarios {
  play(() => {
    (sam, _) = set_up_old_clash()
    moved_in(sam, "bo", "802").send(Server.my_hours.reserve(hours_on(3, 9, 10)))
    book(sam, s1, 10, 9, 0)
    (home, edited, strip) = each(
      (corner_501, Apartment { ..corner_501, strips: [n2, e1, s1] }, s1),
      (corner_501, Apartment { ..corner_501, floor: 6 }, e1),
      (flat_802, Apartment { ..flat_802, strips: [e1] }, e1),
    )

    expect edit_home(sam, home, edited) fails e
      and e.message.starts_with("The descent of {strip} would then pass this home")
    expect sam.send(
      Server.descents.move(Seen.of(descent_on(e1, 3, 9, 0)), descent_on(e1, 3, 10, 0))
    ) fails e and e.message == "That descent would pass a home during its private hours."
  })
}

const mark = "Clashes with private hours"

test "a descent that clashes is marked, with no name, floor or time, until it doesn't"
    with scenarios, test_tabs {
  play(() => {
    (sam, ann) = set_up_old_clash()
    book(sam, s1, 4, 9, 0)
    expect not sam.open_tab("/strips/S1", browser: "other").is_visible(mark)
    (schedule, strip) = (sam.open_tab("/schedule"), sam.open_tab("/strips/E1", browser: "office"))
    expect schedule.texts(css(".booked li:has(.clash) a")) == ["Strip E1"]
    expect schedule.texts(css(".clash")) == [mark] and strip.texts(css(".clash")) == [mark]

    if each(true, false) {
      sam.send(Server.descents.move(Seen.of(descent_on(e1, 3, 9, 0)), descent_on(e1, 3, 13, 0)))
    } else {
      ann.send(Server.my_hours.release(every_week([:wednesday], 9, 11)))
    }

    expect becomes_true(15s, () => not schedule.is_visible(mark) and not strip.is_visible(mark))
  })
}

test "the mark goes from a screen that's open, once the cradle has passed the home"
    with scenarios, test_tabs {
  play(() => {
    (sam, _) = set_up_old_clash()
    wait(44h + 34m + 30s)  // The cradle is outside 501 until 09:36.
    tab = sam.open_tab(each("/schedule", "/strips/E1"))
    wait(1m)
    expect tab.is_visible(mark)
    wait(1m)
    expect not tab.is_visible(mark)
  })
}
