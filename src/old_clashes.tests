// Clashes that are saved already, as they can be once the server's clock has run fast.
import calls { Seen }
import test_tabs { css }
import server/scenarios { TestClient, becomes_true, move_clock, wait }
import ../share/apartment { Apartment }
import ../share/clock { clock_time }
import ../share/private_hours { PrivateHours }
import ./apartments
import ./descents
import ./main { play }
import ./my_hours
import ./samples {
  book, book_offer, call_off, corner_501, descent_on, e1, e2, edit_home, every_week, flat_802,
  hours_on, march, move_to_offer, moved_in, n2, s1, set_up_landings, set_up_tower, start_late,
}

// This Wednesday's descents seem to be past, so the hours are accepted even if one passes in them.
fn reserve_while_clock_is_fast(resident: TestClient) {
  move_clock(72h)
  resident.send(Server.my_hours.reserve(every_week([:wednesday], 9, 11)))
  move_clock(-72h)
}

// Ann's weekly hours clash with E1's descent. Returns the supervisor and Ann.
fn set_up_old_clash() -> (TestClient, TestClient) {
  sam = set_up_tower()
  ann = moved_in(sam, "ann", "501")
  book(sam, e1, 3, 9, 0)
  reserve_while_clock_is_fast(ann)
  (sam, ann)
}

test "an old clash stops nothing that doesn't make a new one" with scenarios {
  play(() => {
    (sam, ann) = set_up_old_clash()
    moved_in(sam, "bo", "802").send(Server.my_hours.reserve(hours_on(5, 10, 11)))
    book(sam, s1, 4, 9, 0)
    _ = sam.send(Server.apartments.add(Apartment { number: "301", floor: 3, strips: [e1] }, none))
    half_hour = PrivateHours.once(march(3), clock_time(9, 30), clock_time(10))
    expect ann.send(Server.my_hours.reserve(half_hour)) fails e
      and e.message.contains("your E1 window on Wed 3 Mar, 09:30–09:36.")

    // Nor does it stop changes to the very hours and home that it's in.
    ann.send(Server.my_hours.reserve(every_week([:wednesday], 9, 11)))
    ann.send(Server.my_hours.reserve(hours_on(5, 9, 10)))
    ann.send(Server.my_hours.release(hours_on(5, 9, 10)))
    edit_home(sam, corner_501, Apartment { number: "5A", floor: 5, strips: [e1, e2] })
    call_off(sam, descent_on(s1, 4, 9, 0), "Wind")
  })
}

test "an old clash is no cover for a new one, and the refusal names the new one" with scenarios {
  play(() => {
    (sam, _) = set_up_old_clash()
    moved_in(sam, "bo", "802").send(Server.my_hours.reserve(hours_on(3, 9, 10)))
    book(sam, s1, 10, 9, 0)
    (home, edited, strip) = each(
      (corner_501, Apartment { ..corner_501, strips: [n2, e1, s1] }, s1),
      (corner_501, Apartment { ..corner_501, floor: 6 }, e1),
      (flat_802, Apartment { ..flat_802, strips: [e1] }, e1),
    )

    expect edit_home(sam, home, edited) fails e
      and e.message.starts_with("The descent of {strip} would then pass this home")
    expect sam.send(
      Server.descents.move(Seen.of(descent_on(e1, 3, 9, 0)), descent_on(e1, 3, 10, 0))
    ) fails e and e.message == "That descent would pass a home during its private hours."
  })
}

test "an old clash in a stage that's kept doesn't stop the rest from being moved" with scenarios {
  play(() => {
    sam = set_up_landings()
    bo = moved_in(sam, "bo", "802")
    plan = book_offer(sam, n2, 3, 9, 0)
    reserve_while_clock_is_fast(bo)
    moved = move_to_offer(sam, plan, 4, 8, 0, kept: 1)
    expect sam.send(Server.descents.clashing()) == [moved]
  })
}

test "an old clash only stops a late start if its own stage shifts" with scenarios {
  play(() => {
    sam = set_up_landings()
    ann = moved_in(sam, "ann", "501")
    plan = move_to_offer(sam, book_offer(sam, n2, 3, 9, 0), 3, 9, 30, kept: 1)
    reserve_while_clock_is_fast(ann)
    expect start_late(sam, plan, 0, 13) fails e
      and e.message == "That descent would pass a home during its private hours."
    late = start_late(sam, plan, 0, 12)
    expect sam.send(Server.descents.clashing()) == [late]
  })
}

// ## On the screens

const mark = "Clashes with private hours"

test "a descent that clashes is marked, with no name, floor or time, until it doesn't"
    with scenarios, test_tabs {
  play(() => {
    (sam, ann) = set_up_old_clash()
    book(sam, s1, 4, 9, 0)
    expect not sam.open_tab("/strips/S1", browser: "other").is_visible(mark)
    (schedule, strip) = (sam.open_tab("/schedule"), sam.open_tab("/strips/E1", browser: "office"))
    expect schedule.texts(css(".booked li:has(.clash) a")) == ["Strip E1"]
    expect schedule.texts(css(".clash")) == [mark] and strip.texts(css(".clash")) == [mark]

    if each(true, false) {
      sam.send(Server.descents.move(Seen.of(descent_on(e1, 3, 9, 0)), descent_on(e1, 3, 13, 0)))
    } else {
      ann.send(Server.my_hours.release(every_week([:wednesday], 9, 11)))
    }

    expect becomes_true(15s, () => not schedule.is_visible(mark) and not strip.is_visible(mark))
  })
}

test "the mark goes from a screen that's open, once the cradle has passed the home"
    with scenarios, test_tabs {
  play(() => {
    (sam, _) = set_up_old_clash()
    wait(44h + 34m + 30s)  // The cradle is outside 501 until 09:36.
    tab = sam.open_tab(each("/schedule", "/strips/E1"))
    wait(1m)
    expect tab.is_visible(mark)
    wait(1m)
    expect not tab.is_visible(mark)
  })
}
