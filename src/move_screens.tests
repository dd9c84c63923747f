// Moving a descent on the strip's screen, which offers just the moves that would be accepted.
import calls { Seen }
import test_tabs { css, role }
import server/scenarios { becomes_true, move_clock, wait }
import ./descents
import ./main { play }
import ./samples {
  book, book_offer, booked, call_off, move_to_offer, moved_in, n2, offer, set_up_landings,
  set_up_tower, skip_to_wednesday, stage_lines, times_of,
}
import ./strips

test "a supervisor moves a descent, and another's screen follows" with scenarios, test_tabs {
  play(() => {
    sam = set_up_tower()
    book(sam, n2, 2, 9, 0)
    (tab, schedule) = (sam.open_tab("/strips/N2"), sam.open_tab("/schedule", browser: "office"))
    tab.click("Move")
    tab.click(css(".day strong", text: "3 Mar"))
    tab.click("10:15")
    tab.click("Move to 10:15")
    expect tab.is_visible("Wed 3 Mar, 10:15–11:15") and tab.is_visible("Move")
    expect becomes_true(
      15s,
      () => schedule.texts(css(".booked small")) == ["Wed 3 Mar, 10:15–11:15"],
    )
    expect schedule.texts(css("tbody td")) == ["N2", "2 Mar 2027", "09:00–10:00", "Moved"]
  })
}

const has_started = "That descent has started, so it can't be moved whole."

test "no time is offered for moving a descent whole once it has started, until it starts late"
    with scenarios, test_tabs {
  set_time_limit(2m)
  play(() => {
    has_landings = each(false, true)
    sam = if has_landings { set_up_landings() } else { set_up_tower() }
    plan = book_offer(sam, n2, 3, 9, 0)
    skip_to_wednesday(8, 58)
    (tab, at_eleven) = (sam.open_tab("/strips/N2"), offer(sam, n2, 3, 11, 0))
    tab.click("Move")
    tab.click("11:00")
    expect tab.is_enabled("Move to 11:00")

    move_clock(2m)
    wait(1m)
    expect tab.count(css(".slot")) == 0 and not tab.is_visible("Move to 11:00")
    expect tab.is_visible(has_started)
    expect sam.send(Server.strips.week(n2, none)).all(day => day.slots.all(it => it.plan is none))
    expect sam.send(Server.descents.move(Seen.of(plan), at_eleven)) fails e
      and e.message == has_started

    tab.click(if has_landings { "Starting late, floor 10" } else { "Starting late" })
    tab.type("Minutes late", "10")
    tab.click("Start late")
    expect tab.is_visible("Wed 3 Mar, 09:10–10:10")
    tab.click("Move to 11:00")
    expect tab.is_visible("Wed 3 Mar, 11:00–12:00") and booked(sam)[0].stages == at_eleven.stages
  })
}

test "the plan that's booked isn't offered as a move" with scenarios, test_tabs {
  play(() => {
    sam = set_up_tower()
    _ = book_offer(sam, n2, 3, 9, 0)
    tab = sam.open_tab("/strips/N2?from=2027-03-03")
    tab.click("Move")
    expect tab.is_disabled("09:00") and tab.is_enabled("08:45") and tab.is_enabled("09:15")
    expect tab.is_visible("09:00: That's the plan that it has now.")
  })
}

test "a chosen time can still be taken if a late start has changed none of its stages"
    with scenarios, test_tabs {
  play(() => {
    sam = set_up_landings()
    plan = book_offer(sam, n2, 3, 9, 0)
    skip_to_wednesday(8, 58)
    (tab, at_eleven) = (sam.open_tab("/strips/N2"), offer(sam, n2, 3, 11, 0))
    tab.click("Move")
    tab.click("11:00")

    // The start passes before the page has asked the time again.
    tab.click("Starting late, floor 10")
    tab.type("Minutes late", "10")
    move_clock(3m)
    tab.click("Start late")
    expect booked(sam)[0].first_due == plan.start()
    tab.click("Move to 11:00")
    expect booked(sam)[0].stages == at_eleven.stages
  })
}

// ## Moving the rest

test "a supervisor moves the rest of a descent that's under way, and its residents see that"
    with scenarios, test_tabs {
  play(() => {
    sam = set_up_landings()
    (ann, bo) = (moved_in(sam, "ann", "501"), moved_in(sam, "bo", "802"))
    _ = book_offer(sam, n2, 3, 9, 0)
    move_clock(44h + 35m)
    tab = sam.open_tab("/strips/N2")
    expect tab.is_visible("Due at floor 5 now") and not tab.is_visible(role(:button, "Move"))
    tab.click("Move from here, floor 7")
    tab.click(css(".day strong", text: "4 Mar"))
    tab.click("08:00")
    expect tab.texts(css(".proposal h2")) == ["Thu 4 Mar, 08:00–08:42"]
    tab.click("Move to 08:00")
    expect tab.texts(css(stage_lines)) == [
      "Floors 10–8: Wed 3 Mar, 09:00–09:18",
      "Stop at floor 8 until Thu 4 Mar, 08:00",
      "Floors 7–4: Thu 4 Mar, 08:00–08:24",
      "Floors 3–1: Thu 4 Mar, 08:24–08:42",
    ]

    (lower, upper) = (ann.open_tab("/", browser: "ann"), bo.open_tab("/", browser: "bo"))
    expect lower.texts(css(".visits h2")) == ["Tomorrow, 08:12–08:18"]
    expect lower.texts(css(".change"))
      == ["The visit to your north window (N2) on Wed 3 Mar, 09:30–09:36 was moved."]
    expect upper.count(css(".change")) == 0 and upper.is_visible("No visit is planned")
  })
}

test "the plan that's booked isn't offered as a move of the rest either" with scenarios, test_tabs {
  play(() => {
    sam = set_up_landings()
    _ = move_to_offer(sam, book_offer(sam, n2, 3, 9, 0), 4, 8, 0, kept: 1)
    tab = sam.open_tab("/strips/N2")
    tab.click("Move from here, floor 7")
    tab.click(css(".day strong", text: "4 Mar"))
    expect tab.is_disabled("08:00") and tab.is_visible("08:00: That's the plan that it has now.")
    tab.click("08:15")
    tab.click("Move to 08:15")
    expect booked(sam).flat_map(times_of)
      == ["Wed 3 Mar, 09:00–09:18", "Thu 4 Mar, 08:15–08:39", "Thu 4 Mar, 08:39–08:57"]
  })
}

test "a screen that's moving the rest offers a new descent once that one is called off"
    with scenarios, test_tabs {
  play(() => {
    sam = set_up_landings()
    plan = book_offer(sam, n2, 3, 9, 0)
    tab = sam.open_tab("/strips/N2?from=2027-03-03")
    tab.click("Move from here, floor 3")
    expect tab.is_visible("08:00 to 09:30: The earlier stages won't have ended by then.")
    call_off(sam, plan, "Wind")
    expect becomes_true(15s, () => not tab.is_disabled("09:00"))
    tab.click("09:00")
    tab.click("Book 09:00")
    expect sam.send(Server.descents.schedule()).booked == [plan]
  })
}
