// Landings, stages and stops on the supervisor's screens.
import test_tabs { css }
import server/scenarios { becomes_true, move_clock }
import ../share/apartment { Apartment }
import ./apartments
import ./descents
import ./main { play }
import ./my_hours
import ./samples {
  book_offer, call_off, e1, hours_on, moved_in, n2, offer, reserve_a_week, set_up_landings,
  set_up_tower, stage_lines, times_of, visits_to,
}
import ./setup

const with_a_stop: List<Text> = [
  "Floors 10–8: Wed 3 Mar, 09:00–09:18",
  "Stop at floor 8 until Wed 3 Mar, 11:00",
  "Floors 7–4: Wed 3 Mar, 11:00–11:24",
  "Floors 3–1: Wed 3 Mar, 11:24–11:42",
]

test "a supervisor gives the tower landings, and is told when they don't fit"
    with scenarios, test_tabs {
  play(() => {
    sam = set_up_tower()
    tab = sam.open_tab("/tower")
    for floor in [4, 9] {
      tab.type("Landings", "{floor}")
      tab.click(css("[role=option]", text: "Floor {floor}"))
    }

    tab.click("Save tower")
    expect sam.send(Server.setup.current())?.landings.sorted() == [4, 9]
    tab.type("Floors", "8")
    tab.click("Save tower")
    expect tab.is_visible("A landing has to be from floor 2 to the top.")
    tab.press_in("Landings", "backspace")
    tab.click("Save tower")
    expect sam.send(Server.setup.current())?.landings.sorted() == [4]
  })
}

test "every stage and stop is shown before booking, and then on the sheet and the schedule"
    with scenarios, test_tabs {
  play(() => {
    sam = set_up_landings()
    moved_in(sam, "ann", "501").send(Server.my_hours.reserve(hours_on(3, 9, 11)))
    tab = sam.open_tab("/strips/N2?from=2027-03-03")
    tab.click("09:00")
    expect tab.texts(css(stage_lines)) == with_a_stop
    tab.click("Book 09:00")
    expect tab.is_visible("Print for the crew") and tab.texts(css(stage_lines)) == with_a_stop
    expect tab.texts(css(".sheet-stage, .sheet-stop")) == with_a_stop
    expect tab.texts(css(".run-sheet tbody td"))[6..12]
      == ["8", "09:12–09:18", "802", "7", "11:00–11:06", ""]
    expect not tab.screen().lower_ascii().contains("private")
    tab.visit("/schedule")
    expect tab.texts(css(stage_lines)) == with_a_stop
      and not tab.screen().lower_ascii().contains("private")

    call_off(sam, sam.send(Server.descents.schedule()).booked[0], "Wind")
    tab.reload()
    expect tab.texts(css("tbody {stage_lines}")) == with_a_stop
  })
}

test "a descent stops for either of two homes that share a window, and the sheet has both"
    with scenarios, test_tabs {
  play(() => {
    sam = set_up_landings()
    _ = sam.send(Server.apartments.add(Apartment { number: "502", floor: 5, strips: [n2] }, none))
    (ann, cy) = (moved_in(sam, "ann", "501"), moved_in(sam, "cy", "502"))
    cy.send(Server.my_hours.reserve(hours_on(3, 9, 11)))
    expect times_of(offer(sam, e1, 3, 9, 0))
      == ["Wed 3 Mar, 09:00–09:18", "Wed 3 Mar, 09:18–09:42", "Wed 3 Mar, 09:42–10:00"]
    _ = book_offer(sam, n2, 3, 9, 0)
    for resident in [ann, cy] { expect visits_to(resident) == ["Wed 3 Mar, 11:12–11:18"] }
    tab = sam.open_tab("/strips/N2")
    expect tab.texts(css(stage_lines)) == with_a_stop
    expect tab.texts(css(".run-sheet tbody td"))[15..18] == ["5", "11:12–11:18", "501, 502"]
  })
}

test "a plan that changes on the screen isn't booked unseen" with scenarios, test_tabs {
  play(() => {
    sam = set_up_landings()
    ann = moved_in(sam, "ann", "501")
    tab = sam.open_tab("/strips/N2?from=2027-03-03")
    tab.click("09:00")
    shown = tab.texts(css(stage_lines))
    ann.send(Server.my_hours.reserve(hours_on(3, 9, 11)))
    expect becomes_true(15s, () => tab.is_visible("That time now gives another plan."))
    expect tab.texts(css(stage_lines)) == shown and shown.size == 3
    tab.click("Book 09:00")
    expect tab.has_text(css("body"), "would pass a home during its private hours")
    expect sam.send(Server.descents.schedule()).booked.is_empty()

    tab.click("Show the new plan")
    tab.click("Book 09:00")
    expect tab.is_visible("Print for the crew") and tab.texts(css(stage_lines)) == with_a_stop
  })
}

test "the screen says which times couldn't be finished within a week" with scenarios, test_tabs {
  play(() => {
    sam = set_up_landings()
    reserve_a_week(moved_in(sam, "ann", "501"))
    tab = sam.open_tab("/strips/N2?from=2027-03-03")
    expect tab.is_visible("08:00 to 08:15: That descent couldn't be finished within a week.")
    expect tab.is_disabled("08:15") and not tab.is_disabled("08:30")
  })
}

const marked = ".slot.with-stop:has(svg)"

test "the offered times that have a stop are marked, and the legend explains the mark"
    with scenarios, test_tabs {
  play(() => {
    tab = set_up_landings().open_tab("/strips/N2?from=2027-03-05")
    meaning = "Free, with a stop between stages"
    expect tab.texts(css(marked)) == ["15:15", "15:30"] and tab.count(css(".slot svg")) == 2
    expect tab.attribute("15:15", "title") == meaning and tab.attribute("15:00", "title") is none
    expect tab.texts(css(".legend li:has(.with-stop svg)")) == [meaning]
  })
}

test "when the rest is moved, only a stop between its own stages is marked"
    with scenarios, test_tabs {
  play(() => {
    sam = set_up_landings()
    _ = book_offer(sam, n2, 3, 9, 0)
    tab = sam.open_tab("/strips/N2?from=2027-03-05")
    tab.click("Move from here, floor 7")
    expect tab.texts(css(marked)) == ["15:30"]
    tab.click("Move from here, floor 3")
    expect tab.count(css(marked)) == 0 and not tab.is_disabled("15:30")
  })
}

test "a descent that's stopped for the weekend isn't one to sign off" with scenarios, test_tabs {
  play(() => {
    sam = set_up_landings()
    _ = book_offer(sam, n2, 5, 15, 30)
    move_clock(120h)
    tab = sam.open_tab("/")
    expect tab.texts(css("tbody td")).has("Fri 5 Mar, 15:30 to Mon 8 Mar, 08:42 Between stages")
    expect tab.texts(css(".stats dd"))[2..] == ["1", "0"]
    tab.visit("/schedule")
    expect tab.is_visible("Stop at floor 8 until Mon 8 Mar, 08:00")
    expect not tab.is_visible("Sign off N2 as cleaned")
  })
}
