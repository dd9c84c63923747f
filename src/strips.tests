import calls { Seen }
import test_tabs { css }
import server/scenarios { TestClient, becomes_true, wait }
import ../share/clock { Weekday }
import ../share/wording
import ./account { signed_in }
import ./descents
import ./main { play }
import ./my_hours
import ./samples {
  book, descent_on, e1, e2, every_week, hours_on, march, moved_in, n1, n2, s1, set_up_tower,
}

pub fn record_cleaning(sam: TestClient, strip: Strip, days_ago: Int) {
  _ = sam.send(Server.strips.set_last_cleaned(strip, Edit.of(none, march(1).plus_days(-days_ago))))
}

fn queue(sam: TestClient) -> List<StripStatus> {
  copy (sam.send(Server.strips.overview()) else never).strips
}

test "strips are listed longest-neglected first, and go last once they're signed off"
    with scenarios {
  play(() => {
    sam = set_up_tower()
    for (strip, days_ago) in [(n1, 10), (n2, 400), (e1, 10), (s1, 45)] {
      record_cleaning(sam, strip, days_ago)
    }

    expect queue(sam).map(it => it.strip) == [e2, n2, s1, n1, e1]

    book(sam, n2, 1, 14, 0)
    wait(24h)
    sam.send(Server.descents.sign_off(Seen.of(descent_on(n2, 1, 14, 0))))
    expect queue(sam).map(it => it.strip) == [e2, s1, n1, e1, n2]
    expect queue(sam).last()?.last_cleaned == march(1)
  })
}

test "a cleaning can't be recorded for tomorrow" with scenarios {
  play(() => {
    expect record_cleaning(set_up_tower(), n1, -1) fails e
      and e.message == "That day hasn't come yet."
  })
}

test "each strip's first offer fits round private hours and the other descents" with scenarios {
  play(() => {
    sam = set_up_tower()
    moved_in(sam, "ann", "501").send(Server.my_hours.reserve(hours_on(2, 7, 11)))
    book(sam, s1, 1, 14, 0)
    firsts = queue(sam).map(it => it.first_offer.map(wording.time_at) else "booked")
    expect firsts == ["08:00", "10:30", "10:30", "08:00", "booked"]
  })
}

// ## Through the page

test "a supervisor sees which times are free, and when one would pass each floor"
    with scenarios, test_tabs {
  play(() => {
    sam = set_up_tower()
    moved_in(sam, "ann", "501").send(Server.my_hours.reserve(hours_on(2, 9, 10)))
    book(sam, s1, 2, 13, 0)
    tab = sam.open_tab("/strips/N2")
    expect tab.is_visible("North side · 2 apartments · 1 h from top to bottom")
    expect tab.texts(css(".day .count"))
      == ["8 free", "14 free", "29 free", "29 free", "29 free", "Day off", "Day off"]

    tab.click(css(".day strong", text: "2 Mar"))
    expect tab.texts(css(".slot.private_hours")) == ["08:30", "08:45", "09:00", "09:15"]
    expect tab.count(css(".slot.cradle_busy")) == 11 and tab.is_disabled("11:45")
    tab.click("09:30")
    expect tab.texts(css(".run-sheet tbody td"))[6..18] == [
      "8", "09:42–09:48", "802", "7", "09:48–09:54", "", "6", "09:54–10:00", "", "5", "10:00–10:06",
      "501",
    ]

    tab.click("Book 09:30")
    expect sam.send(Server.strips.details(n2)).booked == descent_on(n2, 2, 9, 30)
  })
}

test "the midday break is named on the screen, and not only under the mouse"
    with scenarios, test_tabs {
  play(() => {
    tab = set_up_tower().open_tab("/strips/N1?from=2027-07-01")
    expect tab.is_disabled("12:00")
    expect tab.is_visible("11:45 to 14:45: That descent would run into the summer's midday break.")
  })
}

test "every reason that a crossed-out time gives the mouse is written out too"
    with scenarios, test_tabs {
  play(() => {
    sam = set_up_tower()

    // Today, a Saturday, a summer's day, and the last day that can be booked.
    day = Date.parse(each("2027-03-01", "2027-03-06", "2027-07-01", "2028-03-01")) else never
    tab = sam.open_tab("/strips/N1?from={day}")
    tab.click(css(".day strong", text: wording.day_of_month(day)))
    crossed_out = tab.texts(css(".slot.closed"))
    expect not crossed_out.is_empty()
    for time in crossed_out {
      expect tab.has_text(css(".picker"), tab.attribute(time, "title") else never)
    }
  })
}

test "a booking that's overtaken by private hours is refused, and says why"
    with scenarios, test_tabs {
  play(() => {
    sam = set_up_tower()
    ann = moved_in(sam, "ann", "501")
    tab = sam.open_tab("/strips/E1")
    tab.click("Later week")
    tab.click("09:00")
    tab.set_network(:late_request(2s))
    tab.click("Book 09:00")
    ann.send(Server.my_hours.reserve(hours_on(8, 9, 10)))
    expect becomes_true(15s, () => tab.is_visible("That time is no longer free. Choose another."))
    expect becomes_true(
      15s,
      () => tab.has_text(css("body"), "would pass a home during its private hours"),
    )
    expect sam.send(Server.strips.details(e1)).booked is none
  })
}

test "a descent is booked once, whatever the network does" with scenarios, test_tabs {
  play(() => {
    sam = set_up_tower()
    tab = sam.open_tab("/strips/E1")
    tab.click("14:00")
    tab.set_network(each(:lost_request(1), :lost_reply(1), :repeat(5s)))
    tab.click("Book 14:00")
    wait(45s)
    expect sam.send(Server.descents.schedule()).booked == [descent_on(e1, 1, 14, 0)]
    expect not tab.has_text(css("body"), "already has a descent")
  })
}

test "a time that passes while the screen is open is no longer offered" with scenarios, test_tabs {
  play(() => {
    sam = set_up_tower()
    wait(14m)
    tab = sam.open_tab("/strips/E1")
    tab.click("13:15")
    wait(80s)
    expect tab.is_disabled("13:15") and tab.is_disabled("Book 13:15")
  })
}

test "a supervisor records a cleaning from before the app" with scenarios, test_tabs {
  play(() => {
    tab = set_up_tower().open_tab("/strips/S1")
    expect tab.is_visible("No cleaning recorded")
    tab.click("Change the last cleaning")
    tab.type("Day", "2026-11-20")
    tab.click("Save")
    expect tab.is_visible("Last cleaned 20 Nov 2026")
  })
}

test "the first screen lists and draws the strips by how long they've waited"
    with scenarios, test_tabs {
  play(() => {
    sam = set_up_tower()
    for (strip, days_ago) in [(n1, 30), (n2, 91), (e1, 90), (s1, 31)] {
      record_cleaning(sam, strip, days_ago)
    }

    moved_in(sam, "ann", "802").send(Server.my_hours.reserve(every_week(Weekday.all, 0, 0)))
    book(sam, e2, 1, 13, 15)
    wait(46m)
    tab = sam.open_tab("/")
    expect tab.texts(css("tbody td")) == [
      "E2",
      "No cleaning recorded",
      "Mon 1 Mar, 13:15–14:15 Due at floor 5 now",
      "N2",
      "Cleaned 91 days ago",
      "No free time in the next two weeks",
      "E1",
      "Cleaned 90 days ago",
      "Could start Mon 1 Mar, 14:45",
      "S1",
      "Cleaned 31 days ago",
      "Could start Mon 1 Mar, 14:45",
      "N1",
      "Cleaned 30 days ago",
      "No free time in the next two weeks",
    ]
    expect tab.texts(css(".stats dd")) == ["1 of 5", "2", "1", "0"]
      and tab.is_visible("Plan N2 next")

    drawn = ["fresh", "caked", "heavy", "unknown", "light"]
    expect drawn.flat_map(dust => tab.texts(css(".strip:has(.dust-{dust})")))
      == ["N1", "N2", "E1", "E2", "S1"]
    expect tab.texts(css(".strip")) == ["N1", "N2", "E1", "E2", "S1"]
    expect tab.texts(css(".strip:has(.cradle)")) == ["E2"]
    expect tab.attribute(css(".cradle"), "style")?.contains("50%") == true

    tab.click(css("a.row-link", text: "S1"))
    tab.click("Book 14:45")
    expect sam.send(Server.strips.details(s1)).booked == descent_on(s1, 1, 14, 45)
  })
}

test "a descent that has ended is counted as one to sign off, and isn't drawn"
    with scenarios, test_tabs {
  play(() => {
    sam = set_up_tower()
    for (strip, day) in [(n1, 1), (n2, 2), (e1, 3)] { book(sam, strip, day, 14, 0) }
    wait(3h)
    tab = sam.open_tab("/")
    expect tab.texts(css(".stats dd")) == ["0 of 5", "5", "2", "1"]
    expect tab.texts(css(".strip:has(.cradle)")) == ["N2", "E1"]
  })
}

test "on a new server, each screen leads to setting up the tower" with scenarios, test_tabs {
  play(() => {
    expect signed_in("admin").open_tab(each("/", "/apartments")).is_visible("Set up the tower")
  })
}

test "an address with a far-off time or date offers nothing" with scenarios, test_tabs {
  play(() => {
    tab = set_up_tower().open_tab("/strips/E1?from=9999-12-25&start={clock.last_minute}")
    expect tab.is_visible("No time is free this week. Try another.")
      and tab.is_disabled("Book 23:59")
    tab.visit("/strips/E1?from=9999-12-31")
    expect tab.is_visible("That's too far ahead.")
  })
}
