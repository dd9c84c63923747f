import test_tabs { css }
import server/scenarios { becomes_true, host, wait }
import ./main { play }
import ./my_hours
import ./samples { book, e1, every_week, hours_on, moved_in, n1, n2, set_up_tower }
import ./strips { record_cleaning }

test "a resident sees when the cradle passes their own floor, on each of their strips"
    with scenarios, test_tabs {
  play(() => {
    sam = set_up_tower()
    record_cleaning(sam, e1, 12)
    tab = moved_in(sam, "ann", "501").open_tab("/")
    expect tab.is_visible("No visit is planned") and tab.texts(css(".window.mine")) == ["N2", "E1"]
    expect tab.texts(css(".cleanings li"))
      == ["N2: No cleaning recorded", "E1: Cleaned 12 days ago"]

    book(sam, n1, 2, 8, 0)
    book(sam, e1, 4, 14, 15)
    book(sam, n2, 2, 10, 0)
    expect becomes_true(15s, () => tab.is_visible("Tomorrow, 10:30–10:36"))
    expect tab.is_visible("at your north window (N2)")
    expect tab.texts(css(".visits li")) == ["Then Thu 4 Mar, 14:45–14:51, at your east window (E1)"]
    expect moved_in(sam, "bo", "802").open_tab("/").is_visible("Tomorrow, 08:12–08:18")
  })
}

test "a visit shows while it's due, and goes when it's over" with scenarios, test_tabs {
  play(() => {
    sam = set_up_tower()
    book(sam, n1, 1, 13, 5)
    bo = moved_in(sam, "bo", "802")
    wait(22m)
    tab = bo.open_tab("/")
    expect tab.is_visible("The cradle is due outside now") and tab.is_visible("Today, 13:17–13:23")
    wait(80s)
    expect tab.is_visible("No visit is planned")
  })
}

test "a visit still shows on a phone whose clock is fast" with scenarios, test_tabs {
  play(() => {
    sam = set_up_tower()
    (ann, phone) = (moved_in(sam, "ann", "501"), host("phone"))
    book(sam, n2, 1, 14, 0)
    phone.move_clock(2h)
    phone.run_function(() => {
      expect ann.open_tab("/").texts(css(".visits h2")) == ["Today, 14:30–14:36"]
    })
  })
}

test "the week shows private hours and visits on their days, to scale" with scenarios, test_tabs {
  play(() => {
    sam = set_up_tower()
    ann = moved_in(sam, "ann", "501")
    for hours in [hours_on(2, 21, 6), every_week([:monday], 15, 16)] {
      ann.send(Server.my_hours.reserve(hours))
    }

    book(sam, e1, 3, 11, 30)
    book(sam, n2, 8, 9, 0)
    tab = ann.open_tab("/")
    expect tab.texts(css(".bar")) == [
      "Private: Mon 1 Mar, 15:00–16:00",
      "Private: Tue 2 Mar, 21:00–00:00",
      "Private: Wed 3 Mar, 00:00–06:00",
      "Cradle at E1: Wed 3 Mar, 12:00–12:06",
    ]

    night = tab.attribute(css(".bar", text: "Private: Tue 2 Mar, 21:00–00:00"), "style") else ""
    expect night.contains("left: 87.5%") and night.contains("width: 12.5%")
  })
}
