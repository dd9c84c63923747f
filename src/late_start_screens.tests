// Starting late on the strip's screen, and what everyone is then shown.
import test_tabs { css }
import server/scenarios { becomes_true }
import ./main { play }
import ./samples {
  book_offer, booked, moved_in, n2, set_up_landings, set_up_tower, skip_to_wednesday, stage_lines,
  start_late, times_of,
}

test "a supervisor starts a stage late, and the sheet, the schedule and a resident show it"
    with scenarios, test_tabs {
  play(() => {
    sam = set_up_landings()
    ann = moved_in(sam, "ann", "501")
    _ = book_offer(sam, n2, 3, 9, 0)
    skip_to_wednesday(9, 20)
    tab = sam.open_tab("/strips/N2")
    expect [10, 7, 3].filter(top => tab.is_visible("Starting late, floor {top}")) == [7, 3]
    tab.click("Starting late, floor 7")
    mistakes = [
      ("0", "Enter a whole number from 1 to 60."),
      ("61", "Enter a whole number from 1 to 60."),
      ("2", "That time has passed."),
    ]

    for (minutes, refusal) in mistakes {
      tab.type("Minutes late", minutes)
      tab.click("Start late")
      expect tab.has_text(css("dialog"), refusal)
    }

    tab.type("Minutes late", "20")
    tab.click("Start late")
    late: List<Text> = [
      "Floors 10–8: Wed 3 Mar, 09:00–09:18",
      "Stop at floor 8 until Wed 3 Mar, 09:38",
      "Floors 7–4: Wed 3 Mar, 09:38–10:02",
      "Floors 3–1: Wed 3 Mar, 10:02–10:20",
    ]

    expect tab.texts(css(stage_lines)) == late
      and tab.texts(css(".sheet-stage, .sheet-stop")) == late
    expect tab.texts(css(".run-sheet tbody td"))[15..18] == ["5", "09:50–09:56", "501"]
    tab.visit("/schedule")
    expect tab.texts(css(".booked {stage_lines}")) == late
      and not tab.screen().contains("Starting late")
    expect tab.texts(css("tbody {stage_lines}"))[1] == "Floors 7–4: Wed 3 Mar, 09:18–09:42"
    expect tab.texts(css("tbody td:last-child")) == ["Moved"]

    home = ann.open_tab("/", browser: "ann")
    expect home.texts(css(".visits h2")) == ["Today, 09:50–09:56"]
    expect home.texts(css(".change"))
      == ["The visit to your north window (N2) on Wed 3 Mar, 09:30–09:36 was moved."]
  })
}

test "a descent of one stage starts late twice, and a double click or a lost reply counts once"
    with scenarios, test_tabs {
  play(() => {
    sam = set_up_tower()
    _ = book_offer(sam, n2, 3, 9, 0)
    skip_to_wednesday(9, 2)
    tab = sam.open_tab("/strips/N2")
    tab.click("Starting late")
    tab.type("Minutes late", "10")
    tab.double_click("Start late")
    expect tab.texts(css(".card h2")) == ["Wed 3 Mar, 09:10–10:10"]

    tab.click("Starting late")
    expect tab.value("Minutes late") == ""
    tab.type("Minutes late", "7")
    tab.set_network(:lost_reply(1))
    tab.click("Start late")
    expect becomes_true(30s, () => tab.texts(css(".card h2")) == ["Wed 3 Mar, 09:17–10:17"])
    expect booked(sam).flat_map(times_of) == ["Wed 3 Mar, 09:17–10:17"]
  })
}

test "a late start isn't added unseen to one that another supervisor has just entered"
    with scenarios, test_tabs {
  play(() => {
    sam = set_up_landings()
    plan = book_offer(sam, n2, 3, 9, 0)
    tab = sam.open_tab("/strips/N2")
    tab.click("Starting late, floor 10")
    tab.type("Minutes late", "10")
    late = start_late(sam, plan, 0, 10)
    expect becomes_true(15s, () => tab.has_text(css("dialog"), "09:10–09:28"))
    tab.click("Start late")
    expect booked(sam) == [late]
    tab.click("Start late")
    expect booked(sam)[0].start() == plan.start() + 20

    // Their own late start doesn't stop the next.
    tab.click("Starting late, floor 3")
    tab.type("Minutes late", "1")
    tab.click("Start late")
    expect times_of(booked(sam)[0])[2] == "Wed 3 Mar, 10:03–10:21"
  })
}
