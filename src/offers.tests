import test_tabs { css }
import server/scenarios { move_clock, wait }
import ./main { play }
import ./samples { book_offer, booked, n2, offer, set_up_landings, set_up_tower, skip_to_wednesday }

const has_started = "That descent has started, so it can't be moved whole."

test "no time is offered for moving a descent whole once it has started, until it starts late"
    with scenarios, test_tabs {
  set_time_limit(2m)
  play(() => {
    has_landings = each(false, true)
    sam = if has_landings { set_up_landings() } else { set_up_tower() }
    plan = book_offer(sam, n2, 3, 9, 0)
    skip_to_wednesday(8, 58)
    (tab, at_eleven) = (sam.open_tab("/strips/N2"), offer(sam, n2, 3, 11, 0))
    tab.click("Move")
    tab.click("11:00")
    expect tab.is_enabled("Move to 11:00")

    move_clock(2m)
    wait(1m)
    expect tab.count(css(".slot")) == 0 and not tab.is_visible("Move to 11:00")
    expect tab.is_visible(has_started)
    expect sam.send(Server.strips.week(n2, none)).all(day => day.slots.all(it => it.plan is none))
    expect sam.send(Server.descents.move(Seen.of(plan), at_eleven)) fails e
      and e.message == has_started

    tab.click(if has_landings { "Starting late, floor 10" } else { "Starting late" })
    tab.type("Minutes late", "10")
    tab.click("Start late")
    expect tab.is_visible("Wed 3 Mar, 09:10–10:10")
    tab.click("Move to 11:00")
    expect tab.is_visible("Wed 3 Mar, 11:00–12:00") and booked(sam)[0].stages == at_eleven.stages
  })
}

test "the plan that's booked isn't offered as a move" with scenarios, test_tabs {
  play(() => {
    sam = set_up_tower()
    _ = book_offer(sam, n2, 3, 9, 0)
    tab = sam.open_tab("/strips/N2?from=2027-03-03")
    tab.click("Move")
    expect tab.is_disabled("09:00") and tab.is_enabled("08:45") and tab.is_enabled("09:15")
    expect tab.is_visible("09:00: That's the plan that it has now.")
  })
}

test "a chosen time can still be taken if a late start has changed none of its stages"
    with scenarios, test_tabs {
  play(() => {
    sam = set_up_landings()
    plan = book_offer(sam, n2, 3, 9, 0)
    skip_to_wednesday(8, 58)
    (tab, at_eleven) = (sam.open_tab("/strips/N2"), offer(sam, n2, 3, 11, 0))
    tab.click("Move")
    tab.click("11:00")

    // The start passes before the page has asked the time again.
    tab.click("Starting late, floor 10")
    tab.type("Minutes late", "10")
    move_clock(3m)
    tab.click("Start late")
    expect booked(sam)[0].first_due == plan.start()
    tab.click("Move to 11:00")
    expect booked(sam)[0].stages == at_eleven.stages
  })
}
