import tasks
import test_tabs { BrowserTab, css }
import time { Date }
import server/scenarios { becomes_true, kill, power_loss, start, wait }
import ../share/clock { Weekday, clock_time }
import ./account { joined }
import ./main { play }
import ./people { id_of }
import ./samples {
  book, e1, every_week, give_home, hours_on, march, move_out, moved_in, set_up_tower,
}

test "hours are listed once, soonest first, until they're over or released" with scenarios {
  play(() => {
    ann = moved_in(set_up_tower(), "ann", "501")
    (today, tomorrow, fridays) =
      (hours_on(1, 12, 14), hours_on(2, 9, 10), every_week([:friday], 8, 9))
    for hours in [fridays, tomorrow, today, tomorrow] { ann.send(Server.my_hours.reserve(hours)) }
    expect ann.send(Server.my_hours.list()) == [today, tomorrow, fridays]

    wait(1h)
    ann.send(Server.my_hours.release(fridays))
    expect ann.send(Server.my_hours.list()) == [tomorrow]
  })
}

test "hours that mean nothing are refused, with the reason" with scenarios {
  play(() => {
    ann = moved_in(set_up_tower(), "ann", "501")
    no_days = "None of those weekdays falls between those dates."
    mistakes: List<(PrivateHours, Text)> = [
      (hours_on(1, 9, 13), "Those hours have already passed."),
      (PrivateHours { ..every_week([:friday], 8, 9), last_day: march(4) }, no_days),
      (PrivateHours { ..hours_on(9, 8, 9), last_day: march(2) }, no_days),
    ]

    for (hours, message) in mistakes {
      expect ann.send(Server.my_hours.reserve(hours)) fails e and e.message == message
    }
  })
}

test "a resident has up to 50 reservations, on any date that there is" with scenarios {
  play(() => {
    ann = moved_in(set_up_tower(), "ann", "501")
    for year in 9950..=9999 {
      day = Date.of(year, 12, 31) else never
      ann.send(Server.my_hours.reserve(PrivateHours.once(day, clock_time(23), clock_time(1))))
    }

    expect ann.send(Server.my_hours.reserve(hours_on(2, 9, 10))) fails e
      and e.message == "You have 50 reservations. Release one to add another."
  })
}

test "nobody else sees or releases your hours, even in the same home" with scenarios {
  play(() => {
    sam = set_up_tower()
    (ann, bo) = (moved_in(sam, "ann", "501"), moved_in(sam, "bo", each("501", "802")))
    ann.send(Server.my_hours.reserve(hours_on(2, 9, 10)))
    bo.send(Server.my_hours.release(hours_on(2, 9, 10)))
    expect bo.send(Server.my_hours.list()).is_empty()
    expect ann.send(Server.my_hours.list()).size == 1
    for outsider in [sam, joined("cy")] {
      expect outsider.send(Server.my_hours.reserve(hours_on(2, 9, 10))) fails e
        and e.kind is :forbidden
    }
  })
}

test "hours last through a restart, and end when their resident moves out" with scenarios {
  play(() => {
    sam = set_up_tower()
    ann = moved_in(sam, "ann", "501")
    ann.send(Server.my_hours.reserve(hours_on(2, 9, 10)))
    kill()
    start([])
    expect ann.send(Server.my_hours.list()) == [hours_on(2, 9, 10)]

    move_out(sam, "ann", "501")
    give_home(sam, "ann", "501")
    expect ann.send(Server.my_hours.list()).is_empty()
  })
}

test "a disabled account's hours last until it's moved out, however long they are" with scenarios {
  play(() => {
    sam = set_up_tower()
    moved_in(sam, "ann", "501").send(Server.my_hours.reserve(every_week(Weekday.all, 0, 0)))
    sam.send(Server.people.set_disabled(id_of(sam, "ann"), true))
    expect book(sam, e1, 3, 9, 0) fails e and e.message.contains("during its private hours")
    move_out(sam, "ann", "501")
    book(sam, e1, 3, 9, 0)
  })
}

test "hours that are reserved and released at the same time don't undo each other" with scenarios {
  play(() => {
    sam = set_up_tower()
    (ann, bo) = (moved_in(sam, "ann", "501"), moved_in(sam, "bo", "501"))
    ann.send(Server.my_hours.reserve(hours_on(2, 9, 10)))
    simulate(only: [], () => {
      _ = tasks.map_index(4, i => match i {
        0 => ann.send(Server.my_hours.release(hours_on(2, 9, 10)))
        1 => bo.send(Server.my_hours.reserve(hours_on(2, 9, 10)))
        else => ann.send(Server.my_hours.reserve(hours_on(i + 1, 9, 10)))
      })

      expect ann.send(Server.my_hours.list()) == [hours_on(3, 9, 10), hours_on(4, 9, 10)]
      expect bo.send(Server.my_hours.list()) == [hours_on(2, 9, 10)]
    })
  })
}

test "hours that were accepted outlast any fault, and so do the earlier ones" with scenarios {
  play(() => {
    ann = moved_in(set_up_tower(), "ann", "501")
    (earlier, later) = (hours_on(8, 9, 10), hours_on(9, 9, 10))
    ann.send(Server.my_hours.reserve(earlier))
    reply = simulate(() => ann.post_call(Server.my_hours.reserve(later)))
    power_loss()
    start([])
    listed = ann.send(Server.my_hours.list())
    expect listed == [earlier, later] or (reply.end is not :status(200) and listed == [earlier])
  })
}

// ## Through the page

fn fill_in(tab: BrowserTab, fields: [(Str, Str)]) {
  for (label, text) in fields { tab.type(label, text) }
}

test "a resident is told that supervisors could work their hours out" with scenarios, test_tabs {
  play(() => {
    expect moved_in(set_up_tower(), "ann", "501")
      .open_tab("/")
      .is_visible(
        "Only you are shown these. Supervisors see which starting times aren't free, and could work your hours out from that."
      )
  })
}

test "a resident reserves a night and a weekly morning, and releases one"
    with scenarios, test_tabs {
  play(() => {
    ann = moved_in(set_up_tower(), "ann", "501")
    tab = ann.open_tab("/")
    expect tab.is_visible("You haven't reserved any.")
    fill_in(tab, [("Day", "2027-03-05"), ("From", "22:00"), ("To", "10:30")])
    tab.click("Reserve")
    tab.click("Every week")
    fill_in(tab, [("Last day, if any", "2027-04-30"), ("From", "07:00"), ("To", "09:00")])
    tab.click("Reserve")
    expect tab.is_visible("Choose at least one day.")
    for day in ["Thu", "Tue"] { tab.click(day) }
    tab.click("Reserve")
    expect tab.texts(css(".hours span"))
      == ["Every Tue, Thu, 07:00–09:00", "Fri 5 Mar 2027, 22:00–10:30 the next day"]
    expect tab.is_visible("From 1 Mar 2027 to 30 Apr 2027")

    tab.click("Release Fri 5 Mar 2027, 22:00–10:30 the next day")
    tab.click("Release them")
    expect ann.send(Server.my_hours.list()) == [
      PrivateHours { ..every_week([:tuesday, :thursday], 7, 9), last_day: Date.of(2027, 4, 30) },
    ]
  })
}

test "hours that are overtaken by a booking are refused, and what was typed stays"
    with scenarios, test_tabs {
  play(() => {
    sam = set_up_tower()
    tab = moved_in(sam, "ann", "501").open_tab("/")
    fill_in(tab, [("Day", "2027-03-02"), ("From", "09:00"), ("To", "10:00")])
    tab.set_network(:late_request(2s))
    tab.click("Reserve")
    book(sam, e1, 2, 9, 0)
    expect becomes_true(
      15s,
      () => tab.has_text(css("form"), "your E1 window on Tue 2 Mar, 09:30–09:36."),
    )
    expect tab.is_visible("You haven't reserved any.") and tab.value("From") == "09:00"
  })
}

test "hours are reserved once, whatever the network does" with scenarios, test_tabs {
  play(() => {
    tab = moved_in(set_up_tower(), "ann", "501").open_tab("/")
    fill_in(tab, [("From", "00:00"), ("To", "00:00")])
    tab.set_network(each(:lost_request(1), :lost_reply(1)))
    tab.click("Reserve")
    expect becomes_true(45s, () => tab.value("From") == "")
    expect tab.texts(css(".hours span")) == ["Mon 1 Mar 2027, all day"]
  })
}
