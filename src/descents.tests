import tasks
import test_tabs { css }
import server/scenarios { kill, start, wait }
import ../share/apartment { Apartment }
import ../share/tower { Strip, Tower }
import ./account { joined }
import ./main { play }
import ./my_hours
import ./samples {
  book, corner_501, descent_on, e1, e2, edit_home, every_week, hours_on, moved_in, n1, n2, s1,
  save_tower, set_up_tower, small_tower, unbroken,
}

const is_private = "That descent would pass a home during its private hours."

test "no descent passes either side of a corner in its private hours" with scenarios {
  play(() => {
    sam = set_up_tower()
    moved_in(sam, "ann", "501").send(Server.my_hours.reserve(hours_on(2, 9, 10)))
    side = each(n2, e1)
    expect book(sam, side, 2, 8, 25) fails e and e.message == is_private
    expect book(sam, side, 2, 9, 29) fails e and e.message == is_private

    // The cradle is above the corner for most of the hour, and reaches it just as that ends.
    book(sam, side, 2, 9, 30)
  })
}

test "private hours that clash with a booked descent are refused, with its time" with scenarios {
  play(() => {
    sam = set_up_tower()
    ann = moved_in(sam, "ann", "501")
    book(sam, e1, 9, 9, 0)
    book(sam, n1, 2, 9, 0)
    clashing = each(hours_on(9, 9, 10), every_week([:tuesday], 9, 10), hours_on(8, 22, 10))
    expect ann.send(Server.my_hours.reserve(clashing)) fails e
      and e.message.contains("your E1 window on Tue 9 Mar, 09:30–09:36.")
    ann.send(Server.my_hours.reserve(hours_on(2, 9, 10)))
  })
}

test "a cradle that went by this morning doesn't stop daily hours" with scenarios {
  play(() => {
    sam = set_up_tower()
    ann = moved_in(sam, "ann", "501")
    book(sam, n2, 1, 13, 15)
    daily = Server.my_hours.reserve(every_week([:monday, :tuesday], 13, 15))
    wait(48m)
    expect ann.send(daily) fails e and e.kind is :invalid
    wait(3m)
    ann.send(daily)
  })
}

test "of a descent and clashing hours that arrive together, exactly one is accepted"
    with scenarios {
  play(() => {
    sam = set_up_tower()
    ann = moved_in(sam, "ann", "501")
    (clashing, hours) = (descent_on(e1, 2, 9, 0), hours_on(2, 9, 10))
    (is_booking_first, is_a_move) = (each(true, false), each(true, false))
    if is_a_move { book(sam, e1, 3, 9, 0) }
    simulate(only: [], () => {
      statuses = tasks.map_index(2, i => {
        reply = if (i == 0) != is_booking_first {
          ann.post_call(Server.my_hours.reserve(hours))
        } else if is_a_move {
          sam.post_call(Server.descents.move(Seen.of(descent_on(e1, 3, 9, 0)), clashing))
        } else {
          sam.post_call(Server.descents.book(clashing))
        }

        reply.status()
      })

      expect statuses.sorted() == [200, 400]

      // What's saved is the one that was told so.
      is_booked = statuses[if is_booking_first { 0 } else { 1 }] == 200
      expect sam.send(Server.descents.schedule()).booked.has(clashing) == is_booked
      expect ann.send(Server.my_hours.list()).has(hours) != is_booked
    })
  })
}

test "of four descents that race for the cradle, one gets it" with scenarios {
  play(() => {
    (sam, strips) = (set_up_tower(), [n1, n2, e1, e2])
    simulate(only: [], () => {
      replies = tasks.map_index(4, i => {
        sam.post_call(Server.descents.book(descent_on(strips[i], 2, 9, i * 15)))
      })

      expect replies.count(reply => reply.status() == 200) == 1
    })
  })
}

test "a booking is saved once through crashes, and still holds after a restart" with scenarios {
  play(() => {
    sam = set_up_tower()
    ann = moved_in(sam, "ann", "501")
    same_call = sam.with_header("idempotency-key", "k1")
    _ = simulate(() => same_call.post_call(Server.descents.book(descent_on(e1, 9, 9, 0))))
    book(same_call, e1, 9, 9, 0)
    kill()
    start([])
    expect ann.send(Server.my_hours.reserve(hours_on(9, 9, 10))) fails e and e.kind is :invalid
  })
}

test "a descent that can't be worked is refused, with the reason" with scenarios {
  play(() => {
    sam = set_up_tower()
    book(sam, n1, 2, 10, 0)
    mistakes: List<(Descent, Text)> = [
      (descent_on(n2, 1, 13, 0), "That time has passed."),
      (descent_on(n2, 6, 9, 0), "The cleaners don't work on that day."),
      (descent_on(n2, 2, 7, 59), "That descent doesn't fit in the working day."),
      (descent_on(n2, 2, 15, 1), "That descent doesn't fit in the working day."),
      (descent_on(n2, 2, 8, 31), "The cradle is needed on another strip then."),
      (descent_on(n2, 2, 11, 29), "The cradle is needed on another strip then."),
      (descent_on(n1, 3, 9, 0), "N1 already has a descent booked."),
      (descent_on(Strip { side: :west, number: 1 }, 3, 9, 0), "The tower has no strip W1."),
      (unbroken(small_tower, n2, clock.last_minute), "Descents can be booked up to a year ahead."),
    ]

    for (mistake, message) in mistakes {
      expect sam.send(Server.descents.book(mistake)) fails e and e.message == message
    }

    book(sam, n2, 2, 8, 30)
    book(sam, e1, 2, 11, 30)
    book(sam, e2, 2, 15, 0)
    expect book(joined("ann"), s1, 3, 9, 0) fails e and e.kind is :forbidden
  })
}

test "times that were worked out at another pace aren't booked" with scenarios {
  play(() => {
    sam = set_up_tower()
    save_tower(sam, Tower { ..small_tower, minutes_per_floor: 7 })
    expect book(sam, n1, 2, 9, 0) fails e and e.message.contains("pace have changed")
  })
}

test "a change to an apartment or the tower can't undermine a booked descent" with scenarios {
  play(() => {
    sam = set_up_tower()
    moved_in(sam, "ann", "501").send(Server.my_hours.reserve(hours_on(2, 9, 10)))
    book(sam, n1, 2, 9, 0)
    expect edit_home(sam, corner_501, Apartment { ..corner_501, strips: [n1, n2, e1] }) fails e
      and e.message.starts_with("The descent of N1 would then pass this home during its private")
    expect save_tower(sam, Tower { ..small_tower, floors: 11 }) fails e
      and e.message.starts_with("The descent of N1 wouldn't fit that tower.")
  })
}

test "calling a descent off frees its time for private hours" with scenarios {
  play(() => {
    sam = set_up_tower()
    ann = moved_in(sam, "ann", "501")
    book(sam, n2, 2, 9, 0)
    calling_off = Server.descents.call_off(Seen.of(descent_on(n2, 2, 9, 0)), "High wind")
    expect ann.send(calling_off) fails e and e.kind is :forbidden
    sam.send(calling_off)
    ann.send(Server.my_hours.reserve(hours_on(2, 9, 10)))
    expect sam.send(calling_off) fails e
      and e.message == "That descent has already been signed off or called off."
  })
}

test "the cradle still needs time to move once a descent is signed off" with scenarios {
  play(() => {
    sam = set_up_tower()
    book(sam, n1, 1, 13, 15)
    wait(76m)
    sam.send(Server.descents.sign_off(Seen.of(descent_on(n1, 1, 13, 15))))
    expect book(sam, n2, 1, 14, 30) fails e and e.message.starts_with("The cradle is needed")
    book(sam, n2, 1, 14, 45)
  })
}

test "the cradle needs time to move from a descent that's called off under way" with scenarios {
  play(() => {
    sam = set_up_tower()
    book(sam, n1, 1, 13, 15)
    wait(44m + 50s)
    sam.send(Server.descents.call_off(Seen.of(descent_on(n1, 1, 13, 15)), "The winch jammed"))
    expect book(sam, s1, 1, 13, 59) fails e and e.message.starts_with("The cradle is needed")
    expect book(sam, s1, 1, 14, 14) fails e and e.message.starts_with("The cradle is needed")

    // The rest of its hour is free, and so is all of one that's called off before it starts.
    book(sam, s1, 1, 14, 15)
    sam.send(Server.descents.call_off(Seen.of(descent_on(s1, 1, 14, 15)), "Wrong strip"))
    book(sam, e1, 1, 14, 15)
  })
}

test "a descent that's called off in its first minute has had the cradle for that minute"
    with scenarios {
  play(() => {
    sam = set_up_tower()
    book(sam, n1, 1, 13, 15)
    wait(15m + 50s)
    sam.send(Server.descents.call_off(Seen.of(descent_on(n1, 1, 13, 15)), "High wind"))
    expect book(sam, s1, 1, 13, 45) fails e and e.message.starts_with("The cradle is needed")
    book(sam, s1, 1, 13, 46)
  })
}

// ## Through the page

test "the schedule follows the cradle, and keeps what became of each descent"
    with scenarios, test_tabs {
  play(() => {
    sam = set_up_tower()
    book(sam, e1, 2, 9, 0)
    book(sam, n1, 1, 13, 15)
    wait(28m)
    tab = sam.open_tab("/schedule")
    expect tab.texts(css(".booked a")) == ["Strip N1", "Strip E1"]
    expect tab.texts(css(".booked .badge")) == ["Due at floor 8 now", "Booked"]

    tab.visit("/forgot-password")  // A screen that follows changes would make the wait slow.
    wait(48m)
    tab.visit("/schedule")
    tab.click("Sign off N1 as cleaned")
    tab.click("Call off E1")
    tab.type("Reason", "Sandstorm")
    tab.click("Call it off")
    expect tab.texts(css("tbody td:last-child")) == ["Called off: Sandstorm", "Cleaned"]
    expect tab.is_visible("No descent is booked.")
    tab.visit("/strips/N1")
    expect tab.is_visible("Last cleaned 1 Mar 2027")
  })
}
