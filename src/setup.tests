import calls { Seen }
import tasks
import test_tabs { css }
import time { Date }
import server/scenarios { TestClient, move_clock, wait }
import ../share/clock
import ../share/clock { clock_time }
import ../share/tower { StripCounts }
import ./account { joined, signed_in }
import ./descents
import ./main { play }
import ./samples {
  book, call_off, descent_on, e1, moved_in, n1, n2, s1, save_tower, set_up_tower, small_tower,
  unbroken,
}

test "a supervisor sets up the tower, and sees how long a descent takes" with scenarios, test_tabs {
  play(() => {
    sam = signed_in("admin")
    tab = sam.open_tab("/tower")
    tab.type("Name", "Pearl Tower")
    tab.type("Floors", "32")
    tab.type("Minutes per floor", "5")
    tab.type("West", "0")
    tab.type("Work starts", "06:30")
    tab.click("Sat")
    expect tab.has_text(css("main"), "A descent takes 2 h 40 min.")
    tab.click("Save tower")

    saved = sam.send(Server.setup.current()) else never
    expect (saved.name, saved.floors, saved.strips().size) == ("Pearl Tower", 32, 16)
    expect saved.workdays.size == 5 and saved.workday_minutes() == 630
  })
}

test "a tower that couldn't be cleaned is refused" with scenarios, test_tabs {
  play(() => {
    sam = set_up_tower()
    tab = sam.open_tab("/tower")
    tab.type("Work ends", "08:59")
    tab.click("Save tower")
    expect tab.is_visible("A descent takes 1 h, so the day has to be longer.")

    strip_counts = StripCounts { north: 0, east: 0, south: 0, west: 0 }
    expect save_tower(sam, Tower { ..small_tower, strip_counts }) fails e
      and e.message == "Give at least one side a strip of windows."
  })
}

test "a change to the tower doesn't undo one that it hadn't seen" with scenarios {
  play(() => {
    sam = set_up_tower()
    save_tower(sam, Tower { ..small_tower, floors: 12 })
    late = Edit.of(some(small_tower), some(Tower { ..small_tower, name: "Opal Tower" }))
    expect sam.send(Server.setup.save(late)) fails e and e.code == "changed_elsewhere"
    expect joined("ann").send(Server.setup.save(late)) fails e and e.kind is :forbidden
  })
}

test "what became of a descent outlasts a change to the tower" with scenarios, test_tabs {
  play(() => {
    sam = set_up_tower()
    ann = moved_in(sam, "ann", "501")
    book(sam, e1, 3, 9, 0)
    call_off(sam, descent_on(e1, 3, 9, 0), "wind")
    save_tower(sam, Tower { ..small_tower, name: "Opal Tower" })
    expect sam.open_tab("/schedule").texts(css("tbody td"))
      == ["E1", "3 Mar 2027", "09:00–10:00", "Called off: wind"]
    expect ann.open_tab("/").texts(css(".change"))
      == ["The visit to your east window (E1) on Wed 3 Mar, 09:30–09:36 was called off: wind"]
  })
}

// ## Changes while descents are booked

const slower = Tower { ..small_tower, minutes_per_floor: 12 }

fn refusal_naming(strips: Str) -> Text {
  "The crew couldn't then keep to what's booked for {strips}. Call that off first."
}

fn expect_refused(sam: TestClient, tower: Tower, strips: Str) {
  saved = sam.send(Server.setup.current())
  expect save_tower(sam, tower) fails e and e.message == refusal_naming(strips)
  expect sam.send(Server.setup.current()) == saved
}

test "the pace can't change until the descents that are still to start are called off"
    with scenarios {
  play(() => {
    sam = set_up_tower()
    book(sam, n2, 3, 9, 0)
    book(sam, s1, 2, 13, 0)
    for minutes_per_floor in [12, 5] {
      expect_refused(sam, Tower { ..small_tower, name: "Opal", minutes_per_floor }, "S1 and N2")
    }

    save_tower(sam, Tower { ..small_tower, name: "Opal" })
    for booked in sam.send(Server.descents.schedule()).booked { call_off(sam, booked, "New pace") }
    save_tower(sam, slower)
  })
}

test "the time to move, the hours and the days can only change as far as descents still fit"
    with scenarios {
  play(() => {
    sam = set_up_tower()
    book(sam, n2, 3, 9, 0)
    book(sam, s1, 3, 10, 45)
    expect_refused(sam, Tower { ..small_tower, minutes_to_move: 46 }, "N2 and S1")
    save_tower(sam, Tower { ..small_tower, minutes_to_move: 45 })
    expect_refused(sam, Tower { ..small_tower, work_ends: clock_time(11, 44) }, "S1")
    save_tower(sam, Tower { ..small_tower, work_ends: clock_time(11, 45) })
    expect_refused(sam, Tower { ..small_tower, work_starts: clock_time(9, 1) }, "N2")
    no_wednesdays = Tower { ..small_tower, workdays: [:monday, :tuesday, :thursday, :friday] }
    expect_refused(sam, no_wednesdays, "N2 and S1")
  })
}

test "the midday break can't be turned on over a descent" with scenarios {
  play(() => {
    sam = set_up_tower()
    save_tower(sam, Tower { ..small_tower, keeps_midday_break: false })
    noon = clock.at(Date.of(2027, 6, 15) else never, clock_time(12))
    at_noon = unbroken(small_tower, n1, noon)
    sam.send(Server.descents.book(at_noon))
    expect_refused(sam, small_tower, "N1")
    sam.send(Server.descents.move(Seen.of(at_noon), unbroken(small_tower, n1, noon - 30)))
    save_tower(sam, small_tower)
  })
}

test "a descent that has started keeps its times, and doesn't stop a change"
    with scenarios, test_tabs {
  play(() => {
    sam = set_up_tower()
    bo = moved_in(sam, "bo", "802")
    book(sam, n1, 1, 13, 15)
    wait(each(15m, 20m))
    save_tower(sam, slower)
    expect bo.open_tab("/").texts(css(".visits h2")) == ["Today, 13:27–13:33"]
  })
}

test "the cradle keeps its time to move from a descent that has started, whatever became of it"
    with scenarios {
  play(() => {
    sam = set_up_tower()
    book(sam, n1, 1, 13, 15)
    book(sam, s1, 1, 15, 0)
    wait(74m)
    first = descent_on(n1, 1, 13, 15)
    match each("under way", "called off", "signed off") {
      "called off" => call_off(sam, first, "Wind")
      "signed off" => {
        wait(1m)
        sam.send(Server.descents.sign_off(Seen.of(first)))
      }
      else => {}
    }

    expect_refused(sam, Tower { ..small_tower, minutes_to_move: 46 }, "S1")
    save_tower(sam, Tower { ..small_tower, minutes_to_move: 45 })
  })
}

test "a misfit that's already saved stops no other change, but can't be made worse" with scenarios {
  play(() => {
    sam = set_up_tower()
    book(sam, n2, 3, 9, 0)
    move_clock(72h)  // The descent seems to be past.
    var tower = Tower { ..slower, work_starts: clock_time(10) }
    save_tower(sam, tower)
    move_clock(-72h)

    tower = Tower { ..tower, name: "Opal", minutes_to_move: 60, work_starts: clock_time(9, 30) }
    save_tower(sam, tower)
    expect_refused(sam, Tower { ..tower, minutes_per_floor: 13 }, "N2")
    expect_refused(sam, Tower { ..tower, work_starts: clock_time(9, 31) }, "N2")
    expect_refused(sam, Tower { ..tower, workdays: [:monday] }, "N2")
    save_tower(sam, small_tower)
  })
}

test "of a new pace and a booking that arrive together, exactly one is accepted" with scenarios {
  play(() => {
    (sam, first) = (set_up_tower(), each(0, 1))
    simulate(only: [], () => {
      replies = tasks.map_index(2, i => if i == first {
        sam.post_call(Server.setup.save(Edit.of(some(small_tower), some(slower))))
      } else {
        sam.post_call(Server.descents.book(descent_on(n2, 3, 9, 0)))
      })

      expect replies.map(reply => reply.status()).sorted() == [200, 400]
    })
  })
}

test "the Tower screen names the strips that stop a change" with scenarios, test_tabs {
  play(() => {
    sam = set_up_tower()
    for (strip, day) in [(n1, 4), (n2, 2), (s1, 3)] { book(sam, strip, day, 9, 0) }
    tab = sam.open_tab("/tower")
    tab.type("Minutes per floor", "12")
    tab.click("Save tower")
    expect tab.is_visible(refusal_naming("N2, S1 and N1"))
  })
}
