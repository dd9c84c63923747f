// Descents that stop at landings: planning them, booking them and signing them off.
import calls { Seen }
import tasks
import time { Date }
import server/scenarios { kill, move_clock, start }
import ../share/clock
import ../share/clock { clock_time }
import ../share/descent { Descent }
import ../share/private_hours { PrivateHours }
import ../share/tower { Tower }
import ./descents
import ./main { play }
import ./my_hours
import ./samples {
  book_offer, booked, e1, hours_on, landed_tower, march, moved_in, n2, offer, reserve_a_week,
  reserve_on_wednesday, s1, save_tower, set_up_landings, shifted, slot_at, small_tower, times_of,
  unbroken, visits_to,
}
import ./strips

test "landings are different floors above the first, and each stage has to fit in a day"
    with scenarios {
  play(() => {
    sam = set_up_landings()
    for floor in [1, 11] {
      expect save_tower(sam, Tower { ..small_tower, landings: [8, floor] }) fails e
        and e.message == "A landing has to be from floor 2 to the top."
    }

    expect save_tower(sam, Tower { ..small_tower, landings: [8, 4, 8] }) fails e
      and e.message == "Floor 8 is given as a landing twice."
    save_tower(sam, Tower { ..landed_tower, minutes_per_floor: 60 })
    expect save_tower(sam, Tower { ..small_tower, minutes_per_floor: 60 }) fails e
      and e.message == "A descent takes 10 h, so the day has to be longer."
    expect save_tower(sam, Tower { ..small_tower, minutes_per_floor: 60, landings: [10] }) fails e
      and e.message == "The stage from floor 9 takes 9 h, so the day has to be longer."
    save_tower(sam, Tower { ..small_tower, landings: [2, 3, 4, 5, 6, 7, 8, 9, 10] })
    expect book_offer(sam, n2, 3, 9, 0).stages.size == 10
  })
}

test "stages that are free follow with no stop, and the landings are then fixed" with scenarios {
  play(() => {
    sam = set_up_landings()
    expect times_of(book_offer(sam, n2, 3, 9, 0))
      == ["Wed 3 Mar, 09:00–09:18", "Wed 3 Mar, 09:18–09:42", "Wed 3 Mar, 09:42–10:00"]
    expect visits_to(moved_in(sam, "bo", "802")) == ["Wed 3 Mar, 09:12–09:18"]
    expect visits_to(moved_in(sam, "ann", "501")) == ["Wed 3 Mar, 09:30–09:36"]
    changed: List<Tower> = [
      Tower { ..small_tower, landings: [8, 6, 4] },
      Tower { ..small_tower, landings: [8, 5] },
      small_tower,
    ]

    for tower in changed {
      expect save_tower(sam, tower) fails e
        and e.message.starts_with("The descent of N2 wouldn't fit that tower.")
    }

    save_tower(sam, Tower { ..small_tower, landings: [4, 8] })
  })
}

test "a descent waits out private hours at a landing, where it's outside nobody's home"
    with scenarios {
  play(() => {
    sam = set_up_landings()
    (ann, bo) = (moved_in(sam, "ann", "501"), moved_in(sam, "bo", "802"))
    reserve_on_wednesday(ann, (9, 0), (11, 0))
    for strip in [n2, e1] {
      expect times_of(offer(sam, strip, 3, 9, 0))
        == ["Wed 3 Mar, 09:00–09:18", "Wed 3 Mar, 11:00–11:24", "Wed 3 Mar, 11:24–11:42"]
    }

    _ = book_offer(sam, n2, 3, 9, 0)
    expect visits_to(ann) == ["Wed 3 Mar, 11:12–11:18"]
    expect reserve_on_wednesday(bo, (9, 17), (12, 0)) fails e
      and e.message.contains("N2 window on Wed 3 Mar, 09:12–09:18.")
    reserve_on_wednesday(bo, (9, 18), (12, 0))
    expect reserve_on_wednesday(ann, (11, 0), (11, 13)) fails e
      and e.message.contains("N2 window on Wed 3 Mar, 11:12–11:18.")
  })
}

test "another strip can have the cradle during a stop, and both plans outlast a restart"
    with scenarios {
  play(() => {
    sam = set_up_landings()
    reserve_on_wednesday(moved_in(sam, "ann", "501"), (9, 0), (11, 0))
    north = book_offer(sam, n2, 3, 9, 0)
    expect slot_at(sam, s1, march(3), 9, 45).obstacle is some(:cradle_busy)
    south = book_offer(sam, s1, 3, 10, 0)
    expect times_of(south)
      == ["Wed 3 Mar, 10:00–10:18", "Wed 3 Mar, 12:15–12:39", "Wed 3 Mar, 12:39–12:57"]
    kill()
    start([])
    expect booked(sam) == [north, south]
  })
}

test "a descent can stop for the midday break, but a stage can't" with scenarios {
  play(() => {
    (sam, summer) = (set_up_landings(), Date.of(2027, 6, 15) else never)
    expect times_of(slot_at(sam, n2, summer, 12, 0).plan else never)
      == ["Tue 15 Jun, 12:00–12:18", "Tue 15 Jun, 15:00–15:24", "Tue 15 Jun, 15:24–15:42"]
    expect slot_at(sam, n2, summer, 12, 15).obstacle is some(:midday_break)
  })
}

const too_long = "That descent couldn't be finished within a week."

test "every stage has to start within 168 hours of the chosen time" with scenarios {
  play(() => {
    sam = set_up_landings()
    reserve_a_week(moved_in(sam, "ann", "501"))
    for minute in [0, 15] {
      expect slot_at(sam, n2, march(3), 8, minute).obstacle?.explanation() == too_long
    }

    plan = offer(sam, n2, 3, 8, 30)
    expect times_of(plan)
      == ["Wed 3 Mar, 08:30–08:48", "Wed 10 Mar, 08:00–08:24", "Wed 10 Mar, 08:24–08:42"]
    expect sam.send(Server.descents.book(shifted(plan, 0, -7))) fails e and e.message == too_long
    sam.send(Server.descents.book(shifted(plan, 0, -6)))
  })
}

test "a plan is refused whole if a later stage is no longer free" with scenarios {
  play(() => {
    sam = set_up_landings()
    shown = offer(sam, n2, 3, 9, 0)
    reserve_on_wednesday(moved_in(sam, "ann", "501"), (9, 30), (10, 0))
    expect sam.send(Server.descents.book(shown)) fails e
      and e.message == "That descent would pass a home during its private hours."
    expect booked(sam).is_empty()
  })
}

test "of a plan and hours that clash with its second stage, exactly one is accepted"
    with scenarios {
  play(() => {
    sam = set_up_landings()
    (ann, shown, first) = (moved_in(sam, "ann", "501"), offer(sam, n2, 3, 9, 0), each(0, 1))
    hours = PrivateHours.once(march(3), clock_time(9, 30), clock_time(10))
    simulate(only: [], () => {
      replies = tasks.map_index(2, i => if i == first {
        sam.post_call(Server.descents.book(shown))
      } else {
        ann.post_call(Server.my_hours.reserve(hours))
      })

      expect replies.map(reply => reply.status()).sorted() == [200, 400]
      is_booked = replies[first].status() == 200
      expect booked(sam) == if is_booked { [shown] } else { [] }
      expect ann.send(Server.my_hours.list()).has(hours) != is_booked
    })
  })
}

test "the plan that was shown is booked, even if a stage could now start sooner" with scenarios {
  play(() => {
    sam = set_up_landings()
    ann = moved_in(sam, "ann", "501")
    ann.send(Server.my_hours.reserve(hours_on(3, 9, 11)))
    shown = offer(sam, n2, 3, 9, 0)
    ann.send(Server.my_hours.release(hours_on(3, 9, 11)))
    sam.send(Server.descents.book(shown))
    expect booked(sam) == [shown]
  })
}

test "a plan that the tower couldn't have given is refused" with scenarios {
  play(() => {
    sam = set_up_landings()
    plan = offer(sam, n2, 3, 9, 0)
    for tower in [small_tower, Tower { ..small_tower, landings: [8, 5] }] {
      expect sam.send(Server.descents.book(unbroken(tower, n2, plan.start()))) fails e
        and e.message.starts_with("The tower's floors, landings or pace have changed.")
    }

    expect sam.send(Server.descents.book(shifted(plan, 2, 1))) fails e
      and e.message == "After a stop, a stage starts on a quarter hour."
    expect sam.send(Server.descents.book(Descent { ..plan, first_due: plan.start() })) fails e
      and e.message == "That descent has changed. Check the new times."
  })
}

test "a descent that's stopped for the weekend is still to be worked, until Monday" with scenarios {
  play(() => {
    sam = set_up_landings()
    plan = book_offer(sam, n2, 5, 15, 30)
    expect times_of(plan)
      == ["Fri 5 Mar, 15:30–15:48", "Mon 8 Mar, 08:00–08:24", "Mon 8 Mar, 08:24–08:42"]
    move_clock(120h)
    signing_off = Server.descents.sign_off(Seen.of(plan))
    expect sam.send(signing_off) fails e and e.message == "That descent hasn't ended yet."
    no_mondays = Tower { ..landed_tower, workdays: [:tuesday, :wednesday, :thursday, :friday] }
    for tower in [no_mondays, Tower { ..landed_tower, minutes_per_floor: 12 }] {
      expect save_tower(sam, tower) fails e and e.message.contains("what's booked for N2.")
    }

    // Friday's stage is over, and the stages need no time to move between them.
    save_tower(sam, Tower { ..landed_tower, work_ends: clock_time(15), minutes_to_move: 240 })
    move_clock(43h + 41m)
    expect sam.send(signing_off) fails e and e.message == "That descent hasn't ended yet."
    move_clock(1m)
    sam.send(signing_off)
    expect sam.send(Server.strips.details(n2)).last_cleaned == march(8)

    // It began days ago, and the cradle has only just come off it.
    expect slot_at(sam, s1, march(8), 12, 30).obstacle is some(:cradle_busy)
    expect slot_at(sam, s1, march(8), 12, 45).obstacle is none
  })
}
