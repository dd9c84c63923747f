// A crew that starts a stage late.
import calls { Seen }
import json
import tasks
import time { Date }
import server/scenarios { kill, move_clock, start }
import ../share/clock { clock_time }
import ../share/private_hours { PrivateHours }
import ../share/tower { Tower }
import ./descents
import ./main { play }
import ./my_hours
import ./samples {
  book_offer, booked, call_off, history, landed_tower, march, move_to_offer, moved_in, n2, offer,
  reserve_a_week, reserve_on_wednesday, s1, save_tower, set_up_landings, set_up_tower,
  skip_to_wednesday, slot_at, small_tower, start_late, times_of, visit_notices_to, visits_to,
}

test "a first stage whose time has come starts late, and the residents are told" with scenarios {
  play(() => {
    sam = set_up_landings()
    (ann, bo) = (moved_in(sam, "ann", "501"), moved_in(sam, "bo", "802"))
    plan = book_offer(sam, n2, 3, 9, 0)
    skip_to_wednesday(9, 5)
    expect start_late(sam, plan, 0, 5) fails e and e.message == "That time has passed."
    expect times_of(start_late(sam, plan, 0, 10))
      == ["Wed 3 Mar, 09:10–09:28", "Wed 3 Mar, 09:28–09:52", "Wed 3 Mar, 09:52–10:10"]
    expect visits_to(bo) == ["Wed 3 Mar, 09:22–09:28"]
    expect visits_to(ann) == ["Wed 3 Mar, 09:40–09:46"]
    expect visit_notices_to(bo) == [("Wed 3 Mar, 09:12–09:18", :moved)]
    expect visit_notices_to(ann) == [("Wed 3 Mar, 09:30–09:36", :moved)]
    expect history(sam) == [(plan, :moved)]
  })
}

test "a late start counts once, can be done again, and outlasts a restart" with scenarios {
  play(() => {
    sam = set_up_landings()
    first = book_offer(sam, n2, 3, 9, 0)
    skip_to_wednesday(9, 5)
    second = start_late(sam, first, 0, 10)
    expect start_late(sam, first, 0, 10) fails e and e.code == "changed_elsewhere"
    move_clock(3m)
    third = start_late(sam, second, 0, 7)
    expect times_of(third)
      == ["Wed 3 Mar, 09:17–09:35", "Wed 3 Mar, 09:35–09:59", "Wed 3 Mar, 09:59–10:17"]
    kill()
    start([])
    expect booked(sam) == [third] and history(sam) == [(second, :moved), (first, :moved)]
  })
}

test "only a supervisor starts a stage late, by 1 to 60 whole minutes" with scenarios {
  play(() => {
    sam = set_up_landings()
    plan = book_offer(sam, n2, 3, 9, 0)
    expect start_late(moved_in(sam, "ann", "501"), plan, 0, 10) fails e and e.kind is :forbidden
    expect start_late(sam, plan, 3, 10) fails e and e.message == "That descent has no stage 4."
    statuses = ["0", "61", "-5", "1.5", "1"].map(minutes => {
      body = "\{\"seen\": {json.encode(plan)}, \"kept\": 0, \"minutes\": {minutes}}"
      sam.post("/_calls/descents/start_late", body).status()
    })

    expect statuses == [400, 400, 400, 400, 200]
  })
}

test "a later stage starts late after a stop, but one that has ended can't" with scenarios {
  play(() => {
    sam = set_up_landings()
    (ann, bo) = (moved_in(sam, "ann", "501"), moved_in(sam, "bo", "802"))
    plan = book_offer(sam, n2, 3, 9, 0)
    skip_to_wednesday(9, each(18, 20))
    expect start_late(sam, plan, 0, 60) fails e
      and e.message == "That stage has ended, so it can't start late."
    expect times_of(start_late(sam, plan, 1, 20))
      == ["Wed 3 Mar, 09:00–09:18", "Wed 3 Mar, 09:38–10:02", "Wed 3 Mar, 10:02–10:20"]
    expect visits_to(ann) == ["Wed 3 Mar, 09:50–09:56"] and visit_notices_to(bo).is_empty()
  })
}

test "a stop takes up what it can of a late start" with scenarios {
  play(() => {
    sam = set_up_landings()
    plan = move_to_offer(sam, book_offer(sam, n2, 3, 9, 0), 3, 9, 30, kept: 1)
    expect times_of(start_late(sam, plan, 0, 20))
      == ["Wed 3 Mar, 09:20–09:38", "Wed 3 Mar, 09:38–10:02", "Wed 3 Mar, 10:02–10:20"]
  })
}

test "a late stage has to end in working hours, and those after the weekend stay" with scenarios {
  play(() => {
    sam = set_up_landings()
    (ann, bo) = (moved_in(sam, "ann", "501"), moved_in(sam, "bo", "802"))
    plan = book_offer(sam, n2, 5, 15, 30)
    expect start_late(sam, plan, 0, 13) fails e
      and e.message == "That descent doesn't fit in the working day."
    expect times_of(start_late(sam, plan, 0, 12))
      == ["Fri 5 Mar, 15:42–16:00", "Mon 8 Mar, 08:00–08:24", "Mon 8 Mar, 08:24–08:42"]
    expect visits_to(bo) == ["Fri 5 Mar, 15:54–16:00"] and visit_notices_to(ann).is_empty()
  })
}

test "a late stage can't run into the midday break" with scenarios {
  play(() => {
    (sam, summer) = (set_up_landings(), Date.of(2027, 6, 15) else never)
    plan = slot_at(sam, n2, summer, 12, 0).plan else never
    sam.send(Server.descents.book(plan))
    expect start_late(sam, plan, 0, 13) fails e
      and e.message == "That descent would run into the summer's midday break."
    expect times_of(start_late(sam, plan, 0, 12))
      == ["Tue 15 Jun, 12:12–12:30", "Tue 15 Jun, 15:00–15:24", "Tue 15 Jun, 15:24–15:42"]
  })
}

test "a descent of one stage starts late, and is signed off at its new end" with scenarios {
  play(() => {
    sam = set_up_tower()
    plan = book_offer(sam, n2, 3, 9, 0)
    skip_to_wednesday(9, 2)
    late = start_late(sam, plan, 0, 60)
    expect times_of(late) == ["Wed 3 Mar, 10:00–11:00"]
    signing_off = Server.descents.sign_off(Seen.of(late))
    move_clock(1h + 57m)
    expect sam.send(signing_off) fails e and e.message == "That descent hasn't ended yet."
    move_clock(1m)
    sam.send(signing_off)
  })
}

// ## Where it meets the other rules

test "no stage is pushed into private hours, or too close to another strip's" with scenarios {
  play(() => {
    sam = set_up_landings()
    ann = moved_in(sam, "ann", "501")
    (north, south) = (book_offer(sam, n2, 3, 9, 0), book_offer(sam, s1, 3, 10, 45))
    reserve_on_wednesday(ann, (9, 40), (9, 45))
    expect start_late(sam, north, 0, each(5, 14)) fails e
      and e.message == "That descent would pass a home during its private hours."
    expect start_late(sam, north, 0, 16) fails e
      and e.message == "The cradle is needed on another strip then."
    expect booked(sam) == [north, south] and history(sam).is_empty()
    late = start_late(sam, north, 0, 15)
    expect booked(sam) == [late, south]
    expect reserve_on_wednesday(ann, (9, 50), (10, 0)) fails e
      and e.message.contains("N2 window on Wed 3 Mar, 09:45–09:51.")
    reserve_on_wednesday(ann, (9, 30), (9, 36))
  })
}

test "a stage may start late beyond the 168 hours" with scenarios {
  play(() => {
    sam = set_up_landings()
    reserve_a_week(moved_in(sam, "ann", "501"))
    expect times_of(start_late(sam, book_offer(sam, n2, 3, 8, 30), 1, 31))
      == ["Wed 3 Mar, 08:30–08:48", "Wed 10 Mar, 08:31–08:55", "Wed 10 Mar, 08:55–09:13"]
  })
}

test "the start that a descent missed never keeps it waiting, but does keep a new one"
    with scenarios {
  play(() => {
    sam = set_up_landings()
    var plan = book_offer(sam, n2, 3, 9, 0)
    skip_to_wednesday(9, 5)
    plan = start_late(sam, plan, 0, 7)
    move_clock(3m)
    plan = start_late(sam, plan, 0, 3)
    save_tower(sam, Tower { ..landed_tower, minutes_to_move: 45 })
    plan = move_to_offer(sam, plan, 3, 9, 30, kept: 1)
    plan = move_to_offer(sam, plan, 3, 9, 15)
    plan = start_late(sam, plan, 1, 1)
    plan = move_to_offer(sam, plan, 4, 9, 0)
    expect slot_at(sam, s1, march(3), 9, 45).obstacle is some(:cradle_busy)

    call_off(sam, plan, "Wind")
    expect slot_at(sam, n2, march(3), 9, 45).obstacle is some(:cradle_busy)
    _ = book_offer(sam, n2, 3, 10, 0)
    expect slot_at(sam, n2, march(3), 9, 45).obstacle is some(:cradle_busy)
  })
}

test "a late stage takes the tower's new pace, unless a visit would then be earlier"
    with scenarios {
  play(() => {
    sam = set_up_tower()
    plan = book_offer(sam, n2, 3, 9, 0)
    skip_to_wednesday(9, 2)
    save_tower(sam, Tower { ..small_tower, minutes_per_floor: 4 })
    expect start_late(sam, plan, 0, 17) fails e
      and e.message == "The tower's pace is faster now, so that would make a visit earlier."

    // Floor 1 is reached at 09:54, as it was before.
    expect times_of(start_late(sam, plan, 0, 18)) == ["Wed 3 Mar, 09:18–09:58"]
  })
}

test "only the stages that shift take a new pace, so the homes above them aren't told"
    with scenarios {
  play(() => {
    sam = set_up_landings()
    ann = moved_in(sam, "ann", "501")
    plan = book_offer(sam, n2, 3, 9, 0)
    skip_to_wednesday(9, 45)
    save_tower(sam, Tower { ..landed_tower, minutes_per_floor: 10 })
    expect times_of(start_late(sam, plan, 2, 5))
      == ["Wed 3 Mar, 09:00–09:18", "Wed 3 Mar, 09:18–09:42", "Wed 3 Mar, 09:47–10:17"]
    expect visit_notices_to(ann).is_empty()
  })
}

// ## Races and crashes

test "of two late starts, and hours and a booking in their way, only one side is accepted"
    with scenarios {
  play(() => {
    sam = set_up_landings()
    (ann, plan) = (moved_in(sam, "ann", "501"), book_offer(sam, n2, 3, 9, 0))
    (south, first) = (offer(sam, s1, 3, 10, 30), each(0..4))
    hours = PrivateHours.once(march(3), clock_time(9, 40), clock_time(10))
    simulate(only: [], () => {
      replies = tasks.map_index(4, i => match (i + first) % 4 {
        0 => ann.post_call(Server.my_hours.reserve(hours))
        1 => sam.post_call(Server.descents.book(south))
        else => sam.post_call(Server.descents.start_late(Seen.of(plan), 0, 10))
      })

      accepted = [0, 1, 2, 3].map(call => replies[(call + 4 - first) % 4].status() == 200)
      if accepted[..2] == [true, true] {
        expect accepted[2..] == [false, false] and booked(sam) == [plan, south]
      } else {
        expect accepted[..2] == [false, false] and accepted[2] != accepted[3]
        expect booked(sam).map(it => it.start()) == [plan.start() + 10]
        expect history(sam) == [(plan, :moved)]
      }
    })
  })
}

test "a late start is saved whole or not at all, through crashes" with scenarios {
  play(() => {
    sam = set_up_landings()
    plan = book_offer(sam, n2, 3, 9, 0)
    reply = simulate(() => sam.post_call(Server.descents.start_late(Seen.of(plan), 0, 10)))
    kill()
    start([])
    if booked(sam) == [plan] {
      expect history(sam).is_empty() and reply.end is not :status(200)
    } else {
      expect history(sam) == [(plan, :moved)]
      expect booked(sam).flat_map(times_of)
        == ["Wed 3 Mar, 09:10–09:28", "Wed 3 Mar, 09:28–09:52", "Wed 3 Mar, 09:52–10:10"]
    }
  })
}
