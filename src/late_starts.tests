// A crew that starts a stage late.
import calls { Seen }
import json
import time { Date }
import server/scenarios { TestClient, kill, move_clock, start }
import ../share/descent { Descent, Outcome }
import ./descents
import ./main { play }
import ./samples {
  book_offer, booked, changes_told_to, move_rest, moved_in, n2, set_up_landings, set_up_tower,
  skip_to_wednesday, slot_at, start_late, times_of, visits_to,
}

fn history(sam: TestClient) -> List<(Descent, Outcome)> {
  sam.send(Server.descents.schedule()).past.map(it => (copy it.descent, copy it.outcome))
}

test "a first stage whose time has come starts late, and the residents are told" with scenarios {
  play(() => {
    sam = set_up_landings()
    (ann, bo) = (moved_in(sam, "ann", "501"), moved_in(sam, "bo", "802"))
    plan = book_offer(sam, n2, 3, 9, 0)
    skip_to_wednesday(9, 5)
    expect start_late(sam, plan, 0, 5) fails e and e.message == "That time has passed."
    expect times_of(start_late(sam, plan, 0, 10))
      == ["Wed 3 Mar, 09:10–09:28", "Wed 3 Mar, 09:28–09:52", "Wed 3 Mar, 09:52–10:10"]
    expect visits_to(bo) == ["Wed 3 Mar, 09:22–09:28"]
    expect visits_to(ann) == ["Wed 3 Mar, 09:40–09:46"]
    expect changes_told_to(bo) == [("Wed 3 Mar, 09:12–09:18", :moved)]
    expect changes_told_to(ann) == [("Wed 3 Mar, 09:30–09:36", :moved)]
    expect history(sam) == [(plan, :moved)]
  })
}

test "a late start counts once, can be done again, and outlasts a restart" with scenarios {
  play(() => {
    sam = set_up_landings()
    first = book_offer(sam, n2, 3, 9, 0)
    skip_to_wednesday(9, 5)
    second = start_late(sam, first, 0, 10)
    expect start_late(sam, first, 0, 10) fails e and e.code == "changed_elsewhere"
    move_clock(3m)
    third = start_late(sam, second, 0, 7)
    expect times_of(third)
      == ["Wed 3 Mar, 09:17–09:35", "Wed 3 Mar, 09:35–09:59", "Wed 3 Mar, 09:59–10:17"]
    kill()
    start([])
    expect booked(sam) == [third] and history(sam) == [(second, :moved), (first, :moved)]
  })
}

test "only a supervisor starts a stage late, by 1 to 60 whole minutes" with scenarios {
  play(() => {
    sam = set_up_landings()
    plan = book_offer(sam, n2, 3, 9, 0)
    expect start_late(moved_in(sam, "ann", "501"), plan, 0, 10) fails e and e.kind is :forbidden
    expect start_late(sam, plan, 3, 10) fails e and e.message == "That descent has no stage 4."
    statuses = ["0", "61", "-5", "1.5", "1"].map(minutes => {
      body = "\{\"seen\": {json.encode(plan)}, \"kept\": 0, \"minutes\": {minutes}}"
      sam.post("/_calls/descents/start_late", body).status()
    })

    expect statuses == [400, 400, 400, 400, 200]
  })
}

test "a later stage starts late after a stop, but one that has ended can't" with scenarios {
  play(() => {
    sam = set_up_landings()
    (ann, bo) = (moved_in(sam, "ann", "501"), moved_in(sam, "bo", "802"))
    plan = book_offer(sam, n2, 3, 9, 0)
    skip_to_wednesday(9, each(18, 20))
    expect start_late(sam, plan, 0, 60) fails e
      and e.message == "That stage has ended, so it can't start late."
    expect times_of(start_late(sam, plan, 1, 20))
      == ["Wed 3 Mar, 09:00–09:18", "Wed 3 Mar, 09:38–10:02", "Wed 3 Mar, 10:02–10:20"]
    expect visits_to(ann) == ["Wed 3 Mar, 09:50–09:56"] and changes_told_to(bo).is_empty()
  })
}

test "a stop takes up what it can of a late start" with scenarios {
  play(() => {
    sam = set_up_landings()
    plan = move_rest(sam, book_offer(sam, n2, 3, 9, 0), 1, 3, 9, 30)
    expect times_of(start_late(sam, plan, 0, 20))
      == ["Wed 3 Mar, 09:20–09:38", "Wed 3 Mar, 09:38–10:02", "Wed 3 Mar, 10:02–10:20"]
  })
}

test "a late stage has to end in working hours, and those after the weekend stay" with scenarios {
  play(() => {
    sam = set_up_landings()
    (ann, bo) = (moved_in(sam, "ann", "501"), moved_in(sam, "bo", "802"))
    plan = book_offer(sam, n2, 5, 15, 30)
    expect start_late(sam, plan, 0, 13) fails e
      and e.message == "That descent doesn't fit in the working day."
    expect times_of(start_late(sam, plan, 0, 12))
      == ["Fri 5 Mar, 15:42–16:00", "Mon 8 Mar, 08:00–08:24", "Mon 8 Mar, 08:24–08:42"]
    expect visits_to(bo) == ["Fri 5 Mar, 15:54–16:00"] and changes_told_to(ann).is_empty()
  })
}

test "a late stage can't run into the midday break" with scenarios {
  play(() => {
    (sam, summer) = (set_up_landings(), Date.of(2027, 6, 15) else never)
    plan = slot_at(sam, n2, summer, 12, 0).plan else never
    sam.send(Server.descents.book(plan))
    expect start_late(sam, plan, 0, 13) fails e
      and e.message == "That descent would run into the summer's midday break."
    expect times_of(start_late(sam, plan, 0, 12))
      == ["Tue 15 Jun, 12:12–12:30", "Tue 15 Jun, 15:00–15:24", "Tue 15 Jun, 15:24–15:42"]
  })
}

test "a descent of one stage starts late, and is signed off at its new end" with scenarios {
  play(() => {
    sam = set_up_tower()
    plan = book_offer(sam, n2, 3, 9, 0)
    skip_to_wednesday(9, 2)
    late = start_late(sam, plan, 0, 60)
    expect times_of(late) == ["Wed 3 Mar, 10:00–11:00"]
    signing_off = Server.descents.sign_off(Seen.of(late))
    move_clock(1h + 57m)
    expect sam.send(signing_off) fails e and e.message == "That descent hasn't ended yet."
    move_clock(1m)
    sam.send(signing_off)
  })
}
