// Moving a booked descent, whole or from one of its stages on.
import calls { Seen }
import tasks
import server/scenarios { move_clock, wait }
import ../share/tower { Tower }
import ./descents
import ./main { play }
import ./my_hours
import ./samples {
  book, book_offer, booked, call_off, descent_on, history, hours_on, landed_tower, march,
  move_to_offer, moved_in, n1, n2, offer, s1, save_tower, set_up_landings, set_up_tower, shifted,
  skip_to_wednesday, slot_at, times_of, visit_notices_to, visits_to,
}

test "a descent is moved in one step, and stays put if the new time is refused" with scenarios {
  play(() => {
    sam = set_up_tower()
    moved_in(sam, "ann", "501").send(Server.my_hours.reserve(hours_on(3, 9, 10)))
    book(sam, n2, 2, 9, 0)
    (first, later) = (descent_on(n2, 2, 9, 0), descent_on(n2, 2, 9, 15))
    expect sam.send(Server.descents.move(Seen.of(first), descent_on(n2, 3, 9, 0))) fails e
      and e.message == "That descent would pass a home during its private hours."
    expect booked(sam) == [first] and history(sam).is_empty()

    sam.send(Server.descents.move(Seen.of(first), later))
    expect sam.send(Server.descents.call_off(Seen.of(first), "Wind")) fails e
      and e.code == "changed_elsewhere"
    expect booked(sam) == [later]
  })
}

test "a descent that's under way can't be moved whole, or signed off" with scenarios {
  play(() => {
    sam = set_up_tower()
    book(sam, n1, 1, 14, 0)
    seen = Seen.of(descent_on(n1, 1, 14, 0))
    wait(119m)
    expect sam.send(Server.descents.move(seen, descent_on(n1, 2, 9, 0))) fails e
      and e.message == "That descent has started, so it can't be moved whole."
    expect sam.send(Server.descents.sign_off(seen)) fails e
      and e.message == "That descent hasn't ended yet."

    wait(1m)
    sam.send(Server.descents.sign_off(seen))
    expect sam.send(Server.descents.schedule()).past.map(it => copy it.outcome) == [:cleaned]
  })
}

test "a move to the plan that's booked, or to another strip, is refused" with scenarios {
  play(() => {
    sam = set_up_tower()
    plan = book_offer(sam, n2, 3, 9, 0)
    moving = Server.descents.move(Seen.of(plan), each(plan, descent_on(n1, 4, 9, 0)))
    expect sam.send(moving) fails e and e.message == "Choose another time for N2."
    skip_to_wednesday(9, 0)
    expect sam.send(moving) fails e
      and e.message == "That descent has started, so it can't be moved whole."
  })
}

// ## Moving the rest

test "the rest is moved from a stage that's under way, which is done again" with scenarios {
  play(() => {
    sam = set_up_landings()
    (ann, bo) = (moved_in(sam, "ann", "501"), moved_in(sam, "bo", "802"))
    first = book_offer(sam, n2, 3, 9, 0)
    skip_to_wednesday(9, 35)
    second = move_to_offer(sam, first, 4, 8, 0, kept: 1)
    expect times_of(second)
      == ["Wed 3 Mar, 09:00–09:18", "Thu 4 Mar, 08:00–08:24", "Thu 4 Mar, 08:24–08:42"]
    expect visits_to(ann) == ["Thu 4 Mar, 08:12–08:18"]
    expect visit_notices_to(ann) == [("Wed 3 Mar, 09:30–09:36", :moved)]
    expect visits_to(bo) == ["Wed 3 Mar, 09:12–09:18"] and visit_notices_to(bo).is_empty()

    expect booked(sam) == [second] and history(sam) == [(first, :moved)]
    expect slot_at(sam, s1, march(3), 10, 0).obstacle is some(:cradle_busy)
    expect slot_at(sam, s1, march(3), 10, 15).obstacle is none
  })
}

test "a descent needs no time to move from its own stages, but a new one of its strip does"
    with scenarios {
  play(() => {
    sam = set_up_landings()
    var plan = book_offer(sam, n2, 3, 9, 0)
    skip_to_wednesday(9, 35)
    plan = move_to_offer(sam, plan, 4, 8, 0, kept: 1)
    plan = move_to_offer(sam, plan, 3, 9, 45, kept: 1)
    save_tower(sam, Tower { ..landed_tower, minutes_to_move: 31 })
    call_off(sam, plan, "Wind")
    expect slot_at(sam, n2, march(3), 10, 0).obstacle is some(:cradle_busy)
    expect slot_at(sam, n2, march(3), 10, 15).obstacle is none
  })
}

test "the rest can be moved after it has ended, at the new pace, and has a week from then"
    with scenarios {
  play(() => {
    sam = set_up_landings()
    first = book_offer(sam, n2, 3, 9, 0)
    skip_to_wednesday(10, 0)
    save_tower(sam, Tower { ..landed_tower, minutes_per_floor: 10 })
    second = move_to_offer(sam, first, 19, 8, 0, kept: 2)
    expect times_of(second)
      == ["Wed 3 Mar, 09:00–09:18", "Wed 3 Mar, 09:18–09:42", "Fri 19 Mar, 08:00–08:30"]
    expect sam.send(Server.descents.sign_off(Seen.of(second))) fails e
      and e.message == "That descent hasn't ended yet."

    // Weeks after the descent began, its last stage is stopped, and the cradle has to move.
    move_clock(382h + 10m)
    _ = move_to_offer(sam, second, 22, 8, 0, kept: 1)
    expect slot_at(sam, s1, march(19), 8, 30).obstacle is some(:cradle_busy)
    expect slot_at(sam, s1, march(19), 8, 45).obstacle is none
  })
}

test "the rest is moved to the future, after the earlier stages, which can't be altered"
    with scenarios {
  play(() => {
    sam = set_up_landings()
    plan = book_offer(sam, n2, 3, 9, 0)
    expect slot_at(sam, n2, march(3), 9, 15, kept: 1).obstacle is some(:before_kept_stages)
    later = slot_at(sam, n2, march(3), 9, 30, kept: 1).plan else never
    expect sam.send(Server.descents.move(Seen.of(plan), shifted(later, 0, 1), kept: 1)) fails e
      and e.message == "The earlier stages have to keep their times."
    expect sam.send(Server.descents.move(Seen.of(plan), later, kept: 3)) fails e
      and e.message == "That descent has no stage 4."

    thursday = offer(sam, n2, 4, 9, 0)
    skip_to_wednesday(9, 30)
    expect sam.send(Server.descents.move(Seen.of(plan), later, kept: 1)) fails e
      and e.message == "That time has passed."
    expect sam.send(Server.descents.move(Seen.of(plan), thursday)) fails e
      and e.message == "That descent has started, so it can't be moved whole."
    expect booked(sam) == [plan]
  })
}

test "of two moves of the rest and a booking that want one hour, exactly one gets it"
    with scenarios {
  play(() => {
    sam = set_up_landings()
    plan = book_offer(sam, n2, 3, 9, 0)
    other = offer(sam, n1, 4, 9, 0)
    moves = [1, 2].map(kept => slot_at(sam, n2, march(4), 9, 0, kept: kept).plan else never)
    simulate(only: [], () => {
      replies = tasks.map_index(3, i => if i == 0 {
        sam.post_call(Server.descents.book(other))
      } else {
        sam.post_call(Server.descents.move(Seen.of(plan), moves[i - 1], kept: i))
      })

      expect replies.count(reply => reply.status() == 200) == 1
    })
  })
}
