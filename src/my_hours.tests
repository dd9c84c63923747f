import time { Date }
import server/scenarios { kill, start, wait }
import ../share/clock { clock_time }
import ./account { joined }
import ./main { play }
import ./people { id_of }
import ./residents
import ./samples { apartment_id, every_week, hours_on, march, move_out, moved_in, set_up_tower }

test "hours are listed soonest first, until they're over or released" with scenarios {
  play(() => {
    ann = moved_in(set_up_tower(), "ann", "501")
    (today, tomorrow, fridays) =
      (hours_on(1, 12, 14), hours_on(2, 9, 10), every_week([:friday], 8, 9))
    for hours in [fridays, tomorrow, today] { ann.send(Server.my_hours.reserve(hours)) }
    expect ann.send(Server.my_hours.list()) == [today, tomorrow, fridays]

    wait(1h)
    ann.send(Server.my_hours.release(fridays))
    expect ann.send(Server.my_hours.list()) == [tomorrow]
  })
}

test "hours that mean nothing are refused, with the reason" with scenarios {
  play(() => {
    ann = moved_in(set_up_tower(), "ann", "501")
    ann.send(Server.my_hours.reserve(hours_on(2, 9, 10)))
    no_days = "None of those weekdays falls between those dates."
    mistakes: List<(PrivateHours, Text)> = [
      (hours_on(1, 9, 13), "Those hours have already passed."),
      (hours_on(2, 9, 10), "You've already reserved those hours."),
      (PrivateHours { ..every_week([:friday], 8, 9), last_day: march(4) }, no_days),
      (PrivateHours { ..hours_on(9, 8, 9), last_day: march(2) }, no_days),
    ]

    for (hours, message) in mistakes {
      expect ann.send(Server.my_hours.reserve(hours)) fails e and e.message == message
    }
  })
}

test "a resident has up to 50 reservations, on any date that there is" with scenarios {
  play(() => {
    ann = moved_in(set_up_tower(), "ann", "501")
    for year in 9950..=9999 {
      day = Date.of(year, 12, 31) else never
      ann.send(Server.my_hours.reserve(PrivateHours.once(day, clock_time(23), clock_time(1))))
    }

    expect ann.send(Server.my_hours.reserve(hours_on(2, 9, 10))) fails e
      and e.message == "You have 50 reservations. Release one to add another."
  })
}

test "nobody else sees or releases your hours, even in the same home" with scenarios {
  play(() => {
    sam = set_up_tower()
    (ann, bo) = (moved_in(sam, "ann", "501"), moved_in(sam, "bo", each("501", "802")))
    ann.send(Server.my_hours.reserve(hours_on(2, 9, 10)))
    bo.send(Server.my_hours.release(hours_on(2, 9, 10)))
    expect bo.send(Server.my_hours.list()).is_empty()
    expect ann.send(Server.my_hours.list()).size == 1
    for outsider in [sam, joined("cy")] {
      expect outsider.send(Server.my_hours.reserve(hours_on(2, 9, 10))) fails e
        and e.kind is :forbidden
    }
  })
}

test "hours last through a restart, and end when their resident moves out" with scenarios {
  play(() => {
    sam = set_up_tower()
    ann = moved_in(sam, "ann", "501")
    ann.send(Server.my_hours.reserve(hours_on(2, 9, 10)))
    kill()
    start([])
    expect ann.send(Server.my_hours.list()) == [hours_on(2, 9, 10)]

    move_out(sam, "ann", "501")
    sam.send(Server.residents.move_in(id_of(sam, "ann"), apartment_id(sam, "501")))
    expect ann.send(Server.my_hours.list()).is_empty()
  })
}
