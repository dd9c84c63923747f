// Being told that a visit was moved or called off.
import calls { Seen }
import random
import test_tabs { BrowserTab, css }
import server/scenarios { TestClient, becomes_true, move_clock, wait }
import ../share/apartment { Apartment }
import ../share/clock
import ../share/descent { Descent, Outcome }
import ../share/tower { Strip, StripCounts, Tower }
import ./descents
import ./main { play }
import ./my_home { Visit, VisitNotice }
import ./server_clock
import ./strips
import ./samples {
  book, book_offer, call_off, corner_501, descent_on, e1, edit_home, give_home, home_shown_to,
  march, move_out, move_to_offer, moved_in, n1, n2, reserve_on_wednesday, save_tower,
  set_up_landings, set_up_tower, skip_to_wednesday, small_tower, start_late, unbroken,
  visit_notices_to, visits_to,
}
import ./apartments

test "a resident is told of a visit that's moved or called off, until its day is over"
    with scenarios, test_tabs {
  play(() => {
    sam = set_up_tower()
    ann = moved_in(sam, "ann", "501")
    for (strip, day) in [(n2, 2), (e1, 3), (n1, 4)] { book(sam, strip, day, 9, 0) }
    sam.send(Server.descents.move(Seen.of(descent_on(n2, 2, 9, 0)), descent_on(n2, 5, 9, 0)))
    for (strip, day) in [(e1, 3), (n1, 4)] {
      sam.send(Server.descents.call_off(Seen.of(descent_on(strip, day, 9, 0)), "High wind"))
    }

    wait(34h)
    tab = ann.open_tab("/")
    expect tab.texts(css(".change")) == [
      "The visit to your north window (N2) on Tue 2 Mar, 09:30–09:36 was moved.",
      "The visit to your east window (E1) on Wed 3 Mar, 09:30–09:36 was called off: High wind",
    ]

    tab.close()
    wait(1h)
    expect ann.open_tab("/").count(css(".change")) == 1
  })
}

test "a resident is told of a calling off until their own visit's day is over" with scenarios {
  play(() => {
    sam = set_up_landings()
    (ann, bo) = (moved_in(sam, "ann", "501"), moved_in(sam, "bo", "802"))
    plan = book_offer(sam, n2, 5, 15, 30)
    move_clock(144h)
    call_off(sam, plan, "Wind")
    expect visit_notices_to(ann) == [("Mon 8 Mar, 08:12–08:18", :called_off("Wind"))]
    expect visit_notices_to(bo).is_empty()
    move_clock(34h + 59m)
    expect visit_notices_to(ann).size == 1
    move_clock(1m)
    expect visit_notices_to(ann).is_empty()
  })
}

test "a calling off is told even to a home whose stage has ended" with scenarios, test_tabs {
  play(() => {
    sam = set_up_landings()
    bo = moved_in(sam, "bo", "802")
    plan = book_offer(sam, n2, 3, 9, 0)
    skip_to_wednesday(9, 50)
    call_off(sam, plan, "Wind")
    expect bo.open_tab("/").texts(css(".change"))
      == ["The visit to your north window (N2) on Wed 3 Mar, 09:12–09:18 was called off: Wind"]
  })
}

test "a resident whose time stays the same isn't told that the descent was moved" with scenarios {
  play(() => {
    sam = set_up_landings()
    (ann, bo) = (moved_in(sam, "ann", "501"), moved_in(sam, "bo", "802"))
    reserve_on_wednesday(ann, (9, 0), (11, 0))
    plan = book_offer(sam, n2, 3, 9, 0)
    _ = move_to_offer(sam, plan, 3, 9, 15)
    expect visit_notices_to(ann).is_empty()
    expect visit_notices_to(bo) == [("Wed 3 Mar, 09:12–09:18", :moved)]
  })
}

test "a visit that's called off and then booked again isn't said to be off" with scenarios {
  play(() => {
    sam = set_up_tower()
    ann = moved_in(sam, "ann", "501")
    book(sam, n2, 2, 9, 0)
    sam.send(Server.descents.call_off(Seen.of(descent_on(n2, 2, 9, 0)), "High wind"))
    book(sam, n2, 2, 9, 0)
    expect visits_to(ann).size == 1 and visit_notices_to(ann).is_empty()
  })
}

test "a resident is only told what last became of a visit that was booked twice" with scenarios {
  play(() => {
    sam = set_up_tower()
    (ann, seen) = (moved_in(sam, "ann", "501"), Seen.of(descent_on(n2, 1, 14, 0)))
    for reason in ["Wind", "Sand"] {
      book(sam, n2, 1, 14, 0)
      sam.send(Server.descents.call_off(seen, reason))
    }

    expect visit_notices_to(ann) == [("Mon 1 Mar, 14:30–14:36", :called_off("Sand"))]

    book(sam, n2, 1, 14, 0)
    wait(2h)
    sam.send(Server.descents.sign_off(seen))
    expect visit_notices_to(ann).is_empty()
  })
}

test "a resident is told what last became of a visit that two plans shared" with scenarios {
  play(() => {
    sam = set_up_landings()
    bo = moved_in(sam, "bo", "802")
    late = move_to_offer(sam, book_offer(sam, n2, 3, 9, 0), 5, 8, 0, kept: 1)
    call_off(sam, move_to_offer(sam, late, 4, 8, 0, kept: 1), "Wind")
    expect visit_notices_to(bo) == [("Wed 3 Mar, 09:12–09:18", :called_off("Wind"))]
  })
}

test "a resident is sent the same whether or not later stages stop or are moved" with scenarios {
  play(() => {
    sam = set_up_landings()
    (ann, bo) = (moved_in(sam, "ann", "501"), moved_in(sam, "bo", "802"))
    unbroken_plan = book_offer(sam, n2, 3, 9, 0)
    sent = bo.send(Server.my_home.standing())
    call_off(sam, unbroken_plan, "Wind")
    reserve_on_wednesday(ann, (9, 0), (11, 0))
    with_a_stop = book_offer(sam, n2, 3, 9, 0)
    expect bo.send(Server.my_home.standing()) == sent
    _ = move_to_offer(sam, with_a_stop, 4, 9, 0, kept: 1)
    expect bo.send(Server.my_home.standing()) == sent
  })
}

test "a floor that was added since isn't told of a descent that was called off" with scenarios {
  play(() => {
    sam = set_up_tower()
    book(sam, n2, 2, 9, 0)
    sam.send(Server.descents.call_off(Seen.of(descent_on(n2, 2, 9, 0)), "Wrong height"))
    save_tower(sam, Tower { ..small_tower, floors: 11 })
    _ = sam.send(Server.apartments.add(Apartment { number: "1101", floor: 11, strips: [n2] }, none))
    expect visit_notices_to(moved_in(sam, "ann", "1101")).is_empty()
  })
}

test "a visit that's signed off shows as a cleaning, and gives no notice"
    with scenarios, test_tabs {
  play(() => {
    sam = set_up_tower()
    book(sam, e1, 1, 14, 0)
    wait(3h)
    sam.send(Server.descents.sign_off(Seen.of(descent_on(e1, 1, 14, 0))))
    tab = moved_in(sam, "ann", "501").open_tab("/")
    expect tab.is_visible("E1: Cleaned today") and tab.count(css(".change")) == 0
  })
}

// ## Old times mustn't bury the real one

fn shows_next_visit_on_a_phone(tab: BrowserTab) -> Bool {
  tab.resize(390, 664)
  time = tab.bounding_box(css(".visits h2"))
  time.y >= 0.0 and time.y + time.height <= 664.0
}

test "after six late starts, a phone shows the real time and one old one"
    with scenarios, test_tabs {
  play(() => {
    sam = set_up_tower()
    ann = moved_in(sam, "ann", "501")
    var plan = book_offer(sam, n2, 3, 9, 0)
    skip_to_wednesday(8, 50)
    for _ in 0..6 { plan = start_late(sam, plan, 0, 5) }
    tab = ann.open_tab("/")
    expect tab.is_visible("Today, 10:00–10:06") and shows_next_visit_on_a_phone(tab)
    expect tab.texts(css(".change"))
      == ["The visit to your north window (N2) on Wed 3 Mar, 09:55–10:01 was moved."]

    call_off(sam, plan, "Wind")
    expect becomes_true(15s, () => tab.is_visible("No visit is planned"))
    expect tab.texts(css(".change"))
      == ["The visit to your north window (N2) on Wed 3 Mar, 10:00–10:06 was called off: Wind"]
  })
}

test "each strip's notice is for its latest change whose day isn't over" with scenarios {
  play(() => {
    sam = set_up_tower()
    ann = moved_in(sam, "ann", "501")
    wednesday = move_to_offer(sam, book_offer(sam, n2, 5, 9, 0), 3, 9, 0)
    _ = move_to_offer(sam, wednesday, 3, 11, 0)
    call_off(sam, book_offer(sam, e1, 2, 9, 0), "Wind")
    expect visit_notices_to(ann)
      == [("Tue 2 Mar, 09:30–09:36", :called_off("Wind")), ("Wed 3 Mar, 09:30–09:36", :moved)]

    move_clock(59h)
    expect visit_notices_to(ann) == [("Fri 5 Mar, 09:30–09:36", :moved)]
  })
}

test "however much a resident has to be told, a phone shows their next visit's time"
    with scenarios, test_tabs {
  set_time_limit(2m)
  play(() => {
    sam = set_up_tower()
    strip_counts = StripCounts { north: 24, east: 24, south: 24, west: 24 }
    tower = Tower { ..small_tower, name: "Wide Tower".repeat(6), strip_counts }
    save_tower(sam, tower)
    ann = moved_in(sam, "ann", "802")
    move_out(sam, "ann", "802")
    give_home(sam, "ann", "501")

    wide = Apartment { ..corner_501, number: "Whole floor", strips: tower.strips()[..each(1, 96)] }
    edit_home(sam, corner_501, wide)
    ann.send(Server.my_home.dismiss_home_edit(Seen.of(home_shown_to(ann).edit_notice else never)))
    edit_home(sam, wide, Apartment { ..wide, floor: 6 })

    for strip in wide.strips {
      plan = unbroken(tower, strip, clock.midnight(march(3)) + 9 * 60)
      sam.send(Server.descents.book(plan))
      call_off(sam, plan, "High wind ".repeat(12))
    }

    _ = book_offer(sam, n1, 4, 9, 0)
    tab = ann.open_tab("/")
    expect tab.count(css(".moved-out, .home-edit, .change")) == 2 + wide.strips.size
    expect tab.is_visible("Thu 4 Mar, 09:24–09:30") and shows_next_visit_on_a_phone(tab)
  })
}

// ## A slow model, which keeps 501's notices in a diary as each change is made

fn visit_to_501(descent: Descent) -> Visit { Visit { strip: descent.strip, span: descent.pass(5) } }

fn latest_for_each_strip(diary: [VisitNotice], now: Int) -> List<VisitNotice> {
  current = diary.filter(it => clock.day_of(it.visit.span.start) >= clock.day_of(now))
  [n2, e1].filter_map(strip => copy current.last_where(it => it.visit.strip == strip))
}

test "a resident has the notices that a slow model gives them" (seed: u64) with scenarios {
  set_time_limit(2m)
  play(() => {
    var rng = random.new(seed), diary = List<VisitNotice>()
    sam = set_up_landings()
    ann = moved_in(sam, "ann", "501")
    for _ in 0..25 {
      move_clock([0m, 0m, 20m, 9h][rng.below(4)])
      strip = [n2, n2, e1][rng.below(3)]
      was = sam.send(Server.strips.details(strip)).booked
      outcome = change_descent(edit rng, sam, strip, was)
      descent = sam.send(Server.strips.details(strip)).booked
      if was is some(it) and descent != was {
        diary.push(VisitNotice { visit: visit_to_501(it), outcome })
      }

      if descent is some(it) { diary.retain(notice => notice.visit != visit_to_501(it)) }

      now = clock.minute_of(sam.send(Server.server_clock.now()))
      home = home_shown_to(ann)
      expect home.changes.sorted_by(it => Int(it.visit.strip.side))
        == latest_for_each_strip(diary, now)
      expect home.changes.is_sorted_by(it => it.visit.span.start)
    }
  })
}

// Returns what becomes of the booked plan, if the change is accepted. It draws from just a few
// times, so that they often come round again.
fn change_descent(
  edit rng: random.Rng,
  sam: TestClient,
  strip: Strip,
  booked: Descent?,
) -> Outcome {
  kept = if booked is none { 0 } else { rng.below(3) }
  week = sam.send(Server.strips.week(strip, none, kept: kept))
  offers = week.flat_map(day => day.slots.filter_map(slot => copy slot.plan))
  plan = offers.get([0, 1, 30, 60][rng.below(4)])
  reply = match (booked, plan, rng.below(4)) {
    (some(seen), _, 0) => {
      call_off(sam, seen, "Wind")
      return :called_off("Wind")
    }
    (some(seen), some(it), 1 | 2) =>
      sam.post_call(Server.descents.move(Seen.of(seen), it, kept: kept))
    (some(seen), _, _) => sam.post_call(Server.descents.start_late(Seen.of(seen), kept, 15))
    (none, _, _) => sam.post_call(Server.descents.book(plan else never))
  }

  expect reply.status() is 200 | 400
  :moved
}
