// The notices of visits that were moved or called off, which mustn't bury the real time.
import test_tabs { BrowserTab, css }
import server/scenarios { becomes_true, move_clock }
import ./main { play }
import ./samples {
  book_offer, call_off, changes_told_to, e1, move_rest, moved_in, n2, set_up_tower,
  skip_to_wednesday, start_late,
}

fn shows_next_visit_on_a_phone(tab: BrowserTab) -> Bool {
  tab.resize(390, 664)
  time = tab.bounding_box(css(".visits h2"))
  time.y >= 0.0 and time.y + time.height <= 664.0
}

test "after six late starts, a phone shows the real time and one old one"
    with scenarios, test_tabs {
  play(() => {
    sam = set_up_tower()
    ann = moved_in(sam, "ann", "501")
    var plan = book_offer(sam, n2, 3, 9, 0)
    skip_to_wednesday(8, 50)
    for _ in 0..6 { plan = start_late(sam, plan, 0, 5) }
    tab = ann.open_tab("/")
    expect tab.is_visible("Today, 10:00–10:06") and shows_next_visit_on_a_phone(tab)
    expect tab.texts(css(".change"))
      == ["The visit to your north window (N2) on Wed 3 Mar, 09:55–10:01 was moved."]

    call_off(sam, plan, "Wind")
    expect becomes_true(15s, () => tab.is_visible("No visit is planned"))
    expect tab.texts(css(".change"))
      == ["The visit to your north window (N2) on Wed 3 Mar, 10:00–10:06 was called off: Wind"]
  })
}

test "each strip's notice is for its latest change whose day isn't over" with scenarios {
  play(() => {
    sam = set_up_tower()
    ann = moved_in(sam, "ann", "501")
    wednesday = move_rest(sam, book_offer(sam, n2, 5, 9, 0), 0, 3, 9, 0)
    _ = move_rest(sam, wednesday, 0, 3, 11, 0)
    call_off(sam, book_offer(sam, e1, 2, 9, 0), "Wind")
    expect changes_told_to(ann)
      == [("Tue 2 Mar, 09:30–09:36", :called_off("Wind")), ("Wed 3 Mar, 09:30–09:36", :moved)]

    move_clock(59h)
    expect changes_told_to(ann) == [("Fri 5 Mar, 09:30–09:36", :moved)]
  })
}
