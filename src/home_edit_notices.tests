// Being told that a home's floor or strips have changed.
import calls { Edit, Seen }
import tasks
import test_tabs { BrowserTab, css }
import server/scenarios { TestClient, kill, move_clock, start, wait }
import ../share/apartment { Apartment }
import ./apartments
import ./main { play }
import ./my_home
import ./my_hours
import ./samples {
  apartment_id, book, book_offer, corner_501, e1, edit_home, give_home, home_shown_to, hours_on,
  move_out, moved_in, n1, n2, set_up_landings, set_up_tower, visit_notices_to, visits_to,
}
import ./state { HomeEdit }

const north_501 = Apartment { ..corner_501, strips: [n2] }

fn notice_of(day: Str, windows: Str) -> Text {
  "Your home's floor or windows were changed on {day}. It had been {windows}. Your private hours cover only the windows that you have now."
}

fn notices(tab: BrowserTab) -> List<Text> { tab.texts(css(".home-edit span")) }

test "everyone in a home that loses a strip is told, until they dismiss it"
    with scenarios, test_tabs {
  play(() => {
    sam = set_up_tower()
    (ann, cy) = (moved_in(sam, "ann", "501"), moved_in(sam, "cy", "501"))
    bo = moved_in(sam, "bo", "802")
    ann.send(Server.my_hours.reserve(hours_on(4, 8, 16)))
    edit_home(sam, corner_501, north_501)
    told = [notice_of("Mon 1 Mar", "floor 5 with N2 and E1")]
    (first, second) = (ann.open_tab("/", browser: "ann"), cy.open_tab("/", browser: "cy"))
    expect notices(first) == told and notices(second) == told
    expect notices(bo.open_tab("/", browser: "bo")).is_empty()

    first.click("Dismiss")
    expect notices(first).is_empty() and ann.send(Server.my_hours.list()) == [hours_on(4, 8, 16)]
    kill()
    start([])
    for tab in [first, second] { tab.reload() }
    expect notices(first).is_empty() and notices(second) == told
  })
}

fn sent_to(resident: TestClient) -> HomeEdit? { copy home_shown_to(resident).edit_notice }

fn dismiss(resident: TestClient, notice: HomeEdit?) {
  resident.send(Server.my_home.dismiss_home_edit(Seen.of(notice else never)))
}

test "one notice has the latest day, and the windows from before what wasn't dismissed"
    with scenarios, test_tabs {
  play(() => {
    sam = set_up_tower()
    (ann, cy) = (moved_in(sam, "ann", "501"), moved_in(sam, "cy", "501"))
    edit_home(sam, corner_501, north_501)
    mondays = sent_to(cy)
    dismiss(ann, sent_to(ann))
    wait(11h)  // It's Tuesday in Dubai, and still Monday in UTC.
    higher = Apartment { ..north_501, floor: 7 }
    edit_home(sam, north_501, higher)
    expect dismiss(cy, mondays) fails e and e.code == "changed_elsewhere"
    (first, second) = (ann.open_tab("/", browser: "ann"), cy.open_tab("/", browser: "cy"))
    expect notices(first) == [notice_of("Tue 2 Mar", "floor 5 with N2")]
    expect notices(second) == [notice_of("Tue 2 Mar", "floor 5 with N2 and E1")]

    for tab in [first, second] { tab.click("Dismiss") }
    edit_home(sam, higher, Apartment { ..higher, number: "701" })
    expect sent_to(ann) is none and sent_to(cy) is none
  })
}

test "the notice stays if the home is put back or renumbered, and goes with a move out"
    with scenarios {
  play(() => {
    sam = set_up_tower()
    ann = moved_in(sam, "ann", "501")
    edit_home(sam, corner_501, north_501)
    edit_home(sam, north_501, corner_501)
    told = sent_to(ann)
    expect told?.strips == corner_501.strips
    edit_home(sam, corner_501, Apartment { number: "5A", floor: 5, strips: [e1, n2, e1] })
    expect sent_to(ann) == told and sent_to(moved_in(sam, "cy", "5A")) is none

    move_out(sam, "ann", "5A")
    give_home(sam, "ann", each("5A", "802"))
    expect sent_to(ann) is none
  })
}

test "a new floor gives a new visit, and no notice that the old one was moved"
    with scenarios, test_tabs {
  play(() => {
    sam = set_up_landings()
    ann = moved_in(sam, "ann", "501")
    _ = book_offer(sam, n2, 3, 9, 0)
    edit_home(sam, corner_501, Apartment { ..corner_501, floor: 7 })
    expect visits_to(ann) == ["Wed 3 Mar, 09:18–09:24"] and visit_notices_to(ann).is_empty()
    expect notices(ann.open_tab("/")) == [notice_of("Mon 1 Mar", "floor 5 with N2 and E1")]
  })
}

test "of this notice and one of a move out, dismissing either leaves the other"
    with scenarios, test_tabs {
  play(() => {
    sam = set_up_landings()
    ann = moved_in(sam, "ann", "802")
    move_out(sam, "ann", "802")
    give_home(sam, "ann", "501")
    edit_home(sam, corner_501, north_501)
    (dismissed, left) = each((".moved-out", ".home-edit"), (".home-edit", ".moved-out"))
    tab = ann.open_tab("/")
    expect tab.count(css(dismissed)) == 1 and tab.count(css(left)) == 1
    tab.click(css("{dismissed} button"))
    expect tab.count(css(dismissed)) == 0 and tab.count(css(left)) == 1
    tab.reload()
    expect tab.count(css(dismissed)) == 0 and tab.count(css(left)) == 1
  })
}

test "an edit that's refused tells nobody" with scenarios {
  play(() => {
    sam = set_up_tower()
    ann = moved_in(sam, "ann", "501")
    ann.send(Server.my_hours.reserve(hours_on(2, 9, 10)))
    book(sam, n1, 2, 9, 0)
    expect edit_home(sam, corner_501, Apartment { ..corner_501, strips: [n1] }) fails _
    expect sent_to(ann) is none
  })
}

test "a dismissal doesn't hide a later change that has the same time" with scenarios {
  play(() => {
    sam = set_up_tower()
    ann = moved_in(sam, "ann", "501")
    edit_home(sam, corner_501, north_501)
    seen = sent_to(ann)
    move_clock(-30s)  // The store's clock stands still until it has caught up.
    edit_home(sam, north_501, Apartment { ..north_501, floor: 7 })
    expect sent_to(ann)?.at == seen?.at
    expect dismiss(ann, seen) fails e and e.code == "changed_elsewhere"
  })
}

test "of a dismissal and a change that arrive together, the change is still told" with scenarios {
  play(() => {
    sam = set_up_tower()
    ann = moved_in(sam, "ann", "501")
    edit_home(sam, corner_501, north_501)
    dismissing = Server.my_home.dismiss_home_edit(Seen.of(sent_to(ann) else never))
    change = Edit.of(north_501, Apartment { ..north_501, floor: 7 })
    (editing, first) = (Server.apartments.update(apartment_id(sam, "501"), change), each(0, 1))
    simulate(only: [], () => {
      replies = tasks.map_index(2, i => {
        if i == first { ann.post_call(dismissing) } else { sam.post_call(editing) }
      })

      unseen = if replies[first].status() == 200 { north_501 } else { corner_501 }
      expect replies[1 - first].status() == 200 and sent_to(ann)?.strips == unseen.strips
    })
  })
}
