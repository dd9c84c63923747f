// Being told that a home's floor or strips have changed.
import calls { Edit }
import test_tabs { BrowserTab, css }
import server/scenarios { TestClient, kill, start }
import ../share/apartment { Apartment }
import ./apartments
import ./main { play }
import ./my_hours
import ./samples { apartment_id, corner_501, hours_on, moved_in, n2, set_up_tower }

const north_501 = Apartment { ..corner_501, strips: [n2] }

fn edit_home(sam: TestClient, was: Apartment, home: Apartment) {
  _ = sam.send(Server.apartments.update(apartment_id(sam, was.number), Edit.of(was, home)))
}

fn notice_of(day: Str, windows: Str) -> Text {
  "Your home's floor or windows were changed on {day}. It had been {windows}. Your private hours cover only the windows that you have now."
}

fn notices(tab: BrowserTab) -> List<Text> { tab.texts(css(".home-edit span")) }

test "everyone in a home that loses a strip is told, until they dismiss it"
    with scenarios, test_tabs {
  play(() => {
    sam = set_up_tower()
    (ann, cy) = (moved_in(sam, "ann", "501"), moved_in(sam, "cy", "501"))
    bo = moved_in(sam, "bo", "802")
    ann.send(Server.my_hours.reserve(hours_on(4, 8, 16)))
    edit_home(sam, corner_501, north_501)
    told = [notice_of("Mon 1 Mar", "floor 5 with N2 and E1")]
    (first, second) = (ann.open_tab("/", browser: "ann"), cy.open_tab("/", browser: "cy"))
    expect notices(first) == told and notices(second) == told
    expect notices(bo.open_tab("/", browser: "bo")).is_empty()

    first.click("Dismiss")
    expect notices(first).is_empty() and ann.send(Server.my_hours.list()) == [hours_on(4, 8, 16)]
    kill()
    start([])
    for tab in [first, second] { tab.reload() }
    expect notices(first).is_empty() and notices(second) == told
  })
}
