// Being told of a move out.
import calls { Seen }
import test_tabs { BrowserTab, css }
import server/scenarios { kill, start, wait }
import ./apartments
import ./main { play }
import ./my_hours
import ./people
import ./people { id_of }
import ./samples { apartment_id, corner_501, give_home, hours_on, move_out, moved_in, set_up_tower }

fn notice_of(number: Str, day: Str) -> Text {
  "You were moved out of {number} on {day}, and any private hours that you had reserved ended then."
}

fn notices(tab: BrowserTab) -> List<Text> { tab.texts(css(".moved-out span")) }

test "whoever is moved out is told, until they dismiss it" with scenarios, test_tabs {
  play(() => {
    sam = set_up_tower()
    (ann, bo) = (moved_in(sam, "ann", "802"), moved_in(sam, "bo", "802"))
    if each(true, false) { ann.send(Server.my_hours.reserve(hours_on(3, 9, 10))) }
    move_out(sam, "ann", "802")
    told = [notice_of("802", "Mon 1 Mar")]
    tab = ann.open_tab("/")
    expect tab.is_visible("Where do you live?") and notices(tab) == told

    give_home(sam, "ann", "501")
    kill()
    start([])
    tab.reload()
    expect tab.is_visible("Apartment 501") and notices(tab) == told
    expect notices(bo.open_tab("/")).is_empty() and notices(sam.open_tab("/")).is_empty()

    tab.click("Dismiss")
    expect notices(tab).is_empty() and notices(ann.open_tab("/", browser: "phone")).is_empty()
  })
}

test "a later move out replaces the notice, which outlasts the apartment and a new role"
    with scenarios, test_tabs {
  play(() => {
    sam = set_up_tower()
    ann = moved_in(sam, "ann", "802")
    move_out(sam, "ann", "802")
    give_home(sam, "ann", "501")
    wait(11h)  // It's Tuesday in Dubai, and still Monday in UTC.
    move_out(sam, "ann", "501")
    sam.send(Server.apartments.remove(apartment_id(sam, "501"), Seen.of(corner_501)))
    sam.send(Server.people.set_role(id_of(sam, "ann"), :supervisor))
    wait(24h)
    expect notices(ann.open_tab("/")) == [notice_of("501", "Tue 2 Mar")]
  })
}

test "dismissing one move out doesn't hide a later one" with scenarios, test_tabs {
  play(() => {
    sam = set_up_tower()
    ann = moved_in(sam, "ann", "802")
    move_out(sam, "ann", "802")
    number = each("501", "802")
    give_home(sam, "ann", number)
    tab = ann.open_tab("/")
    tab.set_network(:late_request(2s))
    tab.click("Dismiss")
    move_out(sam, "ann", number)
    wait(10s)
    expect notices(ann.open_tab("/", browser: "phone")) == [notice_of(number, "Mon 1 Mar")]
  })
}
