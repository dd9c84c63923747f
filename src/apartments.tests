import test_tabs { css }
import server/scenarios { TestClient }
import ../share/tower { Strip }
import ./main { play }
import ./my_hours
import ./samples {
  apartment_id, book, corner_501, e1, e2, edit_home, flat_802, hours_on, moved_in, n1, n2, s1,
  save_tower, set_up_tower, small_tower,
}

fn numbers(sam: TestClient) -> List<Text> {
  sam.send(Server.apartments.list()).map(it => Text(it.apartment.number))
}

test "an apartment is repeated up the tower, or not added at all" with scenarios {
  play(() => {
    sam = set_up_tower()
    home = Apartment { number: " 803 ", floor: 8, strips: [s1, e2, s1] }
    expect sam.send(Server.apartments.add(home, 10)) == 3
    expect sam.send(Server.apartments.list()).last()?.apartment
      == Apartment { number: "1003", floor: 10, strips: [e2, s1] }

    reaches_802 = Apartment { number: "602", floor: 6, strips: [n1] }
    expect sam.send(Server.apartments.add(reaches_802, 9)) fails e
      and e.message == "There's already an apartment 802."
    expect numbers(sam) == ["501", "802", "803", "903", "1003"]
  })
}

test "a home that's given three strips is listed with all three, and private on each"
    with scenarios {
  play(() => {
    sam = set_up_tower()
    wider = Apartment { ..corner_501, strips: [n1, n2, e1] }
    edit_home(sam, corner_501, wider)
    expect sam.send(Server.apartments.list()).map(it => copy it.apartment) == [wider, flat_802]

    moved_in(sam, "ann", "501").send(Server.my_hours.reserve(hours_on(3, 9, 11)))
    for strip in wider.strips {
      expect book(sam, strip, 3, 9, 0) fails e and e.message.contains("during its private hours")
    }

    book(sam, e2, 3, 9, 0)
  })
}

test "an apartment that can't be right is refused, with the reason" with scenarios {
  play(() => {
    sam = set_up_tower()
    home = Apartment { number: "PH a", floor: 9, strips: [n1] }
    west = Strip { side: :west, number: 1 }
    _ = sam.send(Server.apartments.add(home, none))
    mistakes: List<(Apartment, Floor?, Text)> = [
      (Apartment { ..home, number: "phA" }, none, "There's already an apartment phA."),
      (Apartment { ..home, number: "PH\u{a0}a" }, none, "There's already an apartment PH\u{a0}a."),
      (Apartment { ..home, number: "901" }, 11, "The tower has only 10 floors."),
      (Apartment { ..home, number: "901" }, 8, "Enter a floor above the apartment's own."),
      (
        Apartment { ..home, number: "B" },
        10,
        "To be repeated, its number has to start with its floor.",
      ),
      (
        Apartment { ..home, strips: [n1, west] },
        none,
        "The tower doesn't have all of those strips.",
      ),
    ]

    for (mistake, top, message) in mistakes {
      expect sam.send(Server.apartments.add(mistake, top)) fails e and e.message == message
    }
  })
}

test "an apartment isn't removed from a screen that's out of date" with scenarios {
  play(() => {
    sam = set_up_tower()
    (id, moved) = (apartment_id(sam, "501"), Apartment { ..corner_501, strips: [e1] })
    edit_home(sam, corner_501, moved)
    expect sam.send(Server.apartments.remove(id, Seen.of(corner_501))) fails e
      and e.code == "changed_elsewhere"
    sam.send(Server.apartments.remove(id, Seen.of(moved)))
    expect numbers(sam) == ["802"]
  })
}

test "the tower can't shrink from under an apartment" with scenarios {
  play(() => {
    expect save_tower(set_up_tower(), Tower { ..small_tower, floors: 7 }) fails e
      and e.message == "Apartment 802 has windows that the tower would no longer have."
  })
}

// ## Through the page

test "a supervisor adds a column of corner apartments, edits one and removes one"
    with scenarios, test_tabs {
  play(() => {
    tab = set_up_tower().open_tab("/apartments")
    tab.click("Add apartments")
    tab.type("Number", "903")
    tab.type("Floor", "9")
    tab.type("Repeat up to floor", "10")
    tab.click("Add")
    expect tab.is_visible("Choose at least one strip.")
    for strip in ["S1", "E2"] { tab.click(strip) }
    tab.click("Add")
    expect tab.is_visible("Added 2 apartments.")

    tab.click("Edit 903")
    tab.click("S1")
    tab.click("Save")
    tab.click("Edit 802")
    tab.click("Remove")
    tab.click("Remove it")
    expect tab.texts(css("tbody td:nth-child(-n+3)"))
      == ["501", "5", "N2, E1 Corner", "903", "9", "E2", "1003", "10", "E2, S1 Corner"]
  })
}

test "the forms send every strip that's ticked" with scenarios, test_tabs {
  play(() => {
    tab = set_up_tower().open_tab("/apartments")
    tab.click("Add apartments")
    tab.type("Number", "PH")
    tab.type("Floor", "10")
    for strip in ["S1", "E2", "E1", "N2", "N1"] { tab.click(strip) }
    tab.click("Add")
    tab.click("Edit 501")
    tab.type("Floor", "4")
    for strip in ["N1", "S1"] { tab.click(strip) }
    tab.click("Save")
    expect tab.texts(css("tbody td:nth-child(-n+3)")) == [
      "501",
      "4",
      "N1, N2, E1, S1 Corner",
      "802",
      "8",
      "N1, N2",
      "PH",
      "10",
      "N1, N2, E1, E2, S1 Corner",
    ]
  })
}
