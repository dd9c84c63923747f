import server/scenarios { TestClient }
import ../share/tower { Strip }
import ./main { play }
import ./samples { apartment_id, corner_501, e1, e2, n1, s1, save_tower, set_up_tower, small_tower }

fn numbers(sam: TestClient) -> List<Text> {
  sam.send(Server.apartments.list()).map(it => Text(it.apartment.number))
}

test "an apartment is repeated up the tower, or not added at all" with scenarios {
  play(() => {
    sam = set_up_tower()
    home = Apartment { number: " 803 ", floor: 8, strips: [s1, e2, s1] }
    expect sam.send(Server.apartments.add(home, 10)) == 3
    expect sam.send(Server.apartments.list()).last()?.apartment
      == Apartment { number: "1003", floor: 10, strips: [e2, s1] }

    reaches_802 = Apartment { number: "602", floor: 6, strips: [n1] }
    expect sam.send(Server.apartments.add(reaches_802, 9)) fails e
      and e.message == "There's already an apartment 802."
    expect numbers(sam) == ["501", "802", "803", "903", "1003"]
  })
}

test "an apartment that can't be right is refused, with the reason" with scenarios {
  play(() => {
    sam = set_up_tower()
    home = Apartment { number: "PH a", floor: 9, strips: [n1] }
    west = Strip { side: :west, number: 1 }
    _ = sam.send(Server.apartments.add(home, none))
    mistakes: List<(Apartment, Floor?, Text)> = [
      (Apartment { ..home, number: "phA" }, none, "There's already an apartment phA."),
      (Apartment { ..home, number: "901" }, 11, "The tower has only 10 floors."),
      (Apartment { ..home, number: "901" }, 8, "Enter a floor above the apartment's own."),
      (
        Apartment { ..home, number: "B" },
        10,
        "To be repeated, its number has to start with its floor.",
      ),
      (
        Apartment { ..home, strips: [n1, west] },
        none,
        "The tower doesn't have all of those strips.",
      ),
    ]

    for (mistake, top, message) in mistakes {
      expect sam.send(Server.apartments.add(mistake, top)) fails e and e.message == message
    }
  })
}

test "an apartment isn't removed from a screen that's out of date" with scenarios {
  play(() => {
    sam = set_up_tower()
    (id, moved) = (apartment_id(sam, "501"), Apartment { ..corner_501, strips: [e1] })
    _ = sam.send(Server.apartments.update(id, Edit.of(corner_501, moved)))
    expect sam.send(Server.apartments.remove(id, Seen.of(corner_501))) fails e
      and e.code == "changed_elsewhere"
    sam.send(Server.apartments.remove(id, Seen.of(moved)))
    expect numbers(sam) == ["802"]
  })
}

test "the tower can't shrink from under an apartment" with scenarios {
  play(() => {
    expect save_tower(set_up_tower(), Tower { ..small_tower, floors: 7 }) fails e
      and e.message == "Apartment 802 has windows that the tower would no longer have."
  })
}
