import test_tabs { css }
import server/scenarios { becomes_true, wait }
import ../share/apartment { Apartment }
import ./account { joined }
import ./main { play }
import ./people
import ./people { id_of, invited }
import ./samples {
  apartment_id, corner_501, edit_home, flat_802, give_home, move_out, moved_in, set_up_tower,
}
import ./apartments
import ./my_home

test "a newcomer waits, and sees their home once a supervisor confirms it"
    with scenarios, test_tabs {
  play(() => {
    (sam, tab) = (set_up_tower(), joined("ann").open_tab("/"))
    tab.type("Apartment number", "50 1")
    tab.click("Ask the supervisor")
    expect tab.is_visible("Waiting for the supervisor to confirm that you live in 50 1.")

    [request] = sam.send(Server.residents.requests()) else never
    sam.send(Server.residents.confirm(Seen.of(request)))
    expect becomes_true(15s, () => tab.is_visible("Apartment 501"))
    expect sam.send(Server.residents.requests()).is_empty()
  })
}

test "nobody moves themselves in, or is moved into two apartments" with scenarios {
  play(() => {
    sam = set_up_tower()
    ann = moved_in(sam, "ann", "501")
    second_home = Server.residents.move_in(id_of(sam, "ann"), apartment_id(sam, "802"))
    expect ann.send(second_home) fails e and e.kind is :forbidden
    expect ann.send(Server.residents.ask_to_move_in("802")) fails e and e.kind is :forbidden
    expect sam.send(second_home) fails e
      and e.message == "ann has already been moved into an apartment."
    expect move_out(sam, "ann", "802") fails e and e.code == "changed_elsewhere"
  })
}

test "a supervisor can't also be a resident, whichever comes first" with scenarios {
  play(() => {
    sam = set_up_tower()
    _ = (moved_in(sam, "ann", "501"), invited("bo", :supervisor))
    expect give_home(sam, "bo", "802") fails e
      and e.message.starts_with("A supervisor can't also be a resident")
    expect sam.send(Server.people.set_role(id_of(sam, "ann"), each(:supervisor, :admin))) fails e
      and e.message.starts_with("A supervisor can't also be a resident")
  })
}

test "an apartment is only removed once it's empty" with scenarios {
  play(() => {
    sam = set_up_tower()
    ann = moved_in(sam, "ann", "501")
    removal = Server.apartments.remove(apartment_id(sam, "501"), Seen.of(corner_501))
    expect sam.send(removal) fails e and e.message == "Move its residents out first."
    move_out(sam, "ann", "501")
    sam.send(removal)
    expect ann.send(Server.my_home.standing()) is :newcomer(none)
  })
}

test "a supervisor answers requests, and moves people in and out" with scenarios, test_tabs {
  play(() => {
    sam = set_up_tower()
    joined("ann").send(Server.residents.ask_to_move_in("802"))
    joined("bo").send(Server.residents.ask_to_move_in("999"))
    tab = sam.open_tab("/people")
    expect tab.has_text(css(".requests"), "bo@example.com · No apartment has that number.")
    expect tab.texts(css("nav .waiting")) == ["2 waiting"]
    tab.click("Confirm ann@example.com")
    tab.click("Decline bo@example.com")
    expect not tab.is_visible("Waiting to be moved in")

    tab.click("Manage bo@example.com")
    tab.click("Move in")
    tab.type("Their apartment", "501")
    tab.click("Move them in")
    expect tab.texts(css("tbody td:nth-child(-n+2)")) == ["Admin", "", "ann", "802", "bo", "501"]

    tab.click("Manage ann@example.com")
    tab.click("Move out")
    tab.click("Move them out")
    expect tab.texts(css("tbody td:nth-child(2)")) == ["", "", "501"]
  })
}

test "a newcomer isn't moved into a number that they've just corrected" with scenarios, test_tabs {
  play(() => {
    (sam, ann) = (set_up_tower(), joined("ann"))
    ann.send(Server.residents.ask_to_move_in("802"))
    tab = sam.open_tab("/people")
    tab.set_network(:late_request(1s))
    tab.click("Confirm ann@example.com")
    ann.send(Server.residents.ask_to_move_in("501"))
    wait(10s)
    expect ann.send(Server.my_home.standing()) is :newcomer(some("501"))
  })
}

type Meanwhile = corrected | declined | renumbered

test "no answer is saved for a request that has changed since it was shown"
    with scenarios, test_tabs {
  set_time_limit(2m)
  play(() => {
    (sam, ann) = (set_up_tower(), joined("ann"))
    ann.send(Server.residents.ask_to_move_in("802"))
    (tab, colleague) = (sam.open_tab("/people"), sam.open_tab("/people", browser: "office"))
    button = "{each("Confirm", "Decline")} ann@example.com"

    // The press is either on its way, or comes just after the screen has changed.
    (change, is_on_its_way) = each(
      (Meanwhile.corrected, false),
      (Meanwhile.corrected, true),
      (Meanwhile.declined, true),
      (Meanwhile.renumbered, true),
    )

    if is_on_its_way {
      tab.set_network(:late_request(1500ms))
      tab.click(button)
    }

    match change {
      :corrected => ann.send(Server.residents.ask_to_move_in("501"))
      :declined => colleague.click("Decline ann@example.com")
      :renumbered => edit_home(sam, flat_802, Apartment { ..flat_802, number: "803" })
    }

    standing = ann.send(Server.my_home.standing())
    if not is_on_its_way {
      expect becomes_true(15s, () => tab.has_text(css(".requests"), "they live in 501"))
      tab.click(button)
    }

    wait(10s)
    expect standing is :newcomer(_) and ann.send(Server.my_home.standing()) == standing
  })
}

test "an invitation can be withdrawn, whether its guest lives in the tower or was moved out"
    with scenarios {
  play(() => {
    sam = set_up_tower()
    sam.send(Server.people.invite("ann", "ann@example.com", :resident))
    give_home(sam, "ann", "802")
    if each(true, false) { move_out(sam, "ann", "802") }
    sam.send(Server.people.withdraw(id_of(sam, "ann")))
    expect sam.send(Server.people.list()).size == 1
  })
}
