import test_tabs { css }
import server/scenarios
import ../share/tower { StripCounts }
import ./account { joined, signed_in }
import ./main { play }
import ./samples { save_tower, set_up_tower, small_tower }

test "a supervisor sets up the tower, and sees how long a descent takes" with scenarios, test_tabs {
  play(() => {
    sam = signed_in("admin")
    tab = sam.open_tab("/tower")
    tab.type("Name", "Pearl Tower")
    tab.type("Floors", "32")
    tab.type("Minutes per floor", "5")
    tab.type("West", "0")
    tab.type("Work starts", "06:30")
    tab.click("Sat")
    expect tab.has_text(css("main"), "A descent takes 2 h 40 min.")
    tab.click("Save tower")

    saved = sam.send(Server.setup.current()) else never
    expect (saved.name, saved.floors, saved.strips().size) == ("Pearl Tower", 32, 16)
    expect saved.workdays.size == 5 and saved.workday_minutes() == 630
  })
}

test "a tower that couldn't be cleaned is refused" with scenarios, test_tabs {
  play(() => {
    sam = set_up_tower()
    tab = sam.open_tab("/tower")
    tab.type("Work ends", "08:59")
    tab.click("Save tower")
    expect tab.is_visible("A descent takes 1 h, so the day has to be longer.")

    strip_counts = StripCounts { north: 0, east: 0, south: 0, west: 0 }
    expect save_tower(sam, Tower { ..small_tower, strip_counts }) fails e
      and e.message == "Give at least one side a strip of windows."
  })
}

test "a change to the tower doesn't undo one that it hadn't seen" with scenarios {
  play(() => {
    sam = set_up_tower()
    save_tower(sam, Tower { ..small_tower, floors: 12 })
    late = Edit.of(some(small_tower), some(Tower { ..small_tower, name: "Opal Tower" }))
    expect sam.send(Server.setup.save(late)) fails e and e.code == "changed_elsewhere"
    expect joined("ann").send(Server.setup.save(late)) fails e and e.kind is :forbidden
  })
}
