// Typing and choosing landings on the Tower screen.
import test_tabs { BrowserTab, css }
import server/scenarios { TestClient }
import ../share/tower { Floor, Tower }
import ./main { play }
import ./samples { save_tower, set_up_tower, small_tower }
import ./setup

fn chips(tab: BrowserTab) -> List<Int> {
  tab.texts(css(".landings .chip")).map(chip => {
    chip.replace("Floor", "").replace("×", "").trim().to_int() else panic("not a floor: {chip}")
  })
}

fn saved_landings(sam: TestClient) -> List<Floor> {
  (sam.send(Server.setup.current()) else never).landings.sorted()
}

fn enter(tab: BrowserTab, text: Str) {
  tab.type("Landings", text)
  tab.press_in("Landings", "enter")
}

test "Enter adds the floor that was typed, and not one that begins with it"
    with scenarios, test_tabs {
  play(() => {
    sam = set_up_tower()
    (floors, pace, landing) = each((45, 6, 4), (120, 2, 10))
    save_tower(sam, Tower { ..small_tower, floors, minutes_per_floor: pace })
    tab = sam.open_tab("/tower")
    enter(tab, "{landing}")
    expect chips(tab) == [landing] and tab.value("Landings") == ""
    tab.click("Save tower")
    expect saved_landings(sam) == [landing]

    enter(tab, "1")
    expect chips(tab) == [landing] and saved_landings(sam) == [landing]
  })
}

test "a landing can be chosen from the list, by a click or by the arrows"
    with scenarios, test_tabs {
  play(() => {
    sam = set_up_tower()
    save_tower(sam, Tower { ..small_tower, floors: 45 })
    tab = sam.open_tab("/tower")
    tab.type("Landings", "4")
    tab.click(css("[role=option]", text: "Floor 42"))
    tab.type("Landings", "1")
    for key in ["down", "down"] { tab.press(key) }
    active = tab.texts(css("[role=option][aria-selected=true]"))
    tab.press("enter")
    expect chips(tab).size == 2 and chips(tab)[0] == 42 and active == ["Floor {chips(tab)[1]}"]
    tab.click("Save tower")
    expect saved_landings(sam) == chips(tab).sorted()
  })
}
