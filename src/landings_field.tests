// Typing and choosing landings on the Tower screen.
import random
import test_tabs { BrowserTab, css }
import server/scenarios { TestClient, becomes_true, wait }
import ../share/tower { Floor, Tower }
import ./main { play }
import ./samples { n2, offer, save_tower, set_up_landings, set_up_tower, small_tower, times_of }
import ./setup

const is_saved = "The tower has been saved."
const not_a_landing = "A landing has to be from floor 2 to the top."
const too_many = "A tower has up to nine landings."

fn chips(tab: BrowserTab) -> List<Int> {
  tab.texts(css(".landings .chip")).map(chip => {
    chip.replace("Floor", "").replace("×", "").trim().to_int() else panic("not a floor: {chip}")
  })
}

fn saved_landings(sam: TestClient) -> List<Floor> {
  (sam.send(Server.setup.current()) else never).landings.sorted()
}

fn enter(tab: BrowserTab, text: Str) {
  tab.type("Landings", text)
  tab.press_in("Landings", "enter")
}

test "Enter adds the floor that was typed, and not one that begins with it"
    with scenarios, test_tabs {
  play(() => {
    sam = set_up_tower()
    (floors, pace, landing) = each((45, 6, 4), (120, 2, 10))
    save_tower(sam, Tower { ..small_tower, floors, minutes_per_floor: pace })
    tab = sam.open_tab("/tower")
    enter(tab, "{landing}")
    expect chips(tab) == [landing] and tab.value("Landings") == ""
    tab.click("Save tower")
    expect saved_landings(sam) == [landing]

    enter(tab, "1")
    expect chips(tab) == [landing] and saved_landings(sam) == [landing]
    expect tab.texts(css(".field-error")) == [not_a_landing]
  })
}

test "Enter takes a leading zero and spare commas, but no word or other mark"
    with scenarios, test_tabs {
  play(() => {
    sam = set_up_tower()
    tab = sam.open_tab("/tower")
    enter(tab, "08")
    expect chips(tab) == [8]
    for text in ["Floor 4", "4;6"] {
      enter(tab, text)
      expect chips(tab) == [8] and tab.texts(css(".field-error")) == [not_a_landing]
    }

    enter(tab, "4,,6,")
    expect chips(tab) == [8, 4, 6]
    tab.click("Save tower")
    expect saved_landings(sam) == [4, 6, 8]
  })
}

test "a landing can be chosen from the list, by a click or by the arrows"
    with scenarios, test_tabs {
  play(() => {
    sam = set_up_tower()
    save_tower(sam, Tower { ..small_tower, floors: 45 })
    tab = sam.open_tab("/tower")
    tab.type("Landings", "4")
    tab.click(css("[role=option]", text: "Floor 42"))
    tab.type("Landings", "1")
    for key in ["down", "down"] { tab.press(key) }
    active = tab.texts(css("[role=option][aria-selected=true]"))
    tab.press("enter")
    expect chips(tab).size == 2 and chips(tab)[0] == 42 and active == ["Floor {chips(tab)[1]}"]
    tab.click("Save tower")
    expect saved_landings(sam) == chips(tab).sorted()
  })
}

test "landings that are typed are saved, with no Enter" with scenarios, test_tabs {
  play(() => {
    sam = set_up_tower()
    tab = sam.open_tab("/tower")
    tab.type("Landings", each("8, 4", "8 4 8"))
    tab.click("Save tower")
    expect tab.is_visible(is_saved) and chips(tab) == [8, 4] and tab.value("Landings") == ""
    tab.reload()
    expect chips(tab) == [8, 4] and tab.value("Landings") == ""
    expect times_of(offer(sam, n2, 3, 9, 0))
      == ["Wed 3 Mar, 09:00–09:18", "Wed 3 Mar, 09:18–09:42", "Wed 3 Mar, 09:42–10:00"]
  })
}

test "nothing is saved while what's typed can't be a landing" with scenarios, test_tabs {
  play(() => {
    sam = set_up_tower()
    landed = Tower { ..small_tower, landings: [8] }
    save_tower(sam, landed)
    tab = sam.open_tab("/tower")
    tab.type("Name", "Coral Tower")
    tab.type("Landings", each("4, 11", "x"))
    tab.click("Save tower")
    expect tab.texts(css(".field-error")) == [not_a_landing] and not tab.is_visible(is_saved)
    expect sam.send(Server.setup.current()) == landed

    tab.type("Landings", "8")
    tab.click("Save tower")
    expect tab.is_visible(is_saved) and tab.count(css(".field-error")) == 0
    expect sam.send(Server.setup.current()) == Tower { ..landed, name: "Coral Tower" }
  })
}

test "a tenth landing is refused, but not one that's given twice" with scenarios, test_tabs {
  play(() => {
    sam = set_up_tower()
    save_tower(sam, Tower { ..small_tower, floors: 12, landings: [2, 3, 4, 5, 6, 7, 8] })
    tab = sam.open_tab("/tower")
    tab.type("Landings", "9 10 11")
    tab.click("Save tower")
    expect tab.texts(css(".field-error")) == [too_many] and saved_landings(sam).size == 7
    tab.type("Landings", "8 9 12 9")
    tab.click("Save tower")
    expect saved_landings(sam) == [2, 3, 4, 5, 6, 7, 8, 9, 12]
  })
}

test "the landings that are shown can't change while they're being saved"
    with scenarios, test_tabs {
  play(() => {
    sam = set_up_landings()
    tab = sam.open_tab("/tower")
    tab.type("Landings", "2")
    tab.set_network(:late_request(5s))
    tab.click("Save tower")
    tab.click("Remove: Floor 8")
    for key in ["backspace", "5", "down", "enter"] { tab.press_in("Landings", key) }
    wait(6s)
    expect tab.is_visible(is_saved) and chips(tab) == [8, 4, 2] and tab.value("Landings") == ""
    expect saved_landings(sam) == [2, 4, 8]
  })
}

// ## Whatever is typed

// What a supervisor types, and the numbers that they mean by it, or none if it has anything else.
data Entry { text: Text, numbers: List<Int>? }

// Short numbers are common, since they begin longer ones, and so are those at the tower's limits.
fn any_entry(edit rng: random.Rng, floors: Int) -> Entry {
  numbers = List.filled_by([0, 1, 1, 1, 2, 3, 6][rng.below(7)], _ => match rng.below(8) {
    0 => [0, 1, 2, floors, floors + 1][rng.below(5)]
    1..=3 => 2 + rng.below(floors)
    else => 2 + rng.below(min(floors, 12))
  })

  var words = numbers.map(number => Text("{number}"))
  has_slip = rng.below(8) == 0
  if has_slip {
    words.insert(rng.below(words.size + 1), ["x", "2.5", "-3", "2-4"][rng.below(4)])
  }

  text = words.join([",", ", ", " ", " ,  "][rng.below(4)]) + ["", "", " ", ","][rng.below(4)]
  Entry { text, numbers: if has_slip { none } else { numbers } }
}

// The landings that a field with these chips and this entry shows, if a tower can have them.
fn landings_shown(chosen: [Int], entry: Entry, floors: Int) -> List<Int>? {
  var all = (chosen + try entry.numbers).sorted()
  all.dedup()
  if all.size <= 9 and all.all(floor => 2 <= floor <= floors) { all } else { none }
}

fn any_height(edit rng: random.Rng, sam: TestClient) -> Floor {
  floors = Floor([10, 12, 45, 120, 200, 8 + rng.below(193)][rng.below(6)])
  save_tower(sam, Tower { ..small_tower, floors, minutes_per_floor: 1 })
  floors
}

test "Enter adds just what was typed, or nothing" (seed: u64) with scenarios, test_tabs {
  set_time_limit(2m)
  play(() => {
    var rng = random.new(seed)
    sam = set_up_tower()
    floors = any_height(edit rng, sam)
    tab = sam.open_tab("/tower")
    for _ in 0..10 {
      (before, entry) = (chips(tab).sorted(), any_entry(edit rng, floors))
      enter(tab, entry.text)
      expect chips(tab).sorted() == (landings_shown(before, entry, floors) else before)
    }
  })
}

test "the tower is saved with just the landings that the form shows, or isn't saved" (seed: u64)
    with scenarios, test_tabs {
  set_time_limit(2m)
  play(() => {
    var rng = random.new(seed)
    sam = set_up_tower()
    var floors = any_height(edit rng, sam)
    tab = sam.open_tab("/tower")
    for round in 0..6 {
      before = sam.send(Server.setup.current()) else never
      tab.type("Name", "Tower {round}")
      entry = any_entry(edit rng, floors)
      tab.type("Landings", entry.text)
      match rng.below(6) {
        0 => tab.press_in("Landings", "tab")
        1 => tab.press_in("Landings", "escape")
        2 => {
          floors = 10 + rng.below(191)
          tab.type("Floors", "{floors}")
        }
        3 if chips(tab).first() is some(floor) => tab.click("Remove: Floor {floor}")
        else => {}
      }

      expect tab.value("Landings") == entry.text
      shown = landings_shown(chips(tab), entry, floors)
      if rng.below(2) == 0 { tab.click("Save tower") } else { tab.press_in("Name", "enter") }
      expect tab.is_visible(is_saved) == (shown is not none)
      if shown is some(landings) {
        expect saved_landings(sam) == landings
        expect chips(tab).sorted() == landings and tab.value("Landings") == ""
        tab.hover(css("h1"))  // A toast stays while the pointer is on it.
        expect becomes_true(30s, () => not tab.is_visible(is_saved))
      } else {
        expect tab.is_visible(not_a_landing) or tab.is_visible(too_many)
        expect sam.send(Server.setup.current()) == before
      }
    }
  })
}
