// Typing and choosing landings on the Tower screen.
import random
import test_tabs { BrowserTab, css }
import server/scenarios { TestClient }
import ../share/tower { Floor, Tower }
import ./main { play }
import ./samples { save_tower, set_up_tower, small_tower }
import ./setup

fn chips(tab: BrowserTab) -> List<Int> {
  tab.texts(css(".landings .chip")).map(chip => {
    chip.replace("Floor", "").replace("×", "").trim().to_int() else panic("not a floor: {chip}")
  })
}

fn saved_landings(sam: TestClient) -> List<Floor> {
  (sam.send(Server.setup.current()) else never).landings.sorted()
}

fn enter(tab: BrowserTab, text: Str) {
  tab.type("Landings", text)
  tab.press_in("Landings", "enter")
}

test "Enter adds the floor that was typed, and not one that begins with it"
    with scenarios, test_tabs {
  play(() => {
    sam = set_up_tower()
    (floors, pace, landing) = each((45, 6, 4), (120, 2, 10))
    save_tower(sam, Tower { ..small_tower, floors, minutes_per_floor: pace })
    tab = sam.open_tab("/tower")
    enter(tab, "{landing}")
    expect chips(tab) == [landing] and tab.value("Landings") == ""
    tab.click("Save tower")
    expect saved_landings(sam) == [landing]

    enter(tab, "1")
    expect chips(tab) == [landing] and saved_landings(sam) == [landing]
  })
}

test "a landing can be chosen from the list, by a click or by the arrows"
    with scenarios, test_tabs {
  play(() => {
    sam = set_up_tower()
    save_tower(sam, Tower { ..small_tower, floors: 45 })
    tab = sam.open_tab("/tower")
    tab.type("Landings", "4")
    tab.click(css("[role=option]", text: "Floor 42"))
    tab.type("Landings", "1")
    for key in ["down", "down"] { tab.press(key) }
    active = tab.texts(css("[role=option][aria-selected=true]"))
    tab.press("enter")
    expect chips(tab).size == 2 and chips(tab)[0] == 42 and active == ["Floor {chips(tab)[1]}"]
    tab.click("Save tower")
    expect saved_landings(sam) == chips(tab).sorted()
  })
}

// ## Whatever is typed

// What a supervisor types, and the numbers that they mean by it, or none if it has anything else.
data Entry { text: Text, numbers: List<Int>? }

// Short numbers are common, since they begin longer ones, and so are those at the tower's limits.
fn any_entry(edit rng: random.Rng, floors: Int) -> Entry {
  numbers = List.filled_by([0, 1, 1, 1, 2, 3, 6][rng.below(7)], _ => match rng.below(8) {
    0 => [0, 1, 2, floors, floors + 1][rng.below(5)]
    1..=3 => 2 + rng.below(floors)
    else => 2 + rng.below(min(floors, 12))
  })

  var words = numbers.map(number => Text("{number}"))
  has_slip = rng.below(8) == 0
  if has_slip {
    words.insert(rng.below(words.size + 1), ["x", "2.5", "-3", "2-4"][rng.below(4)])
  }

  text = words.join([",", ", ", " ", " ,  "][rng.below(4)]) + ["", "", " ", ","][rng.below(4)]
  Entry { text, numbers: if has_slip { none } else { numbers } }
}

// The landings that a field with these chips and this entry shows, if a tower can have them.
fn landings_shown(chosen: [Int], entry: Entry, floors: Int) -> List<Int>? {
  var all = (chosen + try entry.numbers).sorted()
  all.dedup()
  if all.size <= 9 and all.all(floor => 2 <= floor <= floors) { all } else { none }
}

fn any_height(edit rng: random.Rng, sam: TestClient) -> Floor {
  floors = Floor([10, 12, 45, 120, 200, 8 + rng.below(193)][rng.below(6)])
  save_tower(sam, Tower { ..small_tower, floors, minutes_per_floor: 1 })
  floors
}

test "Enter adds just what was typed, or nothing" (seed: u64) with scenarios, test_tabs {
  set_time_limit(2m)
  play(() => {
    var rng = random.new(seed)
    sam = set_up_tower()
    floors = any_height(edit rng, sam)
    tab = sam.open_tab("/tower")
    for _ in 0..10 {
      (before, entry) = (chips(tab).sorted(), any_entry(edit rng, floors))
      enter(tab, entry.text)
      expect chips(tab).sorted() == (landings_shown(before, entry, floors) else before)
    }
  })
}
