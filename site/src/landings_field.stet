// The tower's landings, which are typed or chosen from a list.
import editing { Draft }
import unicode
import widgets/combobox
import ../../share/tower { Floor, Landings }

table Mistake   | message: Str {
  not_a_landing | "A landing has to be from floor 2 to the top."
  too_many      | "A tower has up to nine landings."
}

// Those that are chosen, and then each other floor in the text, between its commas or spaces.
fn with_typed(chosen: [Floor], typed: Str, floors: Floor) -> Landings {
  var all: List<Floor> = chosen
  for word in unicode.words(typed.replace(",", " ")) {
    floor = word.parse_digits(10) else fail Mistake.not_a_landing
    if floor < 2 or floor > floors { fail Mistake.not_a_landing }
    if not all.has(floor) { all.push(floor) }
  }

  Landings.of(all) else fail Mistake.too_many
}

pub view LandingsField(edit landings: Draft<Landings>, floors: Floor) {
  var typed = ""
  live chosen = (@landings.value() else [])
  live is_full = @chosen.size == 9
  live matches = List
    .filled_by(floors - 1, i => Floor(floors - i))
    .filter(floor => not @is_full and not @chosen.has(floor))
    .filter(floor => "{floor}".starts_with(@typed.trim()))

  fn add(text: Str) {
    @landings.set(with_typed(@chosen, text, floors) catch _ { return })
    @typed = ""
  }

  fn remove(floor: Floor) {
    @landings.set(@chosen.filter(it => it != floor))
    Window.focus("landings")
  }

  <div class="stack landings" form-part={edit @landings}>
    <label for="landings">"Landings"</label>
    // This only hears the keys that the list doesn't use.
    <div
      class="multi-select"
      on.keydown.enter={
        if event.in_text_field and not @typed.is_empty() {
          event.prevent_default()
          add(@typed)
        }
      }
    >
      for floor in @chosen {
        <span class="chip">
          <span>"Floor {floor}"</span>
          <button
            type="button"
            class="chip-remove"
            aria-label="Remove: Floor {floor}"
            on.click={remove(floor)}
          >
            "×"
          </button>
        </span>
      }
      <combobox.Combobox
        id="landings"
        text={@typed}
        options={@matches}
        no_options={
          if @is_full {
            "A tower has up to nine landings."
          } else {
            "Choose a floor from 2 to the top."
          }
        }
        on.input={@typed = value}
        on.pick={add("{value}")}
        on.keydown.backspace={
          if @typed.is_empty() and not event.repeat and @chosen.last() is some(last) {
            remove(last)
          }
        }
      >
        view row(floor) { "Floor {floor}" }
      </combobox.Combobox>
    </div>
    <small class="muted">
      "Up to nine floors where the crew can step off once they've cleaned it, and go on later. They can't change while a descent is booked."
    </small>
  </div>
}
