// The tower's landings, which are typed or chosen from a list.
import calls
import editing { Draft }
import unicode
import widgets/combobox
import ../../share/tower {
  Floor, Landings, can_be_landing, most_landings, most_landings_in_words, not_a_landing,
}

const too_many = "A tower has up to {most_landings_in_words} landings."

// Those that are chosen, and then each other floor in the text, between its commas or spaces.
pub fn with_typed(chosen: [Floor], typed: Str, floors: Floor) -> Landings {
  var all: List<Floor> = chosen
  for word in unicode.words(typed.replace(",", " ")) {
    floor = word.parse_digits(10) else fail refusal(not_a_landing)
    if not can_be_landing(floor, floors) { fail refusal(not_a_landing) }
    if not all.has(floor) { all.push(floor) }
  }

  Landings.of(all) else fail refusal(too_many)
}

fn refusal(message: Str) -> calls.CallError { calls.invalid(message, field: "typed_landings") }

// The draft doesn't have what's `typed`, so the form has to add that before it's sent.
pub view LandingsField(edit landings: Draft<Landings>, edit typed: Text, floors: Floor) {
  live chosen = (@landings.value() else [])
  live is_full = @chosen.size == most_landings
  live matches = List
    .filled_by(floors, i => Floor(floors - i))
    .filter(floor => can_be_landing(floor, floors) and not @is_full and not @chosen.has(floor))
    .filter(floor => "{floor}".starts_with(@typed.trim()))

  fn add(text: Str) {
    @landings.set(with_typed(@chosen, text, floors))
    @typed = ""
  }

  fn remove(floor: Floor) {
    @landings.set(@chosen.filter(it => it != floor))
    Window.focus("landings")
  }

  <div class="stack landings" form-part={edit @landings}>
    <label for="landings">"Landings"</label>
    <fieldset name="typed_landings">
      // This only hears the keys that the list doesn't use.
      <div
        class="multi-select"
        on.keydown.enter={
          if event.in_text_field and not @typed.is_empty() {
            // After a mistake, Enter goes on to the form, which says what's wrong.
            add(@typed) catch _ { return }
            event.prevent_default()
          }
        }
      >
        for floor in @chosen {
          <span class="chip">
            <span>"Floor {floor}"</span>
            <button
              type="button"
              class="chip-remove"
              aria-label="Remove: Floor {floor}"
              on.click={remove(floor)}
            >
              "×"
            </button>
          </span>
        }
        <combobox.Combobox
          id="landings"
          name="typed_landings"
          text={@typed}
          options={@matches}
          no_options={if @is_full { too_many } else { "" }}
          on.input={@typed = value}
          on.pick={add("{value}")}
          on.keydown.backspace={
            if @typed.is_empty() and not event.repeat and @chosen.last() is some(last) {
              remove(last)
            }
          }
        >
          view row(floor) { "Floor {floor}" }
        </combobox.Combobox>
      </div>
    </fieldset>
    <span class="sr-only" role="status">
      "Chosen: {if @chosen.is_empty() { "none" } else { @chosen.map(it => "{it}").join(", ") }}"
    </span>
    <small class="muted">
      "Up to {most_landings_in_words} floors where the crew can step off once they've cleaned it, and go on later. They can't change while a descent is booked."
    </small>
  </div>
}
