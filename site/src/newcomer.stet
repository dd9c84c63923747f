// The first screen for someone who hasn't been moved into an apartment.
import icons { Icon }
import ../../src/residents
import ./layout { Field }

pub view Newcomer(asked_for: Text?) {
  <div class="card stack newcomer">
    <h1>"Where do you live?"</h1>
    <p class="muted">
      "Once the supervisor has confirmed your apartment, you'll see when the cradle is coming and can reserve private hours."
    </p>
    if asked_for is some(number) {
      <p class="alert primary" role="status">
        <Icon name={icons.hourglass}/>
        "Waiting for the supervisor to confirm that you live in {number}."
      </p>
    }
    <form on.submit={await Server.residents.ask_to_move_in(form)}>
      <Field label="Apartment number" name="number" required autocomplete="off"/>
      <button class="primary">
        if asked_for is none { "Ask the supervisor" } else { "Correct the number" }
      </button>
    </form>
  </div>
}
