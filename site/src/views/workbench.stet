// The controls that give the player room to think.
import icons { Icon }
import ../game
import ../hand
import ../rules/worksheet { Step }
import ./leaf { describe }

pub view Workbench() {
  <div class="workbench">
    <button
      class="desk-button pencil"
      role="switch"
      aria-checked={hand.is_penciling}
      on.click={hand.toggle_pencil()}
    >
      <Icon name={icons.pencil}/>"Pencil"<span class="toggle"></span>
    </button>
    if game.is_trying {
      <div class="trial" role="group" aria-label="Trial">
        <b><Icon name={icons.flag}/>"Trial"</b>
        <button id="keep" class="desk-button" on.click={press(:keep)}>"Keep"</button>
        <button class="desk-button" on.click={press(:go_back)}>"Go back"</button>
      </div>
    } else {
      <button id="try" class="desk-button" on.click={press(:begin_trial)}>
        <Icon name={icons.flag}/>"Try something"
      </button>
    }
  </div>

  // A tile or a key changes these while the focus is somewhere else.
  <div class="sr-only" aria-live="polite">
    <p>
      if hand.is_penciling { "Pencil is on." } else { "Pencil is off." }
    </p>
    if hand.last_noted is some(spot) { <p class="spoken-notes">{describe(spot)}</p> }
    <p class="spoken-trial">
      if game.is_trying {
        "A trial is open, with {game.sheet.flag_count().with_noun("change", "changes")} flagged."
      } else {
        "No trial is open."
      }
    </p>
  </div>
}

// The button that's pressed goes away, so the focus is handed to the one in its place.
fn press(step: Step) {
  game.take_step(step)
  if not game.is_solved {
    Window.focus(if game.is_trying { "keep" } else { "try" })
  }
}
