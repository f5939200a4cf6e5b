// The controls that give the player room to think.
import icons { Icon }
import ../hand
import ./leaf { describe }

pub view Workbench() {
  <div class="workbench">
    <button
      class="desk-button pencil"
      role="switch"
      aria-checked={hand.is_penciling}
      on.click={hand.toggle_pencil()}
    >
      <Icon name={icons.pencil}/>"Pencil"<span class="toggle"></span>
    </button>
  </div>
  // A tile or a key changes these while the focus is somewhere else.
  <div class="sr-only" aria-live="polite">
    <p>if hand.is_penciling { "Pencil is on." } else { "Pencil is off." }</p>
    if hand.last_noted is some(spot) { <p class="spoken-notes">{describe(spot)}</p> }
  </div>
}
