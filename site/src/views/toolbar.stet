// The buttons that act on the board, and the count of hints below them.
import icons { Icon }
import ../advice
import ../game
import ./icon_button { DeskButton }

pub view Toolbar() {
  <div class="tools">
    <button class="primary" on.click={advice.ask()}>
      <Icon name={icons.lightbulb}/>"Hint"
    </button>
    <DeskButton label="Undo" disabled={not game.can_undo} on.click={game.undo_move()}>
      <Icon name={icons.undo_2}/>
    </DeskButton>
    <DeskButton label="Redo" disabled={not game.can_redo} on.click={game.redo_move()}>
      <Icon name={icons.redo_2}/>
    </DeskButton>
    <DeskButton label="Start over" disabled={not game.can_start_over} on.click={game.start_over()}>
      <Icon name={icons.eraser}/>
    </DeskButton>
    <div class="counter" aria-live="polite" aria-atomic="true">
      if game.hints > 0 {
        <p class="hint-count">{game.hints.with_noun("hint", "hints")}</p>
      }
    </div>
  </div>
}
