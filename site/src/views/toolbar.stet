// The buttons that act on the board.
import icons { Icon }
import ../advice
import ../game

pub view Toolbar() {
  <div class="tools">
    <button class="primary" on.click={advice.ask()}>
      <Icon name={icons.lightbulb}/>"Hint"
    </button>
    <button class="icon desk-button" aria-label="Undo" data-tip="Undo" disabled={not game.can_undo} on.click={game.undo_move()}>
      <Icon name={icons.undo_2}/>
    </button>
    <button class="icon desk-button" aria-label="Redo" data-tip="Redo" disabled={not game.can_redo} on.click={game.redo_move()}>
      <Icon name={icons.redo_2}/>
    </button>
    <button class="icon desk-button" aria-label="Start over" data-tip="Start over" disabled={game.board.is_untouched()} on.click={game.start_over()}>
      <Icon name={icons.eraser}/>
    </button>
  </div>
}
