// The buttons that act on the board.
import icons { Icon }
import ../advice
import ../game

pub view Toolbar() {
  <div class="tools">
    <button class="primary" disabled={game.is_solved} on.click={advice.ask()}>
      <Icon name={icons.lightbulb}/>"Hint"
    </button>
  </div>
}
