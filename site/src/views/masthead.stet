// The page's title, and the buttons that open its dialogs.
import icons { Icon }
import ../game
import ./help { Help }
import ./picker { Picker }
import ./icon_button { DeskButton }

pub view Masthead() {
  var is_choosing = false
  var is_helping = false

  <header>
    <h1>"Two Phone Books " <em>"Tangled"</em></h1>
    <button id="choose" class="desk-button" aria-haspopup="dialog" on.click={@is_choosing = true}>
      {game.id.title()}
      <Icon name={icons.chevron_down}/>
    </button>
    <DeskButton label="How to play" on.click={@is_helping = true}>
      <Icon name={icons.circle_help}/>
    </DeskButton>
  </header>
  if game.id.level == :hamlet and not game.is_solved {
    <p class="gist">"Sort the pages and restore the names, so that each book reads from A to Z."</p>
  }
  if @is_helping { <Help on.close={@is_helping = false}/> }
  if @is_choosing { <Picker on.close={@is_choosing = false}/> }
}
