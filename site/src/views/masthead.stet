// The page's title, and the buttons that open its dialogs.
import icons { Icon }
import ../game
import ./picker { Picker }

pub view Masthead() {
  var is_choosing = false

  <header>
    <h1>"Two Phone Books " <em>"Tangled"</em></h1>
    <button id="choose" class="desk-button" aria-haspopup="dialog" on.click={@is_choosing = true}>
      {game.id.title()}
      <Icon name={icons.chevron_down}/>
    </button>
  </header>
  if @is_choosing { <Picker on.close={@is_choosing = false}/> }
}
