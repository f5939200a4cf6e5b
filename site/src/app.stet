import widgets/toasts
import widgets/tooltips
import ./advice
import ./game
import ./keys
import ./layout
import ./saving
import ./views/cards { RulesCard, SolvedCard }
import ./views/hint_card { HintCard }
import ./views/masthead { Masthead }
import ./views/status { Status }
import ./views/tangle { Tangle }
import ./views/toolbar { Toolbar }
import ./views/tray { Tray }
import ./views/workbench { Workbench }

// Only this saves anything, and it tells the player if it can't.
claim never uses Storage.set except [saving.write]

view Page() {
  <div
    class="desk"
    style.--cover="{layout.hint_cover}px"
    style.--notices="{layout.notices_reach}px"
    on.keydown={keys.press(event)}
  >
    <Masthead/>
    <main>
      <Tangle key={game.id.slug()}/>
      <aside id="beside-board">
        <div class="controls" class.docked={not game.is_solved}>
          <Status/>
          if not game.is_solved {
            <Workbench/>
            <Toolbar/>
          }
        </div>
        if game.is_solved {
          <SolvedCard/>
        } else if advice.hint is some(hint) and advice.explanation is some(explanation) {
          <HintCard explanation={explanation} move={hint.move()}/>
        } else {
          <RulesCard/>
        }
      </aside>
    </main>
    <Tray/>
    <toasts.ToastList class.above-hint={advice.hint is not none}/>
    <tooltips.Tooltips/>
  </div>
}
