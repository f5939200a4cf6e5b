// The dialog in which a puzzle is chosen.
import icons { Icon }
import widgets/dialog
import widgets/tabs
import ../current
import ../game
import ../puzzles/catalog { PuzzleId, puzzles_of, puzzles_per_level }
import ../rules/level { Level }
import ./icon_button { CloseButton }

table blurb(level: Level) -> Str {
  :hamlet  => "A gentle start."
  :village => "Often a page can’t be filed until you’ve found some letters."
  :town    => "You may have to try every spare letter to rule a book out."
  :city    => "A long tangle, which comes loose a page at a time."
}

pub view Picker(on.close) {
  var level = game.id.level
  live solved = puzzles_of(@level).count(id => game.progress.attempt(id).best != :unsolved)

  fn choose(id: PuzzleId) {
    current.choose(id)
    on.close()
  }

  <dialog.Dialog class="index-card light" aria-label="Choose a puzzle" on.close={on.close()}>
    <h2>"Choose a puzzle"</h2>
    <CloseButton on.click={on.close()}/>
    <tabs.Tabs
      id="levels"
      aria-label="Sizes"
      items={Level.all}
      selected={@level}
      on.select={@level = value}
    >
      view label(it) { {it.title} }
    </tabs.Tabs>
    <tabs.Panel id="levels">
      <p><b>"{@level.height} pages, {@level.width} letters each."</b> " {blurb(@level)}"</p>
      <div class="keypad">
        for id in puzzles_of(@level) key id.slug() { <PuzzleKey id={id} on.choose={choose(id)}/> }
      </div>
      <p class="legend">"{@solved} of {puzzles_per_level} solved. A star means without hints."</p>
    </tabs.Panel>
  </dialog.Dialog>
}

view PuzzleKey(id: PuzzleId, on.choose) {
  live attempt = game.progress.attempt(id)
  live state = match @attempt.best {
    :unaided => "solved without hints"
    :solved => "solved"
    :unsolved => if @attempt.pages.is_empty() { "new" } else { "begun" }
  }

  <button
    class="plain key {@attempt.best.name}"
    class.begun={not @attempt.pages.is_empty()}
    aria-label="{id.title()}, {@state}"
    aria-current={id == game.id}
    on.click={on.choose()}
  >
    {id.number}
    if @attempt.best == :unaided { <Icon name={icons.star}/> }
  </button>
}
