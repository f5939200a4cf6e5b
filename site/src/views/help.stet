// The rules, and the dialog that gives them with the controls.
import widgets/dialog
import widgets/shortcuts
import ../keys
import ./icon_button { CloseButton }

pub view Rules() {
  <p>
    "Two books were shuffled together, and each row is one page’s heading. "
    "From the top down, each book is still in "
    <b>"strict alphabetical order"</b> "."
  </p>
  <ol>
    <li>
      <b>"File every page"</b>
      " in the red or the blue book, with the arrows beside it. The top page can go in either."
    </li>
    <li>
      <b>"Restore every smudge"</b>
      " with a letter from below its own column. Each tile is used once."
    </li>
  </ol>
  <p class="aside">
    "The names are invented, and you never need to guess. "
    "Begin with two pages that are out of order, since they can’t share a book."
  </p>
}

pub view Help(on.close) {
  <dialog.Dialog class="index-card light" aria-label="How to play" on.close={on.close()}>
    <h2>"How to untangle them"</h2>
    <CloseButton on.click={on.close()}/>
    <Rules/>
    <p>
      "To write a letter, press a smudge and a tile, or drag the tile there. "
      "Press the letter again to rub it out. "
      "A hint begins with the smudge that you’ve picked, if that can be worked out yet."
    </p>
    <p>
      <b>"Pencil"</b>
      " is for notes. While it’s on, a letter that you press, drag or type is noted in an open smudge, "
      "or removed if it’s there. A note uses no tile. It’s struck through while its column has none "
      "to spare, and hidden while a letter is written over it."
    </p>
    <p>
      <b>"Try something"</b>
      " begins a trial, in which each book and letter that you change is flagged. "
      <b>"Keep"</b> " leaves the board as it is, and " <b>"Go back"</b>
      " puts it as it was, apart from your notes. Neither notes nor trials cost the star."
    </p>
    <p>
      "Solving a puzzle without a hint earns a star, and " <b>"Start over"</b>
      " gives you another chance at it by clearing the board and your hints."
    </p>
    <div class="keyboard">
      <p>"On a keyboard, move with the arrows and type the letters."</p>
      <shortcuts.Sheet commands={keys.commands}/>
    </div>
  </dialog.Dialog>
}
