// The index cards that lie beside the board.
import icons { Icon }
import ../current
import ../game
import ../rules/board { Book }
import ../towns { town }
import ./help { Rules }

pub view RulesCard() {
  <section class="index-card light">
    <h2>"How to untangle them"</h2>
    <Rules/>
  </section>
}

pub view SolvedCard() {
  <section class="index-card light solved">
    <h2>"Untangled!"</h2>
    <p class="tally">
      if game.hints == 0 {
        <Icon name={icons.star}/>"You parted them without a single hint."
      } else {
        "You parted them with {game.hints.with_noun("hint", "hints")}."
      }
    </p>
    <dl class="directories">
      for book in Book.all {
        <dt class={book.name}>{town(game.id, book)}</dt>
        <dd>{game.board.rows_of(book).map(row => as_name(game.board.heading(row))).join(", ")}</dd>
      }
    </dl>
    <footer>
      <button class="primary" on.click={current.choose(game.id.next())}>
        "On to {game.id.next().title()}"
      </button>
      <button on.click={game.play_again()}>"Play it again"</button>
    </footer>
  </section>
}

fn as_name(heading: [u8]) -> Text {
  concat([heading[..1], heading[1..].lower_ascii()]).into_text_lossy()
}
