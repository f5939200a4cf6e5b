// The index cards that lie beside the board.
import ../game
import ../hand
import ../rules/board { Book }
import ../towns { town }

pub view RulesCard() {
  <section class="index-card light">
    <h2>"Two books, shuffled together"</h2>
    <p>"Each row is one page’s heading. Read from the top down, each book is still in " <b>"strict alphabetical order"</b> "."</p>
    <ol>
      <li><b>"File every page"</b> " in the red or the blue book, with the arrows beside it. The top page can go in either."</li>
      <li><b>"Restore every smudge"</b> " with a letter from below its own column. Each is used once."</li>
    </ol>
    <p class="aside">"The names are invented, and you never need to guess. Begin with two pages that are out of order, since they can’t share a book."</p>
  </section>
}

pub view SolvedCard() {
  fn play_again() {
    hand.let_go()
    game.start_over()
  }

  <section class="index-card light solved">
    <h2>"Untangled!"</h2>
    <dl class="directories">
      for book in Book.all {
        <dt class={book.name}>{town(game.id, book)}</dt>
        <dd>{game.board.rows_of(book).map(row => as_name(game.board.heading(row))).join(", ")}</dd>
      }
    </dl>
    <footer>
      <button on.click={play_again()}>"Play it again"</button>
    </footer>
  </section>
}

fn as_name(heading: [u8]) -> Text { concat([heading[..1], heading[1..].lower_ascii()]).into_text_lossy() }
