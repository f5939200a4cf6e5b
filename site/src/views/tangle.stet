// The two covers, the pile of pages between them, and the spare letters below.
import ../game
import ../rules/board { Book }
import ../towns { town }
import ./leaf { Leaf }
import ./racks { Racks }
import ./telephone { Telephone }

pub view Tangle() {
  level = game.id.level

  <div class="stage">
    <div
      class="tangle"
      class.apart={game.is_solved}
      class.trying={game.is_trying}
      style.--rows={level.height}
      style.--columns={level.width}
      style.--deepest={level.deepest_list}
    >
      <div class="books">
        for book in Book.all { <Cover book={book}/> }
        <ol aria-label="Pages" inert={game.is_solved}>
          for row in 0..game.board.height() { <Leaf row={row}/> }
        </ol>
      </div>
      <div class="below" inert={game.is_solved}><Racks/></div>
      if game.is_solved { <Telephone/> }
    </div>
  </div>
}

view Cover(book: Book) {
  <div class="cover {book.name}">
    <h2>{town(game.id, book)} <small>"The {book.name} book"</small></h2>
  </div>
}
