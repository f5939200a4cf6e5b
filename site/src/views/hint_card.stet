// The card that shows a hint.
import ../advice
import ../game
import ../hints/lineup { Glyph, Lineup }
import ../hints/wording { Explanation, captions, dotted, not_yet, offer }
import ../rules/board { Move }
import ../rules/level { Level }
import ./ruler { Ruler }
import ./smudge { Smudge }
import ./icon_button { CloseButton }

pub view HintCard(explanation: Explanation, move: Move) {
  // site/layout.css works out from a Hamlet's size how much room to leave for a page.
  <section
    class="index-card light hint"
    aria-label="Hint"
    style.--rows={Level.hamlet.height}
    style.--deepest={Level.hamlet.deepest_list}
  >
    <h2 id="hint-title">{explanation.title}</h2>
    <CloseButton label="Close the hint" on.click={advice.dismiss()}/>
    if advice.put_off is some(spot) { <p class="not-yet" role="alert">{not_yet(spot)}</p> }
    if explanation.lineup is some(lineup) { <Headings lineup={lineup}/> }
    <div id="hint-words" class="words" aria-live="polite">
      <p class="clue">{explanation.clue}</p>
      if not explanation.rulings.is_empty() {
        <Ruler rulings={explanation.rulings} shows_room={advice.is_revealed}/>
      }
      if advice.is_revealed {
        <div id="answer" class="words">
          <p class="verdict">{explanation.verdict}</p>
          if not explanation.footnotes().is_empty() {
            <p class="footnotes">{explanation.footnotes().join(" ")}</p>
          }
        </div>
      }
    </div>
    <footer>
      <button
        class="primary"
        autofocus
        on.click={if advice.is_revealed { advice.accept() } else { advice.tell_more() }}
      >
        if advice.is_revealed { {offer(move)} } else { "Tell me more" }
      </button>
    </footer>
  </section>
}

view Headings(lineup: Lineup) {
  <figure style.--columns={game.board.width()}>
    for line in lineup.lines {
      book = game.board.books[line.row]
      <div class="line" class.red={book == :red} class.blue={book == :blue}>
        <small>"page {line.row + 1}"</small>
        for column, glyph in line.glyphs key column {
          <GlyphBox
            glyph={glyph}
            seed={line.row * 7 + column}
            is_decisive={lineup.position == column}
          />
        }
      </div>
    }
    if lineup.position is some(at) {
      <div class="pointer" style.--at={at} aria-hidden="true">"letter {at + 1}"</div>
    }
    if lineup.lines.any(line => line.has_dots()) {
      <figcaption>{captions(lineup).join(" ")}</figcaption>
    }
  </figure>
}

view GlyphBox(glyph: Glyph, seed: Int, is_decisive: Bool) {
  <span class="glyph" class.decisive={is_decisive}>
    match glyph {
      :known(letter) => "{Char(letter)}"
      :unknown => <Smudge seed={seed}/>
      :asked => <b>"?"</b>
      else => if dotted(glyph) is some((standing, letters)) {
        <i class={standing.name}>{letters}</i>
      }
    }
  </span>
}
