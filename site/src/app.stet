import ./game
import ./views/cards { RulesCard, SolvedCard }
import ./views/status { Status }
import ./views/tangle { Tangle }

view Page() {
  <div class="desk">
    <header>
      <h1>"Two Phone Books " <em>"Tangled"</em></h1>
    </header>
    <main>
      <Tangle key={game.id.slug()}/>
      <aside>
        <Status/>
        if game.is_solved { <SolvedCard/> } else { <RulesCard/> }
      </aside>
    </main>
  </div>
}
