import ./game
import ./views/tangle { Tangle }

view Page() {
  <div class="desk">
    <header>
      <h1>"Two Phone Books " <em>"Tangled"</em></h1>
    </header>
    <main>
      <Tangle key={game.id.slug()}/>
    </main>
  </div>
}
