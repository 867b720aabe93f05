// Under the Eye: a game about insuring the roofs of a chain of islands.
import ./views/map { IslandMap }

view Page() {
  <div class="game dark">
    <header><h1>"Under the Eye"</h1></header>
    <main><IslandMap/></main>
  </div>
}
