// The whole guide.
import ../../src/moves
import ./layout { Shell }

view MovesScreen() at "/" in Shell {
  live all_moves = await Server.moves.list()

  <title>"Moves"</title>
  <main class="flow">
    <h1>"Moves"</h1>
    if @all_moves.is_empty() { <p class="empty">"The guide has no moves yet."</p> }
    <ul class="list">
      for move in @all_moves { <li>{move.details.name}</li> }
    </ul>
  </main>
}
