// The whole guide.
import ../../src/moves
import ./layout { Shell }
import ../../src/account

view MovesScreen() at "/" in Shell {
  live all_moves = await Server.moves.list()
  live is_coach = await Server.account.is_coach()

  <title>"Moves"</title>
  <main class="flow">
    <header>
      <h1>"Moves"</h1>
      if @is_coach { <a class="button primary" href="/moves/new">"Add a move"</a> }
    </header>
    if @all_moves.is_empty() { <p class="empty">"The guide has no moves yet."</p> }
    <ul class="list">
      for move in @all_moves {
        <li><a href="/moves/{move.id}">{move.details.name}</a></li>
      }
    </ul>
  </main>
}
