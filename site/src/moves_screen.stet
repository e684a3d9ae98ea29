// The whole guide.
import ../../src/coaching
import ../../src/moves
import ./layout { Shell }
import ../../src/account

view MovesScreen() at "/moves" in Shell {
  live all_moves = await Server.moves.list()
  live is_coach = await Server.account.is_coach()

  <title>"Moves"</title>
  <main class="flow">
    <header>
      <h1>"Moves"</h1>
      if @is_coach { <a class="button primary" href="/moves/new">"Add a move"</a> }
    </header>
    if @all_moves.is_empty() { <EmptyGuide is_coach={@is_coach}/> }
    <ul class="list">
      for move in @all_moves {
        <li><a href="/moves/{move.id}">{move.name}</a></li>
      }
    </ul>
  </main>
}

view EmptyGuide(is_coach: Bool) {
  <div class="empty">
    <h2>"The guide has no moves yet."</h2>
    if is_coach {
      <p>"Write your own, or begin with our linked progressions and change what you like."</p>
      <button on.click={await Server.coaching.load_starter_guide()}>
        "Load the starter guide"
      </button>
    } else {
      <p>"They'll be here as soon as a coach adds them."</p>
    }
  </div>
}
