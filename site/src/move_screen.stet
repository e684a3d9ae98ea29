// One move.
import icons { Icon }
import ../../src/account
import ../../src/moves
import ./equipment_views { Needs }
import ./layout { Shell }

view MoveScreen(id: Text) at "/moves/{id}" in Shell {
  live details = await Server.moves.one(id)
  live is_coach = await Server.account.is_coach()

  <title>{@details.name}</title>
  <main class="flow">
    <header>
      <h1>{@details.name}</h1>
      if @is_coach {
        <a class="button" href="/moves/{id}/edit"><Icon name={icons.pencil}/>"Edit"</a>
      }
    </header>
    <p class="goal">{@details.goal}</p>
    <p class="instructions">{@details.instructions}</p>
    <Needs needs={@details.needs}/>
  </main>
}
