// One move, with the easier and harder ones next to it.
import icons { Icon }
import ../../share/shown_setups { ShownSetups }
import ../../src/account
import ../../src/moves { MovePage }
import ../../src/training
import ./equipment_views { Needs }
import ./layout { Shell }
import ./move_links { Neighbors }
import ./move_views { MoveLinks, ParkLinks, StandingBadge, Star, TickBox }

view MoveScreen(id: Text) at "/moves/{id}" in Shell {
  live page = await Server.moves.one(id)
  live is_coach = await Server.account.is_coach()
  live move = @page.move

  <title>{@move.name}</title>
  <main class="flow">
    <header>
      <hgroup>
        <h1>{@move.name}</h1>
        <p class="row">
          <a class="level" href="/moves?family={@move.family.name}">
            "{@move.family.label}, level {@move.level}"
          </a>
          <StandingBadge move={@move}/>
        </p>
      </hgroup>
      <div class="row">
        <Star move={@move}/>
        if @is_coach {
          <a class="button ghost" href="/moves/{id}/edit"><Icon name={icons.pencil}/>"Edit"</a>
        }
      </div>
    </header>
    <div class="with-aside">
      <div class="stack roomy">
        <GoalCard page={@page}/>
        if not @page.instructions.is_blank() {
          <div class="stack">
            <h2>"How to do it"</h2>
            <p class="instructions">{@page.instructions}</p>
          </div>
        }
        <div class="stack">
          <h2>"What it needs"</h2>
          <Setups setups={@move.setups}/>
          if not @move.setups.all.any(setup => setup.needs.is_empty()) {
            <ParkLinks parks={@page.parks}/>
          }
        </div>
      </div>
      <aside class="stack roomy">
        <Neighbors page={@page} side={:easier} is_coach={@is_coach}/>
        <Neighbors page={@page} side={:harder} is_coach={@is_coach}/>
      </aside>
    </div>
  </main>
}

view Setups(setups: ShownSetups) {
  <ol class="setups" aria-label="Setups">
    for at, setup in setups.all key at {
      is_hers = at == setups.her_position and setups.fits()
      <li class="setup" class.hers={is_hers}>
        <div class="row">
          if at > 0 { <span class="muted">"or"</span> }
          <Needs needs={setup.needs}/>
          if is_hers { <span class="badge primary end">"Your setup"</span> }
        </div>
        if setup.note is some(note) { <p class="setup-note">{note}</p> }
      </li>
    }
  </ol>
}

view GoalCard(page: MovePage) {
  live unticked = page.unticked_before

  <div class="goal-card">
    <div>
      <small class="muted">"Goal for a tick"</small>
      <p class="goal">{page.move.goal}</p>
    </div>
    <label>
      <TickBox move={page.move}/>"I can do this" <small>"Only you see your ticks."</small>
    </label>
    if page.move.standing is :ticked and not @unticked.is_empty() {
      <p>"These lead up to it, and aren't ticked: " <MoveLinks moves={@unticked}/></p>
      <div>
        <button
          class="primary"
          on.click={await Server.training.tick_all(@unticked.map(move => move.id))}
        >
          "Tick {@unticked.size.with_noun("easier move", "easier moves")} too"
        </button>
      </div>
    }
  </div>
}
