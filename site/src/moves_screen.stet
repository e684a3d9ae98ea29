// The whole guide, as a map of each family or as the results of a search.
import icons { Icon }
import widgets/tabs
import widgets/toasts
import ../../share/family { Family }
import ../../src/account
import ../../src/coaching
import ../../src/moves
import ../../src/outlook { ShownMove }
import ../../src/starter_setups
import ./layout { Shell }
import ./move_map { Legend, MoveMap }
import ./move_views { StandingBadge, Star, TickBox }
import ./search
import ./wording

view MovesScreen(edit family: Family = :pull, edit search: Text = "") at "/moves" in Shell {
  live guide = await Server.moves.list()
  live is_coach = await Server.account.is_coach()
  live offers_setups = await Server.starter_setups.is_offered()

  <title>"Moves"</title>
  <main class="flow">
    <header>
      <hgroup>
        <h1>"Moves"</h1>
        <p>"Tick what you can do, and follow the lines down. Only you see your ticks."</p>
      </hgroup>
      <div class="row">
        <div>
          <input
            type="search"
            aria-label="Search"
            placeholder="Move or equipment"
            value={edit @search}
          />
        </div>
        if @is_coach {
          <a class="button primary" href="/moves/new"><Icon name={icons.plus}/>"Add a move"</a>
        }
      </div>
    </header>
    if @offers_setups { <StarterSetups/> }
    if @guide.is_empty() {
      <EmptyGuide is_coach={@is_coach}/>
    } else if @search.is_blank() {
      <FamilyTabs guide={@guide} chosen={edit @family}/>
    } else {
      <SearchResults guide={@guide} typed={@search}/>
    }
  </main>
}

view FamilyTabs(guide: [ShownMove], edit chosen: Family) {
  <tabs.Tabs
    id="families"
    class="families"
    aria-label="Families"
    items={Family.all}
    selected={@chosen}
    on.select={@chosen = value}
  >
    view label(tab) {
      members = guide.filter(move => move.family == tab)
      ticked = members.count(move => move.standing is :ticked)
      <strong>{tab.label}</strong>
      <small>"{ticked} of {members.size}"</small>
      <progress aria-hidden="true" value={ticked} max={max(members.size, 1)}></progress>
    }
  </tabs.Tabs>
  <tabs.Panel id="families" class="stack">
    if guide.any(move => move.family == @chosen) {
      <Legend/>
      <MoveMap guide={guide} family={@chosen}/>
    } else {
      <p class="empty">"This family has no moves yet."</p>
    }
  </tabs.Panel>
}

view SearchResults(guide: [ShownMove], typed: Str) {
  live found = search.results(guide, typed)

  if @found.is_empty() { <p class="empty">"No move matches that."</p> }
  <ul class="list results">
    for move in @found {
      <li>
        <TickBox move={move}/>
        <div>
          <h3><a href="/moves/{move.id}">{move.name}</a></h3>
          <small>"{move.family.label} · {wording.setup_list(move.setups.all)}"</small>
        </div>
        <StandingBadge move={move}/>
        <Star move={move}/>
      </li>
    }
  </ul>
}

view StarterSetups() {
  <div class="row">
    <button
      on.click={
        count = await Server.starter_setups.add()
        toasts.show("Added the starter setups to {count.with_noun("move", "moves")}.")
      }
    >
      "Add the starter setups"
    </button>
    <small class="muted">"They let some of the starter guide's moves be done on other bars."</small>
  </div>
}

view EmptyGuide(is_coach: Bool) {
  <div class="empty">
    <h2>"The guide has no moves yet."</h2>
    if is_coach {
      <p>"Write your own, or begin with our linked progressions and change what you like."</p>
      <button on.click={await Server.coaching.load_starter_guide()}>
        "Load the starter guide"
      </button>
    } else {
      <p>"They'll be here as soon as a coach adds them."</p>
    }
  </div>
}
