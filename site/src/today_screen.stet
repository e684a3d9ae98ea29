// The first screen: what a member can do at the park that she has chosen.
import icons { Icon }
import widgets/menus
import ../../src/outlook { ShownMove }
import ../../src/parks { ShownPark }
import ../../src/plan { Elsewhere, Plan }
import ../../src/today
import ../../src/training
import ./equipment_views { Missing, Needs, ParkScene }
import ./favorites { Favorites }
import ./layout { Shell }
import ./move_views { ParkLinks, Star, TickButton }
import ./park_reports { LastCheck }
import ./parks_screen { ParkCards }
import ./wording

view TodayScreen() at "/" in Shell {
  live plan = await Server.today.plan()
  live all_parks = await Server.parks.list()
  live ready_counts = await Server.today.ready_counts()

  <title>"Today"</title>
  <main class="flow">
    if @plan is some(plan) {
      <ParkBanner park={plan.park} all_parks={@all_parks}/>
      if not plan.favorites.is_empty() {
        <a class="button narrow-only" href="#favorites">
          <Icon name={icons.star}/>"Skip to your favorites"
        </a>
      }
      <div class="with-aside plan">
        <ReadyMoves plan={plan}/>
        <aside class="beside"><Favorites favorites={plan.favorites}/></aside>
        if not plan.elsewhere.is_empty() { <OtherParks waiting={plan.elsewhere}/> }
      </div>
    } else {
      <header>
        <hgroup>
          <h1>"Where are you training today?"</h1>
          <p>"Choose a park, and see what you're ready to try on its bars."</p>
        </hgroup>
        <a class="button" href="/parks/new"><Icon name={icons.plus}/>"Add a park"</a>
      </header>
      <ParkCards parks={@all_parks} ready_counts={@ready_counts}/>
    }
  </main>
}

view ParkBanner(park: ShownPark, all_parks: [ShownPark]) {
  <div class="banner">
    <div class="banner-words">
      <small>"Today at"</small>
      <div class="row">
        <h1>{park.details.name}</h1>
        <menus.Menu class="change-park" aria-label="Change park">
          view label() { "Change park" <Icon name={icons.chevron_down}/> }
          for other in all_parks {
            <menus.RadioItem
              checked={other.id == park.id}
              on.click={Server.training.choose_park(other.id)}
            >
              {other.details.name}
            </menus.RadioItem>
          }
        </menus.Menu>
      </div>
      <p>{wording.equipment_list(park.equipment)}</p>
      <div>
        <LastCheck report={park.last_check}/>
        <small>" · " <a href="/parks/{park.id}">"Correct the list"</a></small>
      </div>
    </div>
    <ParkScene items={park.equipment}/>
  </div>
}

view ReadyMoves(plan: Plan) {
  <div class="stack ready-moves">
    <hgroup>
      <h2>"Ready to try here"</h2>
      <p class="tally">
        "You've ticked {plan.ticked_count} of {plan.move_count.with_noun("move", "moves")}. "
        <a href="/moves">"Tick what you can do"</a>
      </p>
    </hgroup>
    if plan.ready.is_empty() { <p class="empty">{why_nothing_is_ready(plan)}</p> }
    <ul class="cards">
      for move in plan.ready { <ReadyCard move={move}/> }
    </ul>
  </div>
}

fn why_nothing_is_ready(plan: Plan) -> Text {
  if plan.move_count == 0 { return "The coaches haven't added any moves yet." }
  if plan.ticked_count == plan.move_count { return "You can do it all! Ask a coach for more." }
  "All your next moves need something that this park doesn't have."
}

view ReadyCard(move: ShownMove) {
  <li class="card ready-card">
    <div class="card-title">
      <h3><a href="/moves/{move.id}">{move.name}</a></h3>
      <Star move={move}/>
    </div>
    <p class="muted">"{move.family.label} · {move.goal}"</p>
    if move.setups.hers().note is some(note) { <p class="setup-note">{note}</p> }
    <footer class="row">
      <Needs needs={move.setups.hers().needs}/>
      <TickButton move={move}/>
    </footer>
  </li>
}

view OtherParks(waiting: [Elsewhere]) {
  <div class="stack elsewhere">
    <hgroup>
      <h2>"Not at this park"</h2>
      <p>"Only the equipment stands between you and these."</p>
    </hgroup>
    <ul class="list">
      for entry in waiting key entry.move.id {
        <li>
          <div>
            <h3><a href="/moves/{entry.move.id}">{entry.move.name}</a></h3>
            <ParkLinks parks={entry.parks}/>
          </div>
          <Missing items={entry.move.setups.missing}/>
        </li>
      }
    </ul>
  </div>
}
