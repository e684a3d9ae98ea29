// All the parks.
import icons { Icon }
import router
import ../../src/parks { ShownPark }
import ../../src/today
import ../../src/training
import ./equipment_views { ParkScene }
import ./layout { Shell }
import ./park_reports { LastCheck }
import ./wording

view ParksScreen() at "/parks" in Shell {
  live all_parks = await Server.parks.list()
  live ready_counts = await Server.today.ready_counts()
  live chosen_id = await Server.today.chosen_park_id()

  <title>"Parks"</title>
  <main class="flow">
    <header>
      <hgroup>
        <h1>"Parks"</h1>
        <p>"Anyone in the crew can correct these lists."</p>
      </hgroup>
      <a class="button primary" href="/parks/new"><Icon name={icons.plus}/>"Add a park"</a>
    </header>
    <ParkCards parks={@all_parks} ready_counts={@ready_counts} chosen_id={@chosen_id}/>
  </main>
}

pub view ParkCards(parks: [ShownPark], ready_counts: Map<Text, Int>, chosen_id: Text? = none) {
  if parks.is_empty() {
    <p class="empty">"There are no parks yet. Add the one where you train."</p>
  }
  <ul class="cards">
    for park in parks {
      is_chosen = chosen_id == park.id
      <li class="card park-card" class.chosen={is_chosen}>
        <ParkScene items={park.equipment}/>
        <h2><a class="covers-card" href="/parks/{park.id}">{park.details.name}</a></h2>
        count = ready_counts.get(park.id) else 0
        <div class="row">
          if is_chosen { <YourPark/> }
          <span class="badge" class.ready={count > 0}>
            "{count.with_noun("new move", "new moves")} for you"
          </span>
        </div>
        <p>{wording.equipment_list(park.equipment)}</p>
        <footer class="row">
          <span class="muted"><LastCheck report={park.last_check}/></span>
          if is_chosen { <GoToToday class="end"/> } else { <TrainHere park={park} class="end"/> }
        </footer>
      </li>
    }
  </ul>
}

pub view YourPark() {
  <span class="badge your-park"><Icon name={icons.map_pin}/>"Your park"</span>
}

pub view GoToToday(...a) {<a class="button" href="/" ...>"Go to Today"</a>}

pub view TrainHere(park: ShownPark, ...button) {
  <button
    aria-label="Train at {park.details.name}"
    on.click={
      await Server.training.choose_park(park.id)
      router.push("/")
    }
    ...
  >
    "Train here"
  </button>
}
