// What a member can do about each of her favorites at today's park.
import icons { Icon }
import ../../src/advice { Swap }
import ../../src/outlook { ShownMove }
import ../../src/plan { Favorite }
import ./equipment_views { Missing }
import ./move_views { MoveLinks, OtherSetupAdvice, ParkLinks, StandingBadge, Star, TickButton }

pub view Favorites(favorites: [Favorite]) {
  <div class="stack" id="favorites">
    <hgroup>
      <h2>"Your favorites"</h2>
      <p>"No bars for one? Here's the next easier move."</p>
    </hgroup>
    if favorites.is_empty() {
      <p class="empty">"Star the moves that you love, and they'll be here."</p>
    }
    <ul class="cards">
      for favorite in favorites key favorite.move.id { <FavoriteCard favorite={favorite}/> }
    </ul>
  </div>
}

view FavoriteCard(favorite: Favorite) {
  live move = favorite.move

  <li class="card favorite">
    <div class="card-title">
      <h3><a href="/moves/{@move.id}">{@move.name}</a></h3>
      <Star move={@move}/>
    </div>
    match favorite.advice {
      :go_ahead => {
        <p class="advice status success">"This park has all that it needs."</p>
        <OtherSetupAdvice move={@move}/>
      }
      :lead_ups_first(lead_ups, start) => {
        <p class="advice">"Tick first: " <MoveLinks moves={lead_ups}/></p>
        if start is some(first) { <StartWith move={first}/> }
      }
      :equipment_missing(swap) => {
        <Missing items={@move.setups.missing}/>
        if swap is some(offered) {
          <EasierMove swap={offered}/>
        } else {
          <p class="advice">"No easier move suits both you and this park."</p>
        }
        <ParkLinks parks={favorite.parks}/>
      }
    }
  </li>
}

view StartWith(move: ShownMove) {
  <div class="start">
    <small>"Start with"</small>
    <a class="start-name" href="/moves/{move.id}">{move.name}</a>
    <small class="start-goal">{move.goal}</small>
    <OtherSetupAdvice move={move}/>
    <footer class="row"><TickButton move={move}/></footer>
  </div>
}

view EasierMove(swap: Swap) {
  best = swap.moves.first() else return

  <div class="swap">
    <Icon name={icons.corner_down_right}/>
    <div>
      <small class="advice">
        "Do this instead, {swap.steps.with_noun("step", "steps")} easier"
      </small>
      <div class="row">
        <a class="swap-name" href="/moves/{best.id}">{best.name}</a>
        <StandingBadge move={best}/>
      </div>
      <small>{best.goal}</small>
      <OtherSetupAdvice move={best}/>
      if swap.moves.size > 1 {
        <small>"Just as near: " <MoveLinks moves={swap.moves[1..]}/></small>
      }
    </div>
  </div>
}
