// A coach and a member make drawn calls to the real server, and to a plain model of the rules. The
// proofs are only about calls that return, so this is what would notice a fair one that panics.
import calls { Edit, Seen }
import random
import server/scenarios { TestClient, kill, start }
import ../share/equipment { Equipment }
import ./account { joined }
import ./coaching
import ./crew { new_coach, new_park }
import ./guide { MoveDetails, details_with }
import ./linking
import ./main { play }
import ./moves
import ./outlook { ShownMove }
import ./park { ParkDetails }
import ./park_upkeep
import ./today
import ./training

// The model knows moves, parks and people by their positions. The first person is the coach.
const needs: List<List<Equipment>> = [[], [], [:rings], [:rope], [:rings, :rope]]
const other_needs: List<List<Equipment>> = [[], [:rings], [:rope], [:rings, :rope]]
const all_moves: List<Int> = [0, 1, 2, 3, 4]

data Person { ticks: Set<Int> = Set(), stars: Set<Int> = Set(), park: Int? = none }

data Model {
  links: Set<(Int, Int)> = Set(),  // The easier move comes first.
  parks: List<Set<Equipment>> = [Set(), Set()],
  people: List<Person> = [Person {}, Person {}],
  // These are each move's other setups.
  others: List<List<List<Equipment>>> = [[], [], [], [], []],
}

fn Model.details(self, move: Int) -> MoveDetails {
  details_with("{move}", needs[move], @others[move])
}

fn Model.setups(self, move: Int) -> List<List<Equipment>> { [needs[move]] + @others[move] }

fn Model.leads_to(self, easier: Int, harder: Int) -> Bool {
  easier == harder or @links.any(link => link.0 == easier and @leads_to(link.1, harder))
}

fn Model.is_equipped(self, park: Int?, move: Int) -> Bool {
  @setups(move).any(setup => setup.all(item => park is some(at) and @parks[at].has(item)))
}

fn Model.ready(self, person: Person, park: Int?) -> List<Int> {
  all_moves.filter(move => {
    not person.ticks.has(move)
      and @is_equipped(park, move)
      and @links.all(link => link.1 != move or person.ticks.has(link.0))
  })
}

// What stands for each of the model's positions on the real server.
data Real { clients: List<TestClient>, move_ids: List<Text>, park_ids: List<Text> }

type Action =
  | tick
  | tick_both
  | star
  | choose
  | link
  | unlink
  | correct
  | add_setup
  | replace_move
  | replace_park

// A move or a park that's removed is added again under its old name, and must then start afresh.
fn take_step(edit real: Real, edit model: Model, edit rng: random.Rng) {
  (who, park, move, other) = (rng.below(2), rng.below(2), rng.below(5), rng.below(5))
  (client, is_coach, is_on) = (real.clients[who], who == 0, rng.below(3) > 0)
  (park_id, move_id, other_id) = (real.park_ids[park], real.move_ids[move], real.move_ids[other])
  match Action.all[rng.below(Action.all.size)] {
    :tick => {
      client.send(Server.training.set_ticked(move_id, is_on))
      set_to(edit model.people[who].ticks, move, is_on)
    }
    :tick_both => {
      client.send(Server.training.tick_all([move_id, other_id]))
      model.people[who].ticks.extend([move, other])
    }
    :star => {
      client.send(Server.training.set_favorite(move_id, is_on))
      set_to(edit model.people[who].stars, move, is_on)
    }
    :choose => {
      client.send(Server.training.choose_park(park_id))
      model.people[who].park = park
    }
    :link => {
      status = client.post_call(Server.linking.link(move_id, other_id)).status()
      expect status
        == if not is_coach { 403 } else if model.leads_to(other, move) { 400 } else { 200 }
      if status == 200 { model.links.add((move, other)) }
    }
    :unlink => {
      status = client.post_call(Server.linking.unlink(move_id, other_id)).status()
      expect status == if is_coach { 200 } else { 403 }
      if is_coach { model.links.swap_remove((move, other)) }
    }
    :correct => {
      item: Equipment = if rng.below(2) == 0 { :rings } else { :rope }
      client.send(Server.park_upkeep.set_equipment(park_id, item, is_on))
      set_to(edit model.parks[park], item, is_on)
    }
    :add_setup => {
      (seen, setup) = (model.details(move), other_needs[rng.below(4)])
      wanted = details_with("{move}", needs[move], model.others[move] + [setup])
      is_useless = model.setups(move).any(earlier => earlier.all(item => setup.has(item)))
      status = client.post_call(Server.coaching.edit_move(move_id, Edit.of(seen, wanted))).status()
      expect status == if not is_coach { 403 } else if is_useless { 400 } else { 200 }
      if status == 200 { model.others[move].push(setup) }
    }
    :replace_move => {
      removal = Server.coaching.remove_move(move_id, Seen.of(model.details(move)))
      (status, is_lead_up) =
        (client.post_call(removal).status(), model.links.any(link => link.0 == move))
      expect status == if not is_coach { 403 } else if is_lead_up { 400 } else { 200 }
      if status != 200 { return }

      model.others[move].clear()
      real.move_ids[move] = client.send(Server.coaching.add_move(model.details(move)))
      model.links.retain(link => link.1 != move)
      for edit person in model.people {
        person.ticks.swap_remove(move)
        person.stars.swap_remove(move)
      }
    }
    :replace_park => {
      seen = Seen.of(ParkDetails { name: "{park}", directions: "" })
      status = client.post_call(Server.park_upkeep.remove(park_id, seen)).status()
      expect status == if is_coach { 200 } else { 403 }
      if not is_coach { return }

      real.park_ids[park] = new_park(client, "{park}", [])
      model.parks[park].clear()
      for edit person in model.people {
        if person.park == park { person.park = none }
      }
    }
  }
}

fn set_to<T: Key + Copy>(edit items: Set<T>, item: T, is_in: Bool) {
  from item

  if is_in { _ = items.add(item) } else { _ = items.swap_remove(item) }
}

fn positions(shown: [ShownMove]) -> List<Int> {
  shown.filter_map(move => move.name.to_int()).sorted()
}

fn expect_agreement(real: Real, model: Model, who: Int) {
  (client, person) = (real.clients[who], model.people[who])
  shown = client.send(Server.moves.list())
  expect positions(shown) == all_moves
  expect positions(shown.filter(move => move.standing is :ticked)) == person.ticks.keys().sorted()
  expect positions(shown.filter(move => move.standing is :ready))
    == model.ready(person, person.park)
  expect shown.sum(move => move.lead_ups.size) == model.links.size

  counts = client.send(Server.today.ready_counts())
  for park, id in real.park_ids { expect counts.get(id) == model.ready(person, park).size }

  found = client.send(Server.today.plan())
  expect found?.park.id == person.park.map(park => real.park_ids[park])
  plan = found else return
  expect positions(plan.ready) == model.ready(person, person.park)
  expect positions(plan.favorites.map(favorite => favorite.move)) == person.stars.keys().sorted()
  expect plan.ticked_count == person.ticks.size
  for favorite in plan.favorites {
    move = positions([favorite.move])[0]
    expect favorite.parks.filter_map(park => park.name.to_int())
      == [0, 1].filter(park => model.is_equipped(park, move))
  }
}

test "the server agrees with a plain model after each call, and after a crash" (seed: u32)
    with scenarios {
  set_time_limit(2m)
  play(() => {
    coach = new_coach()
    var rng = random.new(seed), model = Model {}
    var real = Real {
      move_ids: all_moves.map(move => coach.send(Server.coaching.add_move(model.details(move)))),
      park_ids: ["0", "1"].map(name => new_park(coach, name, [])),
      clients: [coach, joined("olha")],
    }

    for step in 0..120 {
      take_step(edit real, edit model, edit rng)
      if step == 80 {
        kill()
        start([])
      }

      for who in 0..2 { expect_agreement(real, model, who) }
    }
  })
}
