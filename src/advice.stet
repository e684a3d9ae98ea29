// What a member is told about a favorite: to go ahead, which move to start with, or which easier
// move to do instead, and in what order if several tie. visit.stet says which moves are ready.
part proofs/advice

import ./chains { leads_up, leads_up_in }
import ./facts { suits }
import ./guide { Guide }
import ./links
import ./outlook { Outlook, ShownMove, lists }
import ./plan_facts { are_the_ready_moves, is_nearest, is_right_advice, is_right_start }
import ./progress { Progress }
import ./state { State }
import ./visit { Visit }

// `moves` tie for nearest, at `steps` links back, and the best of them comes first.
pub data Swap { moves: List<ShownMove>, steps: Int }

// There's no `start` if her park suits none of the moves that she could start with.
pub type FavoriteAdvice =
  | go_ahead
  | lead_ups_first(lead_ups: List<ShownMove>, start: ShownMove?)
  | equipment_missing(Swap?)

// What's worked out once, for all her favorites.
pub type Adviser {
  pub readonly mine: Outlook,
  pub readonly ready: List<ShownMove>,  // This is "Ready to try here", by level and then by name.
  unticked: Guide,  // Her ticked moves are left out, so looking back through this stops at a tick.
}

pub spec fn Adviser.is_made_from(self, db: State, own: Progress) -> Bool {
  @mine.is_made_from(db, own)
    and are_the_ready_moves(@ready, db, own)
    and is_unticked_part(@unticked, db, own)
}

pub fn Adviser.new(db: State, own: Progress) -> Adviser {
  claim result.is_made_from(db, own)

  mine = Outlook(db, own)
  ready = mine.show_all(mine.visit.ready_to_try())
  unticked = mine.visit.guide.filter((id, _) => not own.ticks.has(id))
  Adviser { mine, ready, unticked }
}

pub fn Adviser.advice_for(self, favorite: ShownMove) -> FavoriteAdvice {
  claim every db: State {
    every own: Progress {
      if @is_made_from(db, own) and favorite.is_true_for(db, own) {
        is_right_advice(db, own, favorite.id, result)
          and if result is :lead_ups_first(_, start) {
            is_right_start(db, own, favorite.id, @ready, start)
          }
      }
    }
  }

  if not favorite.setups.fits() { return :equipment_missing(swap_for(@mine, favorite.id)) }
  if favorite.standing is not :lacks_lead_ups { return :go_ahead }
  lead_ups = @mine.show_all(favorite.lead_ups).filter(move => move.standing is not :ticked)
  :lead_ups_first(lead_ups, @start_for(favorite.id))
}

// She starts with the first move that she's ready to try, of those that are in the favorite's way.
fn Adviser.start_for(self, favorite: Text) -> ShownMove? {
  claim every db: State {
    every own: Progress {
      if @is_made_from(db, own) { is_right_start(db, own, favorite, @ready, result) }
    }
  } by {
    looks_back_in_the_rows(db, own, @unticked, favorite)
  }

  in_her_way = links.all_easier_than(@unticked, favorite)
  @ready.first_where(move => in_her_way.has(move.id))
}

// In a tie, a move that she can already do comes before a new one, and a harder before an easier.
fn swap_for(mine: Outlook, favorite: Text) -> Swap? {
  claim every db: State {
    every own: Progress {
      if mine.is_made_from(db, own) { is_nearest(db, own, favorite, result) }
    }
  } by {
    searches_the_rows(db, own, mine, favorite)
  }

  nearest = try nearest_easier(mine.visit, favorite)
  moves = mine.show_all(nearest.ids).sorted_by(move => (move.standing is not :ticked, -move.level))
  prove every id: Text { lists(moves, id) == nearest.ids.has(id) }
  prove lists(moves, nearest.ids[0])
  Swap { moves, steps: nearest.steps }
}

// The moves that tie for nearest, each `steps` links back from a favorite.
data Nearest { ids: List<Text>, steps: Size }

// Looks back from a favorite one link at a time, through moves that she can't do here too.
fn nearest_easier(visit: Visit, favorite: Text) -> Nearest? {
  spec moves = SpecMap.of(visit.guide)

  // What's offered leads up to the favorite, and she can do it here. No move that ties is left out.
  claim if result is some(nearest) {
    1 <= nearest.steps <= visit.guide.size and not nearest.ids.is_empty() and every id: Text {
      nearest.ids.has(id) == (leads_up_in(moves, id, favorite, nearest.steps) and visit.suits(id))
    }
  }

  // If any easier move would do, one that's at least as near is offered. A chain that's longer than
  // the guide would have to go round in a circle.
  claim every id: Text {
    every steps in 1..=visit.guide.size {
      if leads_up_in(moves, id, favorite, steps) and visit.suits(id) {
        result is some(nearest) and nearest.steps <= steps
      }
    }
  }

  var layer: List<Text> = [favorite]
  for steps in 1..=visit.guide.size {
    invariant every id: Text { layer.has(id) == leads_up_in(moves, id, favorite, steps - 1) }

    invariant every id: Text {
      every fewer in 1..steps {
        not (leads_up_in(moves, id, favorite, fewer) and visit.suits(id))
      }
    }

    layer = links.one_step_back(visit.guide, layer)
    ids = layer.filter(id => visit.can_offer(id))
    if not ids.is_empty() { return Nearest { ids, steps } }
  }

  none
}
