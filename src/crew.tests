// What the scenes share.
import calls { Seen }
import server/scenarios { TestClient }
import ../share/equipment { Equipment }
import ./guide { details_of }
import ./park { ParkDetails }
import ./park_upkeep
import ./parks
import ./people { invited }
import ./account { joined }
import ./coaching
import ./training
import ./moves

pub fn new_coach(name: Str = "taras") -> TestClient { invited(name, :coach).0 }

// Returns the move's id.
pub fn new_move(
  coach: TestClient,
  name: Str,
  needs: [Equipment] = [],
  after: List<Text> = [],
) -> Text {
  coach.send(Server.coaching.add_move(details_of(name, needs), lead_ups: after))
}

// Returns the moves' ids, by name.
pub fn load_starter_moves(coach: TestClient) -> Map<Text, Text> {
  coach.send(Server.coaching.load_starter_guide())
  Map.of(coach.send(Server.moves.list()), move => (move.name, move.id))
}

pub fn park_named(name: Str) -> ParkDetails { ParkDetails { name, directions: "" } }

// Returns the park's id.
pub fn new_park(member: TestClient, name: Str, items: [Equipment]) -> Text {
  member.send(Server.park_upkeep.add(park_named(name), items))
}

pub fn confirm(member: TestClient, id: Str) {
  seen = Seen.of(member.send(Server.parks.one(id)).equipment)
  member.send(Server.park_upkeep.confirm(id, seen))
}

// Sets up a crew that has been training for a while, and returns one of its members.
pub fn seasoned_member() -> TestClient {
  (coach, olha) = (new_coach("Taras"), joined("Olha"))
  coach.send(Server.coaching.load_starter_guide())
  _ = new_park(coach, "Hydropark Kachalka", Equipment.all)
  _ = new_park(olha, "Holosiivskyi Park", [:high_bar, :bench])
  natalka = new_park(coach, "Natalka Park", [:high_bar, :low_bar, :wall_bars, :monkey_bars, :bench])
  olha.send(Server.training.choose_park(natalka))
  for move in olha.send(Server.moves.list()) {
    if move.level <= 2 { olha.send(Server.training.set_ticked(move.id, true)) }
    if move.name is "Dip" | "Pull-up" | "Ring row" | "Push-up" {
      olha.send(Server.training.set_favorite(move.id, true))
    }
  }

  olha
}
