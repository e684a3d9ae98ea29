// What the scenes share.
import server/scenarios { TestClient }
import ../share/equipment { Equipment }
import ./guide { details_of }
import ./park { ParkDetails }
import ./park_upkeep
import ./people { invited }
import ./coaching
import ./linking

pub fn new_coach(name: Str = "taras") -> TestClient { invited(name, :coach).0 }

// Returns the move's id.
pub fn new_move(
  coach: TestClient,
  name: Str,
  needs: [Equipment] = [],
  after: List<Text> = [],
) -> Text {
  id = coach.send(Server.coaching.add_move(details_of(name, needs)))
  for easier in after { coach.send(Server.linking.link(easier, id)) }
  id
}

// Returns the park's id.
pub fn new_park(member: TestClient, name: Str, items: [Equipment]) -> Text {
  member.send(Server.park_upkeep.add(ParkDetails { name, directions: "" }, items))
}
