// What the scenes share.
import server/scenarios { TestClient }
import ../share/equipment { Equipment }
import ./guide { details_of }
import ./people { invited }
import ./coaching
import ./linking

pub fn new_coach(name: Str = "taras") -> TestClient { invited(name, :coach).0 }

// Returns the move's id.
pub fn new_move(
  coach: TestClient,
  name: Str,
  needs: [Equipment] = [],
  after: List<Text> = [],
) -> Text {
  id = coach.send(Server.coaching.add_move(details_of(name, needs)))
  for easier in after { coach.send(Server.linking.link(easier, id)) }
  id
}
