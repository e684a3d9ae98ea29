import server/access_test { Customer }
import server/scenarios { anonymous }
import server/two_worlds
import ./account { joined, signed_in }
import ./crew { new_coach, new_move, new_park }
import ./guide { details_with }
import ./main { play }
import ./park { ParkDetails }
import ./park_upkeep
import ./people { invited }
import ./training
import ./coaching

// This fails if a user can see or change what's another's, or use what's only for coaches. It finds
// each export by itself. What the crew is meant to share is listed here.
test "each route keeps users apart" with scenarios {
  set_time_limit(5m)
  access_test.run(play, set_up_users, [
    :shared("/_calls/account/join"),
    :shared("/_calls/reset/*"),
    :shared("/_calls/moves/*"),
    :shared("/_calls/parks/*"),
    :shared_reply("/_calls/today/*"),  // They name the crew's moves and parks.
    :shared_input("/_calls/training/*", "park_id"),
    :shared_input("/_calls/training/*", "move_id"),
    :shared_input("/_calls/training/*", "move_ids"),
    :shared("/_calls/park_upkeep/* except /_calls/park_upkeep/remove"),
  ])
}

// The test above lets a `:shared` route send anything. This one plays a scene twice, changing only
// a secret, and fails if any route then sends an outsider something different.
test "only coaches can tell what a member's email address is" with scenarios {
  set_time_limit(5m)
  two_worlds.run(play, worlds => {
    (admin, (bo, _)) = (signed_in("admin"), invited("bo"))
    _ = worlds.secretly_either(
      owner: admin,
      outsiders: [bo, anonymous()],
      () => admin.post_call(Server.people.invite("Ann", "ann@example.com", :member)),
      () => admin.post_call(Server.people.invite("Ann", "amy@example.com", :member)),
    )

    // The test can't make up this call by itself.
    for other in [bo, anonymous()] { _ = other.post_call(Server.coaching.load_starter_guide()) }
  })
}

test "only coaches can tell the email address of someone who changed a park" with scenarios {
  set_time_limit(5m)
  two_worlds.run(play, worlds => {
    (admin, others) = (signed_in("admin"), [invited("bo").0, anonymous()])
    (ann, amy) = (joined("ann", shown_as: "Ann"), joined("amy", shown_as: "Ann"))
    adding = Server.park_upkeep.add(ParkDetails { name: "Obolon", directions: "" }, [])
    _ = worlds.secretly_either(
      owner: admin,
      outsiders: others,
      () => ann.post_call(adding),
      () => amy.post_call(adding),
    )

    // The test can't make up this call by itself.
    for other in others { _ = other.post_call(Server.coaching.load_starter_guide()) }
  })
}

test "nobody else can tell what a member has ticked, starred or chosen" with scenarios {
  set_time_limit(5m)
  two_worlds.run(play, worlds => {
    (coach, olha) = (new_coach(), joined("olha"))
    hang = new_move(coach, "Hang", [:high_bar])
    dip = new_move(coach, "Ring dip", [:rings], after: [hang])
    obolon = new_park(coach, "Obolon", [:high_bar])
    others = [signed_in("admin"), coach, joined("ivan"), anonymous()]
    _ = worlds.secretly(owner: olha, outsiders: others, () => {
      olha.send(Server.training.choose_park(obolon))
      olha.send(Server.training.set_favorite(dip, true))
      olha.post_call(Server.training.set_ticked(hang, true))
    })

    // The test can't make up this call by itself.
    for other in others { _ = other.post_call(Server.coaching.load_starter_guide()) }
  })
}

// List what a lower role may use after `except`, so that a route that's added later is refused too.
const only_for_head_coaches = """
  /_calls/people/* except /_calls/people/list /_calls/people/invite /_calls/people/withdraw
  /_calls/people/set_disabled /_calls/people/author_emails
  """

// This is called for each of two users, on one server. If the test can't make an export work, it
// prints a line to add here, and a release waits for that.
fn set_up_users(name: Str) -> Customer {
  (user, signed_out, admin) = (joined(name), joined("old-{name}"), signed_in("admin"))
  expect signed_out.post("/_calls/sign_out", "").status() == 204
  ((clerk, _), (leaver, leaver_id)) =
    (invited("clerk-{name}", :coach), invited("left-{name}", :coach))
  details = details_with("Move for {name}", [:rope, :pole], [[:rings, :bench], [:wall]])
  user.send(Server.training.tick_all([admin.send(Server.coaching.add_move(details))]))
  user.send(Server.training.choose_park(new_park(user, "Park for {name}", [])))
  Customer {
    people: [user],
    staff: [copy admin, copy clerk],
    staff_only: [
      "/_calls/people/*", "/_calls/coaching/*", "/_calls/linking/*", "/_calls/park_upkeep/remove",
      "/_calls/starter_setups/add",
    ],
    refused: [(signed_out, "/_calls/account/my_name"), (clerk, only_for_head_coaches)],
    leavers: [(leaver, admin.new_call(Server.people.set_disabled(leaver_id, true)))],
  }
}
