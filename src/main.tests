// Scenes run the real main on a simulated network, disk and clock.
import test_tabs { css }
import server/scenarios
import ./account { joined, signed_in }
import ./crew { new_move, new_park, seasoned_member }
import ./training

// Starts the server and runs a scene.
pub fn play(scene: fn()) { play_on([], scene) }

// The same, on a disk that already has these files.
fn play_on(files: [(Str, [u8])], scene: fn()) {
  settings: [Str] = [
    "ADMIN_EMAIL=admin@example.com",
    "ADMIN_PASSWORD=a-password",
    "SMTP={scenarios.mail_relay_address("smtp")}",
    "MAIL_FROM=app@example.com",
    "SITE_URL=https://app.example",
  ]

  scenarios.run(main, settings: settings, files: files, scene)
}

// Runs a scene on a data folder that has these three files.
pub fn play_on_saved(first: [u8], second: [u8], end: [u8], scene: fn()) {
  files: [(Str, [u8])] = [
    ("data/state.0", first),
    ("data/state.1", second),
    ("data/state.end", end),
  ]
  play_on(files, () => {
    // Every scene sends the same idempotency keys, so let the saved ones expire.
    scenarios.move_clock(48h)
    scenarios.wait(2m)
    scene()
  })
}

test "random presses on the main screens break nothing" with scenarios, test_tabs {
  set_time_limit(2m)
  play(() => {
    olha = seasoned_member()
    person = if each(true, false) { olha } else { signed_in("taras") }
    person.open_tab(each("/", "/moves", "/parks")).run_random_steps(40)
  })
}

test "once a press has been saved, nothing warns against leaving" with scenarios, test_tabs {
  set_time_limit(2m)
  play(() => {
    coach = signed_in("admin")
    park = "/parks/{new_park(coach, "Obolon", [])}"
    lunge = "/moves/{new_move(coach, "Lunge", after: [new_move(coach, "Squat")])}"
    saves: List<(Text, List<Text>)> = [
      (park, ["Rope"]),
      (park, ["This list is still right"]),
      (park, ["Train at Obolon"]),
      ("/", ["Favorite Squat"]),
      ("/", ["I can do Squat"]),
      ("/", ["I can do Lunge", "Undo"]),
      ("/moves", ["I can do Squat"]),
      (lunge, ["I can do Lunge", "Tick 1 easier move too"]),
      (lunge, ["Unlink Squat", "Unlink"]),
      ("{lunge}/edit", ["Save"]),
      ("{lunge}/edit", ["Remove this move", "Remove"]),
      ("{park}/edit", ["Save"]),
      ("{park}/edit", ["Remove this park", "Remove"]),
    ]

    tab = coach.open_tab("/")
    for (address, presses) in saves {
      tab.visit(address)
      for label in presses { tab.click(label) }
      tab.reload()
      expect tab.browser_messages().is_empty() and not tab.is_visible("Dismiss")
    }
  })
}

test "each link in the bar opens its screen, and is marked while it's open"
    with scenarios, test_tabs {
  play(() => {
    expect not joined("olha").open_tab("/").is_visible("People")

    tab = signed_in("admin").open_tab("/account")
    for (label, address) in [
      ("Today", "/"), ("Moves", "/moves"), ("Parks", "/parks"), ("People", "/people"),
    ] {
      tab.click(label)
      expect tab.address() == address and tab.texts(css("header nav [aria-current]")) == [label]
    }
  })
}

test "the longest names don't push any screen wider than a phone" with scenarios, test_tabs {
  set_time_limit(2m)
  play(() => {
    (coach, name) = (signed_in("admin"), "Щ".repeat(60))
    (park_id, move_id) = (new_park(coach, name, [:rope]), new_move(coach, name, [:rope]))
    favorite = new_move(coach, "Ring dip", [:rings], after: [move_id])
    coach.send(Server.training.choose_park(park_id))
    coach.send(Server.training.set_favorite(favorite, true))

    tab = coach.open_tab("/account")
    tab.resize(360, 800)
    for address in [
      "/",
      "/moves",
      "/moves?search=rope",
      "/moves/{move_id}",
      "/moves/{favorite}",
      "/parks",
      "/parks/{park_id}",
    ] {
      tab.visit(address)
      expect not tab.overflows_horizontally(css("html"))
    }
  })
}
