// Scenes run the real main on a simulated network, disk and clock.
import test_tabs { css }
import server/scenarios
import ./account { joined, signed_in }  // so that stet eval has it
import ./crew { seasoned_member }

// Starts the server and runs a scene.
pub fn play(scene: fn()) {
  settings: [Str] = [
    "ADMIN_EMAIL=admin@example.com",
    "ADMIN_PASSWORD=a-password",
    "SMTP={scenarios.mail_relay_address("smtp")}",
    "MAIL_FROM=app@example.com",
    "SITE_URL=https://app.example",
  ]

  scenarios.run(main, settings: settings, scene)
}

test "random presses on the main screens break nothing" with scenarios, test_tabs {
  set_time_limit(2m)
  play(() => {
    olha = seasoned_member()
    person = if each(true, false) { olha } else { signed_in("taras") }
    person.open_tab(each("/", "/moves", "/parks")).run_random_steps(40)
  })
}

test "each link in the bar opens its screen, and is marked while it's open"
    with scenarios, test_tabs {
  play(() => {
    expect not joined("olha").open_tab("/").is_visible("People")

    tab = signed_in("admin").open_tab("/account")
    for (label, address) in [
      ("Today", "/"), ("Moves", "/moves"), ("Parks", "/parks"), ("People", "/people"),
    ] {
      tab.click(label)
      expect tab.address() == address and tab.texts(css("header nav [aria-current]")) == [label]
    }
  })
}
