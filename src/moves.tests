import test_tabs { open_tab }
import server/scenarios { anonymous }
import ./account { join_by_form }
import ./main { play }

with scenarios

test "the guide is for those who have joined, and a sign-out clears every tab" with test_tabs {
  play(() => {
    expect anonymous().send(Server.moves.list()) fails e and e.kind is :signed_out

    tab = open_tab("/")
    join_by_form(tab, "olha")
    expect tab.is_visible("The guide has no moves yet.")
    open_tab("/account").click("Sign out")
    expect tab.is_visible("Sign in") and not tab.is_visible("The guide has no moves yet.")
  })
}
