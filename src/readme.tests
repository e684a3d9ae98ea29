// The example in README.md, step by step. Change the two together.
import test_tabs { css, open_tab }
import server/scenarios
import ./account { sign_in_by_form }
import ./crew { favorite_card, ready_names }
import ./main { play }

test "README's example goes from an empty server to a plan" with scenarios, test_tabs {
  play(() => {
    tab = open_tab("/")
    sign_in_by_form(tab, "admin", "a-password")
    for label in ["Moves", "Load the starter guide", "Parks", "Add a park"] { tab.click(label) }
    tab.type("Name", "Obolon")
    for label in ["High bar", "Low bar", "Add the park", "Train at Obolon"] { tab.click(label) }
    tab.click("Moves")
    for name in ["Dead hang", "Incline row", "Australian row"] { tab.click("I can do {name}") }
    tab.click("Favorite Ring row")
    tab.click("Today")

    expect ready_names(tab)
      == ["Glute bridge", "Incline push-up", "Knee push-up", "Plank", "Squat", "Scapular pull"]
    expect favorite_card(tab, "Ring row") == [
      "No rings here",
      "Do this instead, 1 step easier",
      "Australian row",
      "Can do",
      "3 sets of 10",
    ]
    expect tab.texts(css(".elsewhere h3")) == ["Support hold", "Ring row"]

    tab.click("I can do Scapular pull")
    expect ready_names(tab)[5..] == ["Negative pull-up"]
  })
}
