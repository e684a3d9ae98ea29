// The message that offers to undo a tick, which must never be where she taps next.
import test_tabs { BrowserTab, css }
import server/scenarios { wait }
import ./main { play }
import ./map_words { phone_of }
import ./start_with { Crew }

with scenarios, test_tabs

const bar = ".shell nav"

fn scroll_to_end(tab: BrowserTab) { tab.scroll_by(css(".brand"), 0.0, 100_000.0) }

test "on a phone she presses her way up to Pull-up, and Undo takes back only the last tick" {
  set_time_limit(2m)
  play(() => {
    crew = Crew(["Pull-up"])
    (width, height) = each((360, 740), (390, 844))
    tab = phone_of(crew.olha, true)
    tab.resize(width, height)
    tab.visit("/")
    for press in 0..5 {
      if press > 0 { wait(2s) }
      scroll_to_end(tab)
      button = tab.bounding_box(css(".favorite .tick-button"))
      expect button.y >= 0.0 and button.y + button.height <= F64(height)
      for other in tab.bounding_boxes(css(".toast, .shell > header, {bar}")) {
        expect not other.overlaps(button)
      }

      tab.tap(css(".favorite .tick-button"))
      expect tab.count("Undo") == 1
    }

    way: List<Text> = ["Dead hang", "Incline row", "Australian row", "Scapular pull"]
    expect crew.ticked() == way + ["Negative pull-up"]
    wait(8s)
    expect not tab.bounding_box(css(".toast")).overlaps(tab.bounding_box(css(bar)))
    tab.tap("Parks")
    expect tab.address() == "/parks"
    tab.tap("Undo")
    expect crew.ticked() == way and not tab.is_visible("Undo")
  })
}
