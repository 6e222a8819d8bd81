// Where the toolbar is in the window.
import test_tabs { BrowserTab, css, wait }
import ./helpers { open_after }
import ./story/plays { best_play }

with test_tabs

// One of these scrolls, by the width of the window.
fn scroll_to_the_bottom(tab: BrowserTab) {
  tab.scroll_by(css(".toolbar"), 0, 5000)
  wait(1s)
}

fn middle_of(tab: BrowserTab, target: Str) -> (F64, F64) {
  box = tab.bounding_box(target)
  (box.x + box.width / 2.0, box.y + box.height / 2.0)
}

// Taps whatever is at this point of the window.
fn tap_at(tab: BrowserTab, point: (F64, F64)) {
  page = tab.bounding_box(css("html"))
  tab.finger_down(css("html"), point.0 - page.x, point.1 - page.y)
  tab.finger_up()
  wait(800ms)
}

fn remarks_left(tab: BrowserTab) -> Int { tab.count(css(".speech.daughter")) }

// His comfort, what has sunk in, and her nerve, before any forecast.
fn meters(tab: BrowserTab) -> List<Text> {
  helpers.figures(tab).map(figure => Text(figure.cut(' ').0))
}

const windows = [(768, 950), (844, 340), (390, 750), (1280, 800)]

test "two taps in the same place take back two remarks" {
  set_time_limit(2m)
  (width, height) = each(windows)
  tab = open_after(:friday, best_play(:friday)[..5])
  tab.resize(width, height)
  scroll_to_the_bottom(tab)
  finger = middle_of(tab, "Take it back")
  for _ in 0..2 { tap_at(tab, finger) }
  expect remarks_left(tab) == 3 and meters(tab) == ["5", "3", "4"]
}

test "from an ending, taps in the same place take back the whole evening, and then do nothing" {
  set_time_limit(2m)
  (width, height) = each(windows)
  tab = open_after(:friday, best_play(:friday))
  tab.resize(width, height)
  scroll_to_the_bottom(tab)
  finger = middle_of(tab, "Take it back")
  for left in [5, 4, 3, 2, 1, 0, 0] {
    tap_at(tab, finger)
    expect remarks_left(tab) == left
  }

  expect meters(tab) == ["3", "0", "6"]
}
