// Where the toolbar and the hint are in the window.
import test_tabs { BrowserTab, css, role, wait }
import ./helpers { figures, go_to, hint_shown, miss_save, name_puppets, open_after, open_weekend }
import ./story/plays { best_friday_and_saturday, best_play, lost_saturday, sunday_with_both }

with test_tabs

// This scrolls the desk in a wide window, and else the page.
fn scroll_to_the_bottom(tab: BrowserTab) {
  tab.scroll_by(css(".toolbar"), 0, 5000)
  wait(1s)
}

fn scroll_to_the_top(tab: BrowserTab) {
  tab.scroll_by(css(".toolbar"), 0, -5000)
  wait(1s)
}

fn middle_of(tab: BrowserTab, target: Str) -> (F64, F64) {
  box = tab.bounding_box(target)
  (box.x + box.width / 2.0, box.y + box.height / 2.0)
}

// Taps whatever is at this point of the window.
fn tap_at(tab: BrowserTab, point: (F64, F64)) {
  page = tab.bounding_box(css("html"))
  tab.finger_down(css("html"), point.0 - page.x, point.1 - page.y)
  tab.finger_up()
  wait(800ms)
}

fn remarks_left(tab: BrowserTab) -> Int { tab.count(css(".speech.daughter")) }

// His comfort, what has sunk in, and her nerve, before any forecast.
fn meters(tab: BrowserTab) -> List<Text> { figures(tab).map(figure => Text(figure.cut(' ').0)) }

const windows = [(768, 950), (844, 340), (390, 750), (1280, 800)]

test "two taps in the same place take back two remarks" {
  set_time_limit(2m)
  (width, height) = each(windows)
  tab = open_after(:friday, best_play(:friday)[..5])
  tab.resize(width, height)
  scroll_to_the_bottom(tab)
  finger = middle_of(tab, "Take it back")
  for _ in 0..2 { tap_at(tab, finger) }
  expect remarks_left(tab) == 3 and meters(tab) == ["5", "3", "4"]
}

test "from an ending, taps in the same place take back the whole evening, and then do nothing" {
  set_time_limit(2m)
  (width, height) = each(windows)
  tab = open_after(:friday, best_play(:friday))
  tab.resize(width, height)
  scroll_to_the_bottom(tab)
  finger = middle_of(tab, "Take it back")
  for left in [5, 4, 3, 2, 1, 0, 0] {
    tap_at(tab, finger)
    expect remarks_left(tab) == left
  }

  expect meters(tab) == ["3", "0", "6"]
}

// In each layout, these go from far shorter than the page to far taller. Stet's test browser only
// draws capitals while a test measures, and at 320 pixels that wraps a card's label and moves the
// toolbar by itself. So these start at 360, where the toolbar also has two rows.
const all_shapes = [
  (360, 320), (360, 568), (360, 2200), (390, 750), (768, 950), (768, 1440), (844, 340), (896, 2200),
  (897, 320), (1280, 500), (1366, 650), (1280, 800), (2560, 1400),
]

const long_names: List<(Str, Str)> = [
  ("fox", "Bartholomews"), ("mouse", "Wilhelminawm"), ("bear", "Montgomeryww"),
  ("moth", "Maximilianww"),
]

fn expect_to_stay_put(tab: BrowserTab, button: Str) {
  (x, y) = middle_of(tab, button)
  page = tab.bounding_box(css("html"))
  tab.point_at(css("html"), x - page.x, y - page.y)  // This is far quicker than a finger.
  tab.pointer_down()
  tab.pointer_up()
  wait(800ms)
  expect (middle_of(tab, button).1 - y).abs() < 1.0
}

test "in any window, and however it's scrolled, a button of the toolbar stays where it's tapped" {
  set_time_limit(2m)
  (width, height) = each(all_shapes)
  short_of_the_bottom = each(0.0, 12.0)
  tab = open_weekend(best_friday_and_saturday + [(:sunday, sunday_with_both)])
  name_puppets(tab, long_names)
  tab.resize(width, height)
  scroll_to_the_bottom(tab)
  tab.scroll_by(css(".toolbar"), 0, -short_of_the_bottom)
  wait(1s)
  for left in reverse 0..sunday_with_both.size {
    expect_to_stay_put(tab, "Take it back")
    if left > 4 { expect_to_stay_put(tab, "Ask the smaller puppet") }
    expect remarks_left(tab) == left
  }
}

test "so does Start over, when it doesn't ask first" {
  set_time_limit(2m)
  (width, height) = each(windows)
  tab = open_after(:saturday, lost_saturday)
  tab.resize(width, height)
  scroll_to_the_bottom(tab)
  expect_to_stay_put(tab, "Start over")
  expect remarks_left(tab) == 0
}

test "a button stays put when the page shrinks to fit the window, and has no way left to scroll" {
  tab = open_after(:friday, best_play(:friday)[..5])
  tab.resize(768, 950)
  tab.click("Ask the smaller puppet")
  height = tab.bounding_box(css(".page")).height.to_int_clamped(0, 5000)
  tab.resize(768, height - 15)
  scroll_to_the_top(tab)
  expect_to_stay_put(tab, "Take it back")
  expect remarks_left(tab) == 4

  // It had to be shifted to stay there, and a visit to Monday ends that.
  expect tab.attribute(css(".toolbar"), "style") != "top: 0px;"
  go_to(tab, "monday")
  go_to(tab, "friday")
  expect tab.attribute(css(".toolbar"), "style") == "top: 0px;"
}

test "taking a remark back by a key leaves a phone looking at the stage" {
  key = each("u", "enter")
  tab = open_after(:friday, best_play(:friday))
  tab.resize(390, 750)
  tab.focus("Take it back")
  scroll_to_the_top(tab)
  tab.press(key)
  expect remarks_left(tab) == 5 and tab.bounding_box(css(".page")).y == 0.0
}

test "a press that finds Monday open in the save, and so takes the toolbar away, does no harm" {
  tab = open_after(:friday, best_play(:friday))
  miss_save(tab, `{"is_monday": true}`)
  tab.click("Take it back")
  wait(1s)
  expect tab.is_visible("The van hasn't come yet") and tab.count(role(:alert)) == 0
}

// All of the hint's words are in the window and in the desk, and nothing is over their corners.
fn expect_readable_hint(tab: BrowserTab, window_height: Int) {
  (words, desk) = (tab.bounding_box(css(".whisper p")), tab.bounding_box(css(".desk")))
  expect words.y >= max(desk.y, 0.0)
  expect words.y + words.height <= min(desk.y + desk.height, F64(window_height))
  for x in [1.0, words.width - 1.0] {
    for y in [1.0, words.height - 1.0] { tab.point_at(css(".whisper p"), x, y) }
  }
}

test "a hint's warning can be read, whether it's asked for from the bottom or by H from the top" {
  set_time_limit(2m)
  (width, height) = each((768, 950), (844, 340), (320, 568))
  tab = open_after(:friday, [(:confession, :wood)])
  tab.resize(width, height)
  if each(true, false) {
    scroll_to_the_bottom(tab)
    tap_at(tab, middle_of(tab, "Ask the smaller puppet"))
  } else {
    scroll_to_the_top(tab)
    tab.press("h")
  }

  expect hint_shown(tab)
    == "Psst. Try “Row C” through the Fox. The best ending is out of reach unless you take back 1 remark."
  expect_readable_hint(tab, height)
}

test "on a small laptop, Sunday's first hint can be read with both keepsakes and long names" {
  tab = open_weekend(best_friday_and_saturday + [(:sunday, [])])
  name_puppets(tab, long_names)
  tab.resize(1366, 650)
  if each(true, false) { tab.click("Ask the smaller puppet") } else { tab.press("h") }
  expect_readable_hint(tab, 650)
}

test "in any window a hint can be read, each time that it's asked for and once he has answered" {
  set_time_limit(2m)
  (width, height) = each(all_shapes)
  tab = open_after(:friday, [(:confession, :wood)])
  name_puppets(tab, long_names)
  tab.resize(width, height)
  for ask in ["h", "h", "enter"] {
    tab.focus("Ask the smaller puppet")
    scroll_to_the_top(tab)
    tab.press(ask)
    expect_readable_hint(tab, height)
  }

  // His answers bring back the forecast above the hint, and then the ending when he leaves.
  for (remark, ending_count) in [("Row C", 0), ("Six nights a week", 1)] {
    tab.click(remark)
    tab.click(css(".say"))
    tab.press("h")
    expect_readable_hint(tab, height)
    wait(4s)
    expect tab.count(css("#ending")) == ending_count
    expect_readable_hint(tab, height)
  }
}
