// That the page fits its window. scrolling.tests has the toolbar and the hint staying in view.
import test_tabs { BrowserTab, css, open_tab, wait }
import ./helpers { go_to, name_puppets, open_after, open_monday, open_weekend, say }
import ./story/night { Night }
import ./story/plays { best_play, best_weekend, varied_weekends }

with test_tabs

test "on a phone it fits the screen, and goes back up to the stage when she speaks" {
  tab = open_tab("/")
  tab.resize(360, 700)
  tab.click("Six nights a week")
  expect not tab.overflows_horizontally(css("html"))
  tab.scroll_by(css("html"), 0, 600)
  expect tab.bounding_box(css(".stage")).y < -100.0
  tab.click(css(".say"))
  wait(1s)
  expect tab.bounding_box(css(".stage")).y > -1.0
  wait(4s)
  expect tab.is_visible("He has gone up to bed") and tab.bounding_box(css(".stage")).y > -1.0
}

test "on a small laptop, the Say button is in view without scrolling" {
  tab = open_tab("/")
  tab.resize(1366, 650)
  go_to(tab, "sunday")
  tab.click("The corridor")
  button = tab.bounding_box(css(".say"))
  expect button.y + button.height < 650.0
}

test "on a small laptop, the keepsakes leave the hint and the toolbar in view" {
  tab = open_weekend([(:friday, best_play(:friday)), (:sunday, [])])
  tab.resize(1366, 650)
  tab.click("Ask the smaller puppet")
  (toolbar, desk) = (tab.bounding_box(css(".toolbar")), tab.bounding_box(css(".desk")))
  expect toolbar.y + toolbar.height <= desk.y + desk.height
}

test "in a short, wide window, his answer can be read" {
  tab = open_tab("/")
  tab.resize(1280, 360)
  say(tab, "His hands", "The Fox")
  expect tab.bounding_box(css(".transcript")).height > 100.0
}

test "on the narrowest phone, the page doesn't scroll sideways" {
  tab = open_tab("/")
  tab.resize(320, 640)
  expect not tab.overflows_horizontally(css("html"))
}

// The widths include both sides of each point at which the layout changes.
test "at any size of window, the conversation has room and nothing spills out" {
  set_time_limit(2m)
  tab = open_after(:sunday, best_play(:sunday)[..7])
  tab.click("Did they tell you?")
  for width in [320, 360, 576, 577, 896, 897, 1280, 2560] {
    for height in [320, 480, 800, 1400] {
      tab.resize(width, height)
      expect tab.bounding_box(css(".transcript")).height > 100.0
      expect not tab.overflows_horizontally(css("html, .meters, .voices, .remarks, .transcript"))
    }
  }
}

// The widths include both sides of each point at which the layout changes.
test "at any size of window, all four tabs are in view and nothing on Monday spills out" {
  set_time_limit(2m)
  tab = open_monday(best_weekend)
  for width in [320, 360, 576, 577, 704, 705, 896, 897, 1280, 2560] {
    for height in [320, 800] {
      tab.resize(width, height)
      expect tab.bounding_box(css(".reckoning")).height > 100.0
      expect not tab.overflows_horizontally(css("html, .nights, .reckoning, .comfort, .farewell"))
    }
  }
}

test "on a phone, going on to Monday starts from its picture" {
  tab = open_weekend(best_weekend)
  tab.resize(360, 700)
  tab.scroll_by(css("html"), 0, 600)
  tab.click("Go on to Monday")
  wait(1s)
  expect tab.bounding_box(css(".street")).y > -1.0
}

test "all three of who's who's columns fit on a phone" {
  tab = open_tab("/")
  tab.resize(360, 740)
  tab.click("Who's who")
  cell = tab.bounding_box(css("td", text: "The Mouse"))
  expect cell.x + cell.width < 345.0
}

test "in a tall, narrow window, an evening reaches the bottom, and Monday doesn't stretch" {
  tab = open_tab("/")
  tab.resize(768, 2200)
  toolbar = tab.bounding_box(css(".toolbar"))
  expect 2180.0 <= toolbar.y + toolbar.height <= 2200.0
  go_to(tab, "monday")
  waiting = tab.bounding_box(css(".waiting"))
  expect waiting.height < 300.0 and waiting.y + waiting.height < 1100.0
}

const ordinary_long_names = ["Wilhelmina-M", "Mademoiselle", "Maximilianus", "Bartholomews"]
const widest_names = ["WWWWWWWWWWWW", "WWWWWWWWWWWM", "WWWWWWWWWWWÆ", "MWWWWWWWWWWW"]

// None of these is cut off or spills out, at each side of each point at which the layout changes.
fn expect_to_fit(tab: BrowserTab, holders: Str) {
  for width in [320, 352, 353, 416, 417, 448, 449, 576, 577, 897, 1280] {
    tab.resize(width, 700)
    expect not tab.overflows_horizontally(css("html, {holders}"))
  }
}

test "the longest names fit on every day and in both leaflets, from 320 pixels up" {
  set_time_limit(2m)
  names = each(ordinary_long_names, widest_names)
  tab = open_weekend(varied_weekends[2])
  name_puppets(tab, [
    ("fox", names[0]),
    ("mouse", names[1]),
    ("bear", names[2]),
    ("moth", names[3]),
  ])
  go_to(tab, "monday")
  expect tab.texts(css(".goodbye .speaker")) == [names[3]]
  expect_to_fit(tab, ".reckoning, .speech, .cue, .comfort, .zones, .zone small, .farewell")

  for night in Night.all {
    go_to(tab, night.name)
    expect_to_fit(tab, ".transcript, .speech, .steps li, .curtain")
    tab.click("Take it back")
    tab.click(names[0])
    expect_to_fit(tab, ".meters, .zones, .zone small, .voices, .voice, .rehearsal, .say")
  }

  for (leaflet, holders) in [("Who's who", "input, td, td *"), ("How to play", ".rules, .keys")] {
    tab.click(leaflet)
    expect_to_fit(tab, "dialog, {holders}")
    tab.press("escape")
  }
}
