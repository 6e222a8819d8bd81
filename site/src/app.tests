import test_tabs { css, open_tab, role, wait }
import ./helpers { go_to, last_words, open_after, open_save, open_weekend, say, speakers }
import ./story/plays { best_play }

with test_tabs

test "a remark is retold as the voice changes, with the real names above the fable's" {
  tab = open_tab("/")
  tab.click("Did you read it?")
  tab.click("Bare hands")
  expect tab.texts(css(".rehearsal .words")) == ["Dad. No voices. Did you read the diary?"]
  tab.click("The Mouse")
  expect tab.texts(css(".rehearsal .words"))
    == ["And who was it, in the story, who took the hidden crumb?"]
  expect tab.attribute(css(".rehearsal .counterpart"), "data-real") == "the diary"
  expect tab.is_visible("Say it through the Mouse")
}

test "the Fox has Nell's sorrow, and Nell's name above her" {
  tab = open_tab("/")
  tab.click("She stopped writing")
  tab.click("The Fox")
  expect tab.texts(css(".rehearsal .words")).join("").starts_with("The Fox has not sung a note")
  expect tab.attribute(css(".rehearsal .counterpart", text: "The Fox"), "data-real") == "Nell"
}

test "he answers from further out as he grows comfortable, whichever voice she uses" {
  tab = open_tab("/")
  say(tab, "His hands", "The Mouse")
  say(tab, "Nine days of rain", "The Fox")
  expect speakers(tab) == ["The Moth", "The Mouse", "The Bear", "The Fox", "Dad"]
  expect last_words(tab).starts_with("Three socks.")
}

test "a remark is used up, even by a double click, but the question isn't" {
  tab = open_tab("/")
  tab.click("His packing")
  tab.double_click(css(".say"))
  wait(5s)
  say(tab, "Did you read it?", "The Mouse")
  expect speakers(tab).size == 5
  expect tab.is_disabled("His packing") and not tab.is_disabled("Did you read it?")
}

test "the conversation is still there after a reload" {
  tab = open_tab("/")
  say(tab, "Row C", "The Mouse")
  tab.reload()
  expect speakers(tab) == ["The Moth", "The Mouse", "The Moth"]
}

test "two tabs that hold the same remark can't both say it" {
  first = open_tab("/")
  second = open_tab("/")
  second.click("His hands")
  say(first, "His hands", "The Fox")
  expect second.count(css(".say")) == 0 and second.is_disabled("His hands")
  say(second, "Row C", "The Fox")
  expect speakers(first) == ["The Moth", "The Fox", "The Bear", "The Fox", "The Moth"]
}

test "on a phone it fits the screen, and goes back up to the stage when she speaks" {
  tab = open_tab("/")
  tab.resize(360, 700)
  tab.click("Six nights a week")
  expect not tab.overflows_horizontally(css("html"))
  tab.scroll_by(css("html"), 0, 600)
  expect tab.bounding_box(css(".stage")).y < -100.0
  tab.click(css(".say"))
  wait(1s)
  expect tab.bounding_box(css(".stage")).y > -1.0
  wait(4s)
  expect tab.is_visible("He has gone up to bed") and tab.bounding_box(css(".stage")).y > -1.0
}

test "on a small laptop, the Say button is in view without scrolling" {
  tab = open_tab("/")
  tab.resize(1366, 650)
  go_to(tab, "sunday")
  tab.click("The corridor")
  button = tab.bounding_box(css(".say"))
  expect button.y + button.height < 650.0
}

test "on a small laptop, the keepsakes leave the hint and the toolbar in view" {
  tab = open_weekend([(:friday, best_play(:friday)), (:sunday, [])])
  tab.resize(1366, 650)
  tab.click("Ask the smaller puppet")
  (toolbar, desk) = (tab.bounding_box(css(".toolbar")), tab.bounding_box(css(".desk")))
  expect toolbar.y + toolbar.height <= desk.y + desk.height
}

test "in a short, wide window, his answer can be read" {
  tab = open_tab("/")
  tab.resize(1280, 360)
  say(tab, "His hands", "The Fox")
  expect tab.bounding_box(css(".transcript")).height > 100.0
}

test "on the narrowest phone, the page doesn't scroll sideways" {
  tab = open_tab("/")
  tab.resize(320, 640)
  expect not tab.overflows_horizontally(css("html"))
}

// The widths include both sides of each point at which the layout changes.
test "at any size of window, the conversation has room and nothing spills out" {
  set_time_limit(2m)
  tab = open_after(:sunday, best_play(:sunday)[..7])
  tab.click("Did they tell you?")
  for width in [320, 360, 576, 577, 896, 897, 1280, 2560] {
    for height in [320, 480, 800, 1400] {
      tab.resize(width, height)
      expect tab.bounding_box(css(".transcript")).height > 100.0
      expect not tab.overflows_horizontally(css("html, .meters, .voices, .remarks, .transcript"))
    }
  }
}

test "the sound is off until it's turned on, and then stays on" {
  tab = open_tab("/")
  expect tab.attribute(role(:button, "Sound"), "aria-pressed") == "false"
  tab.click("Sound")
  say(tab, "His hands", "The Fox")
  expect speakers(tab) == ["The Moth", "The Fox", "The Bear"]
  tab.reload()
  expect tab.attribute(role(:button, "Sound"), "aria-pressed") == "true"
}

test "a remark that another tab takes back while she's speaking is never answered" {
  first = open_tab("/")
  second = open_tab("/")
  first.click("His hands")
  first.click(css(".say"))
  second.click("Take it back")
  wait(2s)
  expect speakers(first) == ["The Moth"] and first.count(css(".talking")) == 0
}

test "the evening can be played when nothing can be saved" {
  tab = open_tab("/")
  tab.set_storage_full(true)
  say(tab, "His hands", "The Fox")
  say(tab, "Row C", "The Fox")
  expect speakers(tab) == ["The Moth", "The Fox", "The Bear", "The Fox", "The Moth"]
}

test "a save that can't be read gives a fresh Friday" {
  tab = open_save(`{"night": "monday"}`)
  expect speakers(tab) == ["The Moth"]
}

test "a save is only followed as far as the rules allow" {
  joke = `{"remark": "joke", "voice": "wood"}`
  tab = open_save(`{"moves": [["friday", [` + "{joke}, {joke}]]]\}")
  say(tab, "Row C", "The Fox")
  expect speakers(tab) == ["The Moth", "The Fox", "The Bear", "The Fox", "The Moth"]
}

test "clicking about at random breaks nothing" {
  set_time_limit(2m)
  open_tab("/").run_random_steps(80)
}
