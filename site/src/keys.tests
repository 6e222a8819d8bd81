import test_tabs { BrowserTab, css, open_tab, wait }
import ./helpers {
  go_to, hint_shown, open_after, save_after, say, speakers, store_save, stored_save,
}
import ./story/plays { Weekend, best_play, stalling }

with test_tabs

// What the page shows after a key has been down for this many repeats, with a remark ready to say.
fn after_holding(tab: BrowserTab, key: Str, repeats: Int) -> Text {
  store_save(tab, save_after(:friday, best_play(:friday)[..3]))
  tab.reload()
  tab.click("Did you read it?")
  tab.key_down(key)
  for _ in 0..repeats { tab.key_repeat(key) }
  tab.key_up(key)
  wait(4s)
  tab.screen()
}

test "every shortcut does the same when it's held down as when it's pressed once" {
  set_time_limit(2m)
  tab = open_tab("/")
  for command in commands {
    expect after_holding(tab, command.keys, 3) == after_holding(tab, command.keys, 0)
  }
}

test "whichever shortcut is pressed, an ending is seen from the room" {
  set_time_limit(2m)
  endings: Weekend = [
    (:friday, best_play(:friday)),
    (:friday, [(:wound, :wood)]),
    (:sunday, stalling(11)),
  ]

  for (night, play) in endings {
    tab = open_after(night, play)
    for command in commands {
      if command.id == :take_back { continue }
      tab.press(command.keys)
      expect tab.count(css("#ending")) == 1
      expect tab.attribute(css(".camera"), "data-layer") == "room"
    }

    tab.close()
  }
}

test "holding U down takes back one remark, and not the whole evening" {
  tab = open_after(:friday, best_play(:friday))
  tab.key_down("u")
  for _ in 0..10 { tab.key_repeat("u") }
  tab.key_up("u")
  expect speakers(tab).size == 11 and tab.is_visible("Say it with bare hands")
}

test "the keys do what the help says, but not while it's open" {
  tab = open_tab("/")
  tab.click("His hands")
  tab.click("How to play")
  expect tab.has_text(css(".rules"), "bare hands from 7 up, through the Bear from 4")
  expect tab.has_text(css(".rules"), "Friday gives Nell the diary, and Saturday the letter")
  expect tab.has_text(css(".rules"), "1, plus 2 for each of his admissions that counts")
  tab.press("s")
  tab.press("escape")
  expect speakers(tab) == ["The Moth"]

  for (key, manner) in [
    ("3", "with bare hands"), ("2", "through the Fox"), ("1", "through the Mouse"),
  ] {
    tab.press(key)
    expect tab.is_visible("Say it {manner}")
  }

  tab.press("s")
  tab.press("s")
  wait(5s)
  expect speakers(tab) == ["The Moth", "The Mouse", "The Bear"]
  tab.press("u")
  tab.press("h")
  expect speakers(tab) == ["The Moth"] and hint_shown(tab) is not none
}

test "the keys for playing do nothing on Monday" {
  tab = open_after(:friday, [(:joke, :room)])
  tab.click("His hands")
  go_to(tab, "monday")
  (screen, save) = (tab.screen(), stored_save(tab))
  for key in ["h", "s", "u", "1", "3"] {
    tab.press(key)
    wait(4s)
    expect tab.screen() == screen and stored_save(tab) == save
  }

  go_to(tab, "friday")
  expect speakers(tab).size == 3 and tab.texts(css(".voice[aria-pressed=true]")) == ["The Fox"]
}

test "typing a name never plays the game, though its letters are shortcuts" {
  tab = open_tab("/")
  say(tab, "Row C", "The Fox")
  tab.click("His hands")
  tab.click("Who's who")
  tab.focus("Name the mouse")
  for key in ["1", "backspace", "shift+h", "u", "s", "h", "enter", "escape"] { tab.press(key) }
  wait(5s)
  expect speakers(tab) == ["The Moth", "The Fox", "The Moth"]
  expect hint_shown(tab) is none and tab.is_visible("Say it through the Fox")
  expect tab.texts(css(".remark[aria-pressed=true] .title")) == ["His hands"]
  tab.click("Take it back")
  tab.click("Ask the smaller puppet")
  expect hint_shown(tab) == "Psst. Try “She stopped writing” through Hush."
}
