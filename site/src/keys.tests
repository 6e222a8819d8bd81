import test_tabs { BrowserTab, css, open_tab, wait }
import ./helpers { open_after, save_after, store_save }
import ./story/plays { Weekend, best_play, stalling }

with test_tabs

// What the page shows after a key has been down for this many repeats, with a remark ready to say.
fn after_holding(tab: BrowserTab, key: Str, repeats: Int) -> Text {
  store_save(tab, save_after(:friday, best_play(:friday)[..3]))
  tab.reload()
  tab.click("Did you read it?")
  tab.key_down(key)
  for _ in 0..repeats { tab.key_repeat(key) }
  tab.key_up(key)
  wait(4s)
  tab.screen()
}

test "every shortcut does the same when it's held down as when it's pressed once" {
  set_time_limit(2m)
  tab = open_tab("/")
  for command in commands {
    expect after_holding(tab, command.keys, 3) == after_holding(tab, command.keys, 0)
  }
}

test "whichever shortcut is pressed, an ending is seen from the room" {
  set_time_limit(2m)
  endings: Weekend = [
    (:friday, best_play(:friday)),
    (:friday, [(:wound, :wood)]),
    (:sunday, stalling(11)),
  ]

  for (night, play) in endings {
    tab = open_after(night, play)
    for command in commands {
      if command.id == :take_back { continue }
      tab.press(command.keys)
      expect tab.count(css("#ending")) == 1
      expect tab.attribute(css(".camera"), "data-layer") == "room"
    }

    tab.close()
  }
}
