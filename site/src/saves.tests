// What the browser keeps of the game.
import test_tabs { open_tab }
import ./helpers { figures, go_to, open_after, open_save, say, speakers, start_over }

with test_tabs

test "the conversation is still there after a reload" {
  tab = open_tab("/")
  say(tab, "Row C", "The Mouse")
  tab.reload()
  expect speakers(tab) == ["The Moth", "The Mouse", "The Moth"]
}

test "the evening can be played when nothing can be saved" {
  tab = open_tab("/")
  tab.set_storage_full(true)
  say(tab, "His hands", "The Fox")
  say(tab, "Row C", "The Fox")
  expect speakers(tab) == ["The Moth", "The Fox", "The Bear", "The Fox", "The Moth"]
}

test "remarks that couldn't be saved can still be taken back, or started over" {
  tab = open_after(:friday, [(:joke, :wood)])
  tab.set_storage_full(true)
  say(tab, "His hands", "The Fox")
  say(tab, "Row C", "The Fox")
  tab.click("Take it back")
  expect speakers(tab).size == 5
  start_over(tab)
  expect speakers(tab) == ["The Moth"]
}

test "a save that can't be read gives a fresh Friday" {
  tab = open_save(`{"night": "monday"}`)
  expect speakers(tab) == ["The Moth"]
}

test "a save is only followed as far as the rules allow" {
  joke = `{"remark": "joke", "voice": "wood"}`
  tab = open_save(`{"moves": [["friday", [` + "{joke}, {joke}]]]\}")
  say(tab, "Row C", "The Fox")
  expect speakers(tab) == ["The Moth", "The Fox", "The Bear", "The Fox", "The Moth"]
}

test "a save from before the keepsakes has all its conversations, and the diary" {
  tab = open_save(
    `{"night":"saturday","moves":[["friday",[{"remark":"sorrow","voice":"pantry"},`
      + `{"remark":"question","voice":"pantry"},{"remark":"confession","voice":"room"},`
      + `{"remark":"question","voice":"wood"},{"remark":"care","voice":"room"},`
      + `{"remark":"question","voice":"room"}]],["saturday",[{"remark":"joke","voice":"room"}]]]}`
  )
  expect speakers(tab) == ["Dad", "Nell", "Dad"] and figures(tab) == ["10", "0", "5"]
  expect tab.is_enabled("The green book")
  go_to(tab, "friday")
  expect speakers(tab).size == 13 and tab.is_visible("Four bare hands")
}
