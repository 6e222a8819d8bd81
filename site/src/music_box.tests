import test_tabs { open_tab, role }
import ./helpers { say, speakers }

with test_tabs

test "the sound is off until it's turned on, and then stays on" {
  tab = open_tab("/")
  expect tab.attribute(role(:button, "Sound"), "aria-pressed") == "false"
  tab.click("Sound")
  say(tab, "His hands", "The Fox")
  expect speakers(tab) == ["The Moth", "The Fox", "The Bear"]
  tab.reload()
  expect tab.attribute(role(:button, "Sound"), "aria-pressed") == "true"
}
