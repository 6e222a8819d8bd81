// Taking a remark back.
import test_tabs { css, open_tab, wait }
import ./helpers { figures, go_to, say, speakers }

with test_tabs

test "a remark that's taken back is ready to try in another voice" {
  tab = open_tab("/")
  expect tab.is_disabled("Take it back")
  say(tab, "His hands", "The Mouse")
  say(tab, "Six nights a week", "Bare hands")
  tab.press("1")
  tab.click("Take it back")
  expect speakers(tab) == ["The Moth", "The Mouse", "The Bear"]
  expect figures(tab) == ["4 → 0", "0", "7 → 4"] and tab.is_visible("Say it with bare hands")
}

test "a remark that's taken back while she's speaking is never answered" {
  tab = open_tab("/")
  say(tab, "His packing", "The Fox")
  tab.click("His hands")
  tab.click(css(".say"))
  tab.click("Take it back")
  expect speakers(tab) == ["The Moth", "The Fox", "The Bear"]
  wait(2s)
  expect speakers(tab).size == 3 and tab.count(css(".talking")) == 0
}

test "taking a remark back leaves the other evenings alone" {
  tab = open_tab("/")
  say(tab, "His hands", "The Fox")
  go_to(tab, "saturday")
  say(tab, "The plum brandy", "Bare hands")
  tab.click("Take it back")
  expect speakers(tab) == ["Dad"]
  tab.reload()
  go_to(tab, "friday")
  expect speakers(tab) == ["The Moth", "The Fox", "The Bear"]
}
