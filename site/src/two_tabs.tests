// One game in two tabs, either of which may be out of date.
import test_tabs { css, open_tab, wait }
import ./helpers { go_to, miss_save, open_after, save_after, say, speakers, store_save }
import ./story/plays { best_play, lost_friday }

with test_tabs

test "trying a lost evening again doesn't erase the win that another tab has made of it" {
  tab = open_after(:friday, lost_friday)
  miss_save(tab, save_after(:friday, best_play(:friday)))
  tab.click("Try the evening again")
  expect tab.is_visible("Four bare hands")
}

test "a yes to starting over doesn't erase what another tab has said since the question" {
  tab = open_after(:friday, [(:joke, :room)])
  tab.click("Start over")
  store_save(tab, save_after(:friday, best_play(:friday)))
  tab.click("Unsay it all")
  expect tab.is_visible("Four bare hands")
}

test "taking back a remark on Friday doesn't undo the Sunday that another tab has won" {
  tab = open_after(:friday, [(:joke, :room)])
  miss_save(tab, save_after(:sunday, best_play(:sunday)))
  tab.click("Take it back")
  expect tab.is_visible("Four bare hands") and tab.count(css(".say")) == 0
}

test "a remark that was chosen on Friday isn't said on the Sunday that another tab has opened" {
  tab = open_tab("/")
  tab.click("Six nights a week")
  miss_save(tab, save_after(:sunday, []))
  tab.click(css(".say"))
  wait(5s)
  expect speakers(tab) == ["The Moth"] and tab.is_visible("11 remarks until midnight")
  expect tab.count(css(".say")) == 0
}

test "it's the evening that was asked about that starts over, though another tab moves on" {
  first = open_after(:friday, [(:praise, :wood)])
  second = open_tab("/")
  first.click("Start over")
  go_to(second, "saturday")
  say(second, "The plum brandy", "Bare hands")
  first.click("Unsay it all")
  expect speakers(second) == ["Dad", "Nell", "Dad"]
  go_to(second, "friday")
  expect speakers(second) == ["The Moth"]
}

test "two tabs that hold the same remark can't both say it" {
  first = open_tab("/")
  second = open_tab("/")
  second.click("His hands")
  say(first, "His hands", "The Fox")
  expect second.count(css(".say")) == 0 and second.is_disabled("His hands")
  say(second, "Row C", "The Fox")
  expect speakers(first) == ["The Moth", "The Fox", "The Bear", "The Fox", "The Moth"]
}

test "a remark that another tab takes back while she's speaking is never answered" {
  first = open_tab("/")
  second = open_tab("/")
  first.click("His hands")
  first.click(css(".say"))
  second.click("Take it back")
  wait(2s)
  expect speakers(first) == ["The Moth"] and first.count(css(".talking")) == 0
}
