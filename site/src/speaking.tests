// The moment between Nell's remark and his answer.
import test_tabs { css, open_tab, wait }
import ./helpers { figures, open_after, outcome, speakers }
import ./story/plays { best_play, stalling }

with test_tabs

test "the page doesn't give away his answer while she's still speaking" {
  play = best_play(:saturday)
  tab = open_after(:saturday, play[..play.size - 1])
  tab.click("Did it ever come?")
  tab.click("Bare hands")
  expect figures(tab) == ["9 → 7", "6", "2"]
  tab.click(css(".say"))
  expect outcome(tab).is_empty() and figures(tab) == ["9", "6", "2"]
  expect tab.texts(css(".steps .made")) == ["The Moth", "The Bear"]
  wait(2s)
  expect tab.is_visible("Four bare hands") and figures(tab) == ["7", "6", "2"]
}

test "nor do the tabs, the cards or the toolbar give away that the evening is won" {
  play = best_play(:saturday)
  tab = open_after(:saturday, play[..play.size - 1])
  tab.click("Did it ever come?")
  tab.click("Bare hands")
  tab.click(css(".say"))
  expect tab.count(css(".hands svg")) == 1
  expect tab.is_enabled("The silent calls") and tab.is_enabled("Ask the smaller puppet")
  wait(2s)
  expect tab.count(css(".hands svg")) == 2 and tab.is_disabled("Ask the smaller puppet")
}

test "a remark that's chosen while she makes her last one is never said" {
  tab = open_after(:sunday, stalling(10))
  tab.click("Did they tell you?")
  tab.click(css(".say"))
  tab.click("Her reviews")
  wait(2s)
  tab.press("s")
  expect tab.count(css(".dad .puppet-head.talking")) == 1 and speakers(tab).size == 23
}

test "nothing more can be said until he has answered" {
  tab = open_tab("/")
  tab.click("His hands")
  tab.click(css(".say"))
  expect tab.is_disabled("His hands")
  tab.click("Row C")
  tab.click("Bare hands")
  expect tab.count(css(".say")) == 0 and tab.attribute(css(".nell"), "data-layer") == "wood"
  wait(2s)
  tab.click("Say it with bare hands")
  wait(5s)
  expect speakers(tab) == ["The Moth", "The Fox", "The Bear", "Nell", "The Moth"]
}
