import test_tabs { BrowserTab, css, wait }
import ./helpers { go_to, open_after, open_weekend, speakers }
import ./story/plays { best_play, lost_sunday }

with test_tabs

fn ways(tab: BrowserTab) -> List<Text> { tab.texts(css(".waiting button")) }

test "until every evening has ended, Monday only names those that haven't" {
  tab = open_after(:sunday, best_play(:sunday))
  go_to(tab, "monday")
  expect ways(tab) == ["Go to Friday", "Go to Saturday"]
  expect not tab.has_text(css("main"), "Sunday") and not tab.has_text(css("main"), "The end")
  expect tab.count(css(".words, .remark, .toolbar")) == 0
  tab.reload()
  tab.click("Go to Saturday")
  expect speakers(tab) == ["Dad"]
}

test "an evening that's under way hasn't ended, and a lost one has" {
  tab = open_weekend([(:sunday, lost_sunday), (:friday, best_play(:friday)[..5])])
  go_to(tab, "monday")
  expect ways(tab) == ["Go to Friday", "Go to Saturday"]
  tab.click("Go to Friday")
  expect speakers(tab).size == 11
}

test "the keys for playing do nothing on Monday" {
  tab = open_after(:friday, [(:joke, :room)])
  tab.click("His hands")
  go_to(tab, "monday")
  (screen, save) = (tab.screen(), tab.stored(:local, "smaller-puppet"))
  for key in ["h", "s", "u", "1", "3"] {
    tab.press(key)
    wait(4s)
    expect tab.screen() == screen and tab.stored(:local, "smaller-puppet") == save
  }

  go_to(tab, "friday")
  expect speakers(tab).size == 3 and tab.texts(css(".voice[aria-pressed=true]")) == ["The Fox"]
}
