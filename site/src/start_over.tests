// Starting an evening over, and the question that comes first.
import test_tabs { BrowserTab, css, open_tab }
import ./helpers { figures, go_to, open_after, open_weekend, say, say_all, speakers, start_over }
import ./layer { Layer }
import ./remark { Remark }
import ./story/night { Night }
import ./story/plays { best_play, stalling }

with test_tabs

test "starting over asks first" {
  tab = open_tab("/")
  say(tab, "His hands", "The Fox")
  tab.click("Start over")
  tab.press("escape")
  expect speakers(tab).size == 3
  start_over(tab)
  expect speakers(tab) == ["The Moth"] and figures(tab) == ["3", "0", "6"]
}

test "an evening that has been won isn't started over without asking" {
  tab = open_after(:friday, best_play(:friday))
  tab.click("Start over")
  expect tab.is_visible("Start Friday over?")
  tab.press("u")
  tab.press("escape")
  expect tab.is_visible("Four bare hands")
}

test "starting over asks first while the page has yet to show that the evening is lost" {
  tab = open_after(:sunday, stalling(10))
  tab.click("Did they tell you?")
  tab.click("The Mouse")
  tab.click(css(".say"))
  tab.click("Start over")
  expect tab.is_visible("Start Sunday over?")
}

test "a lost evening that holds Nell's admission is erased only after a yes" {
  set_time_limit(2m)
  tab = open_tab("/")
  say(tab, "She left it out", "Bare hands")
  say(tab, "Row C", "Bare hands")
  say(tab, "Six nights a week", "The Mouse")
  for button in ["Try the evening again", "Start over"] {
    tab.click(button)
    expect tab.is_visible("Start Friday over?")
    tab.click("Cancel")
    expect tab.is_visible("He has gone up to bed") and speakers(tab).size == 7
    expect tab.count(css(".friday .hands svg")) == 1
  }

  tab.click("Try the evening again")
  tab.click("Unsay it all")
  expect speakers(tab) == ["The Moth"] and tab.count(css(".hands")) == 0

  say(tab, "Six nights a week", "Bare hands")
  expect tab.is_visible("He has gone up to bed")
  tab.click("Try the evening again")
  expect speakers(tab) == ["The Moth"] and not tab.is_visible("Start Friday over?")
}

test "at midnight, starting over asks if she made her admission, but not if a puppet did" {
  for voice in Layer.all {
    tab = open_after(:sunday, [(Remark.confession, voice)] + stalling(10))
    expect tab.is_visible("Midnight")
    tab.click("Start over")
    expect tab.is_visible("Start Sunday over?") == (voice == :room)
    expect speakers(tab).size == if voice == :room { 23 } else { 1 }
    tab.close()
  }
}

// What the question says would be lost. It's then declined.
fn warning(tab: BrowserTab) -> Text {
  tab.click("Start over")
  words = tab.texts(css("dialog p")).join("")
  tab.press("escape")
  words
}

test "the question names the diary once starting Friday over would take it" {
  tab = open_after(:friday, best_play(:friday)[..4])
  expect warning(tab) == "Everything that was said on Friday will be unsaid."
  say_all(tab, :friday, best_play(:friday)[4..])
  expect warning(tab)
    == "Everything that was said on Friday will be unsaid. Nell will lose the diary."
}

test "the question names only the keepsake that was won on that evening" {
  tab = open_weekend(Night.all.map(night => (night, best_play(night))))
  expect warning(tab) == "Everything that was said on Sunday will be unsaid."
  go_to(tab, "saturday")
  expect warning(tab)
    == "Everything that was said on Saturday will be unsaid. Nell will lose the letter."
  tab.click("Take it back")
  expect warning(tab) == "Everything that was said on Saturday will be unsaid."
}

test "starting over drops the hint, and the remark that was chosen" {
  tab = open_after(:friday, [(:joke, :pantry)])
  tab.click("Ask the smaller puppet")
  expect tab.count(css(".whisper p, .say")) == 2
  start_over(tab)
  expect tab.count(css(".whisper p, .say")) == 0
}
