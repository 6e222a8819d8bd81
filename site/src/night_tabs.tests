import test_tabs { css, open_tab, wait }
import ./helpers { carry_friday_to_the_bear, figures, say, speakers, win_friday }
import ./story/plays { best_play }
import ./wording { voice_name }

with test_tabs

test "each evening keeps its own conversation, even when it's left in mid-sentence" {
  tab = open_tab("/")
  tab.click("His hands")
  tab.click(css(".say"))
  tab.click(css(".night.saturday"))
  wait(2s)
  expect speakers(tab) == ["Dad"] and figures(tab) == ["8", "0", "5"]
  expect tab.count(css(".talking")) == 0
  say(tab, "Waiting for the post", "Bare hands")
  tab.click("Start over")
  tab.click("Unsay it all")
  tab.click(css(".night.friday"))
  expect speakers(tab) == ["The Moth", "The Fox", "The Bear"]
}

test "clicking the evening that's already open drops nothing" {
  tab = open_tab("/")
  tab.click("Ask the smaller puppet")
  tab.click(css(".night.friday"))
  expect tab.count(css(".whisper p, .say")) == 2
}

test "an evening gets a hand only when an admission counts, and leads on to the next" {
  set_time_limit(2m)
  tab = open_tab("/")
  carry_friday_to_the_bear(tab)
  expect tab.count(css(".night .hands")) == 0
  tab.click("Start over")
  tab.click("Unsay it all")
  win_friday(tab)
  tab.click("Go on to Saturday")
  expect tab.attribute(css(".friday .hands"), "aria-label") == "1 admission counts"
  expect tab.count(css(".night .hands svg")) == 1 and tab.is_visible("10 remarks until midnight")
}

test "Sunday's ending adds up the weekend" {
  set_time_limit(2m)
  tab = open_tab("/")
  say(tab, "She left it out", "Bare hands")
  tab.click(css(".night.sunday"))
  for (remark, voice) in best_play(:sunday) {
    say(tab, Night.sunday.beat(remark).title, voice_name(:daughter, voice))
  }

  expect tab.texts(css(".tally"))
    == ["The end. Of the weekend's 6 admissions, 3 came without a puppet."]
  expect tab.count(css(".sunday .hands svg")) == 2 and tab.count(css(".saturday .hands")) == 0
}
