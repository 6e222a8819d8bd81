import test_tabs { css, open_tab, wait }
import ./helpers { figures, go_to, say, say_all, speakers, start_over }
import ./story/plays { friday_up_to_the_bear, friday_with_hers_unsaid }

with test_tabs

test "each evening keeps its own conversation, even when it's left in mid-sentence" {
  tab = open_tab("/")
  tab.click("His hands")
  tab.click(css(".say"))
  go_to(tab, "saturday")
  wait(2s)
  expect speakers(tab) == ["Dad"] and figures(tab) == ["8", "0", "5"]
  expect tab.count(css(".talking")) == 0
  say(tab, "Waiting for the post", "Bare hands")
  start_over(tab)
  go_to(tab, "friday")
  expect speakers(tab) == ["The Moth", "The Fox", "The Bear"]
}

test "clicking the evening that's already open drops nothing" {
  tab = open_tab("/")
  tab.click("Ask the smaller puppet")
  go_to(tab, "friday")
  expect tab.count(css(".whisper p, .say")) == 2
}

test "an evening gets a hand only when an admission counts, and leads on to the next" {
  set_time_limit(2m)
  tab = open_tab("/")
  say_all(tab, :friday, friday_up_to_the_bear)
  expect tab.count(css(".night .hands")) == 0
  start_over(tab)
  say_all(tab, :friday, friday_with_hers_unsaid)
  tab.click("Go on to Saturday")
  expect tab.attribute(css(".friday .hands"), "aria-label") == "1 admission counts"
  expect tab.count(css(".night .hands svg")) == 1 and tab.is_visible("10 remarks until midnight")
}
