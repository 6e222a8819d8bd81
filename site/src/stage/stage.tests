import test_tabs { css, open_tab }
import ../helpers { say }

with test_tabs

test "the clock runs from nine, a quarter of an hour for each remark" {
  tab = open_tab("/")
  expect tab.count(css(".hour-hand[style*='-90deg']")) == 1
  say(tab, "His packing", "The Fox")
  expect tab.count(css(".hour-hand[style*='-82.5deg']")) == 1
  expect tab.count(css(".minute-hand[style*='-990deg']")) == 1
}

test "a set lights up when he has admitted it there, and not before" {
  tab = open_tab("/")
  say(tab, "She stopped writing", "The Fox")
  expect tab.count(css(".lit")) == 0
  say(tab, "Did you read it?", "The Mouse")
  expect tab.count(css(".lit")) == 1 and tab.count(css(".lit.pantry")) == 1
}
