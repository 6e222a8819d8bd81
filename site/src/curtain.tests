import test_tabs { BrowserTab, css, open_tab }
import ./helpers { carry_friday_to_the_bear, figures, last_words, say, win_friday }

with test_tabs

fn outcome(tab: BrowserTab) -> List<Text> { tab.texts(css("#ending, .verdict")) }

test "an admission with bare hands ends the evening, and brings them together" {
  set_time_limit(2m)
  tab = open_tab("/")
  win_friday(tab)
  expect last_words(tab).starts_with("I read the diary, Nell.")
  expect outcome(tab)
    == ["He said it himself", "His admission counts. Nell kept her own to herself."]
  expect tab.count(css(".epilogue")) == 1 and tab.count(css(".remark")) == 0
  tab.reload()
  expect tab.count(css(".together .puppeteer[data-layer=room]")) == 2
  expect tab.count(css(".steps .made")) == 3 and tab.count(css(".lit")) == 3
}

test "there's more to the ending if she has made her own admission with bare hands" {
  set_time_limit(2m)
  tab = open_tab("/")
  say(tab, "She stopped writing", "The Mouse")
  say(tab, "Did you read it?", "The Mouse")
  say(tab, "She left it out", "Bare hands")
  say(tab, "Did you read it?", "The Fox")
  say(tab, "Why she came", "Bare hands")
  say(tab, "Did you read it?", "Bare hands")
  expect outcome(tab)
    == ["Four bare hands", "His admission counts. Nell made hers with bare hands, so it counts."]
  expect tab.count(css(".epilogue")) == 2
}

test "at midnight, what only the puppets said doesn't count" {
  set_time_limit(2m)
  tab = open_tab("/")
  carry_friday_to_the_bear(tab)
  say(tab, "She left it out", "The Fox")
  for _ in 0..7 { say(tab, "Did you read it?", "The Mouse") }
  expect outcome(tab) == [
    "Midnight",
    "He only admitted it through the Bear, so it doesn't count. "
      + "Nell only made hers through the Fox, so it doesn't count.",
  ]
  expect tab.count(css(".together")) == 0
}

test "he walks out if she pushes too hard, and the evening can be tried again" {
  tab = open_tab("/")
  say(tab, "Six nights a week", "Bare hands")
  expect outcome(tab)
    == ["He has gone up to bed", "He admitted nothing. Nell kept her own to herself."]
  expect tab.count(css(".stage.alone")) == 1
  tab.click("Try the evening again")
  expect figures(tab) == ["3", "0", "6"] and tab.count(css(".stage.alone")) == 0
}

test "if he walks out on the last remark, he has gone to bed, though it's midnight too" {
  set_time_limit(2m)
  tab = open_tab("/")
  for _ in 0..11 { say(tab, "Did you read it?", "The Mouse") }
  say(tab, "Row C", "Bare hands")
  expect tab.is_visible("0 remarks until midnight")
  expect outcome(tab)
    == ["He has gone up to bed", "He admitted nothing. Nell kept her own to herself."]
}
