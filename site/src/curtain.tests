import test_tabs { css, open_tab }
import ./helpers { figures, last_words, open_after, open_weekend, outcome, say, say_all, speakers }
import ./story/night { Night }
import ./story/plays {
  best_play, friday_up_to_the_bear, friday_with_hers_unsaid, friday_with_hers_wasted, lost_saturday,
  stalling,
}

with test_tabs

test "an admission with bare hands ends the evening, and brings them together" {
  set_time_limit(2m)
  tab = open_tab("/")
  say_all(tab, :friday, friday_with_hers_unsaid)
  expect last_words(tab).starts_with("I read the diary, Nell.")
  expect outcome(tab)
    == ["He said it himself", "His admission counts. Nell kept her own to herself."]
  expect tab.texts(css(".epilogue")) == [Night.friday.script().epilogue]
  expect tab.count(css(".remark")) == 0
  tab.reload()
  expect tab.count(css(".together .puppeteer[data-layer=room]")) == 2
  expect tab.count(css(".steps .made")) == 3 and tab.count(css(".lit")) == 3
}

test "there's more to the ending if she has made her own admission with bare hands" {
  set_time_limit(2m)
  tab = open_tab("/")
  say_all(tab, :friday, best_play(:friday))
  expect outcome(tab)
    == ["Four bare hands", "His admission counts. Nell made hers with bare hands, so it counts."]
  expect tab.count(css(".epilogue")) == 2
}

test "at midnight, what only the puppets said doesn't count" {
  set_time_limit(2m)
  tab = open_tab("/")
  say_all(tab, :friday, friday_up_to_the_bear)
  say(tab, "She left it out", "The Fox")
  say_all(tab, :friday, stalling(7))
  expect outcome(tab) == [
    "Midnight",
    "He only admitted it through the Bear, so it doesn't count. "
      + "Nell only made hers through the Fox, so it doesn't count.",
  ]
  expect tab.count(css(".together")) == 0
  expect tab.has_text(css(".epilogue"), "It very nearly wasn't a story.")
  expect tab.texts(css(".curtain button")) == ["Try the evening again", "Go on to Saturday"]
}

test "a midnight with nothing admitted says so, and can be tried again without a question" {
  tab = open_after(:sunday, stalling(11))
  expect outcome(tab) == ["Midnight", "He never said it outright. Nell kept her own to herself."]
  expect tab.has_text(css(".epilogue"), "It's as it always was.")
  expect tab.count(css(".advice")) == 0
  tab.click("Try the evening again")
  expect tab.is_visible("11 remarks until midnight") and tab.count(css(".advice")) == 1
}

test "the ending doesn't deny a slip that he made with bare hands" {
  set_time_limit(2m)
  tab = open_after(:saturday, [(:joke, :room), (:complaint, :room)])
  expect speakers(tab).last() == "Dad"
    and last_words(tab).contains("I couldn't give you the letter")
  say_all(tab, :saturday, stalling(8))
  expect outcome(tab) == ["Midnight", "He never said it outright. Nell kept her own to herself."]
}

test "each evening ends in its own words, and only his last admission is said to count" {
  set_time_limit(2m)
  for (night, admission, epilogue, coda) in [
    (Night.friday, "I read the diary", "He goes to the bench", "She opens it"),
    (Night.saturday, "The letter came", "He turns the Bear", "They were delighted"),
    (Night.sunday, "I got the phone call", "Neither of them does", "So neither of them"),
  ] {
    tab = open_after(night, best_play(night))
    expect last_words(tab).starts_with(admission)
    expect tab.texts(css(".epilogue")) is [first, second]
      and first.starts_with(epilogue)
      and second.starts_with(coda)
    expect tab.texts(css(".highlighted .speaker")) == ["The Moth", "The Bear", "Dad"]
    expect tab.texts(css(".highlighted .direction"))
      == ["admitting it, in the story", "admitting it, in the story", "admitting it, and it counts"]
    tab.close()
  }
}

test "he walks out if she pushes too hard, and the evening can be tried again" {
  tab = open_tab("/")
  say(tab, "Six nights a week", "Bare hands")
  expect outcome(tab)
    == ["He has gone up to bed", "He never said it outright. Nell kept her own to herself."]
  expect tab.count(css(".stage.alone")) == 1
  expect tab.has_text(css(".epilogue"), "He takes his puppets with him.")
  tab.click("Try the evening again")
  expect figures(tab) == ["3", "0", "6"] and tab.count(css(".stage.alone")) == 0
}

test "if he walks out on the last remark, he has gone to bed, though it's midnight too" {
  set_time_limit(2m)
  tab = open_tab("/")
  say_all(tab, :friday, stalling(11))
  say(tab, "Row C", "Bare hands")
  expect tab.is_visible("0 remarks until midnight")
  expect outcome(tab)
    == ["He has gone up to bed", "He never said it outright. Nell kept her own to herself."]
}

test "every ending goes on to the earliest evening that hasn't ended, or to Monday" {
  tab = open_weekend([(:friday, [(:joke, :room)]), (:sunday, best_play(:sunday))])
  expect tab.texts(css(".curtain button")) == ["Go on to Friday"]
  tab.click("Go on to Friday")
  expect speakers(tab).size == 3
  tab.close()

  last = open_weekend([(:saturday, lost_saturday), (:friday, friday_with_hers_wasted)])
  last.click("Go on to Sunday")
  say(last, "The payphone", "Bare hands")
  expect last.texts(css(".curtain button")) == ["Try the evening again", "Go on to Monday"]
  last.click("Go on to Monday")
  expect last.count(css("[aria-selected=true] .monday")) == 1
}
