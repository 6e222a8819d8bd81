import test_tabs { BrowserTab, css, open_tab }
import ./helpers { figures, go_to, last_words, say, speakers }

with test_tabs

fn reply_to(tab: BrowserTab, title: Str, voice: Str) -> Text {
  say(tab, title, voice)
  last_words(tab)
}

test "each kind of reply has its own words and its own stage direction" {
  set_time_limit(2m)
  tab = open_tab("/")
  ask = "Did you read it?"
  expect reply_to(tab, ask, "The Mouse")
    .starts_with("Nobody knows what became of the hidden crumb.")
  say(tab, "Nine days of rain", "The Mouse")
  expect reply_to(tab, "She stopped writing", "The Mouse").starts_with("The Bear hears something")
  expect reply_to(tab, ask, "The Fox").starts_with("The Bear is far too large and comfortable")
  expect reply_to(tab, "Row C", "The Fox").starts_with("It was noticed that one guest")
  expect reply_to(tab, ask, "The Mouse").starts_with("It was the Moth who took the hidden crumb.")
  expect reply_to(tab, ask, "The Mouse").starts_with("The Moth has told that story already.")
  expect reply_to(tab, ask, "Bare hands").ends_with("Goodnight.")
  expect tab.texts(css(".direction")) == [
    "denying it",
    "waving it off",
    "dodging",
    "admitting it, in the story",
    "going no further",
    "leaving",
  ]
  expect tab.texts(css(".highlighted .direction")) == ["admitting it, in the story"]
}

test "he waves off Nell's own admission if it comes from deeper than he answers" {
  tab = open_tab("/")
  go_to(tab, "saturday")
  expect reply_to(tab, "She picked the day", "The Fox")
    .starts_with("That's a nice bit of business.")
  expect tab.texts(css(".direction")) == ["waving it off"] and figures(tab) == ["9", "0", "2"]
}

test "he answers from further out as he grows comfortable, whichever voice she uses" {
  tab = open_tab("/")
  say(tab, "His hands", "The Mouse")
  say(tab, "Nine days of rain", "The Fox")
  expect speakers(tab) == ["The Moth", "The Mouse", "The Bear", "The Fox", "Dad"]
  expect last_words(tab).starts_with("Three socks.")
}

test "he waves off the same question in different words each time" {
  tab = open_tab("/")
  go_to(tab, "saturday")
  for opening in ["That's a nice bit of business.", "Poor creature.", "Lovely voice work."] {
    expect reply_to(tab, "Did it ever come?", "The Mouse").starts_with(opening)
  }

  expect figures(tab) == ["8", "0", "5"]
}
