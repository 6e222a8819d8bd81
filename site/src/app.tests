import test_tabs { css, open_tab }
import ./helpers { figures, last_words, say, speakers }

with test_tabs

test "the evening in README.md goes as it's shown" {
  set_time_limit(2m)
  tab = open_tab("/")
  expect figures(tab) == ["3", "0", "6"]
  for (title, voice, answerer, admissions, meters) in [
    ("She stopped writing", "The Mouse", "The Moth", 0, "3 1 6"),
    ("Did you read it?", "The Mouse", "The Moth", 1, "3 1 8"),
    ("She left it out", "Bare hands", "The Bear", 1, "5 3 4"),
    ("Did you read it?", "The Fox", "The Bear", 2, "4 3 5"),
    ("Why she came", "Bare hands", "Dad", 2, "9 3 2"),
    ("Did you read it?", "Bare hands", "Dad", 3, "7 3 2"),
  ] {
    say(tab, title, voice)
    expect speakers(tab).last() == answerer and figures(tab).join(" ") == meters
    expect tab.count(css(".steps .made")) == admissions
  }

  expect last_words(tab).starts_with("I read the diary, Nell.")
    and tab.is_visible("Four bare hands")
}

test "clicking about at random breaks nothing" {
  set_time_limit(2m)
  open_tab("/").run_random_steps(80)
}
