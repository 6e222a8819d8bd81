// That the names show wherever the page speaks of a puppet, and change nothing else.
import test_tabs { BrowserTab, css, open_tab, wait }
import ./helpers {
  figures, go_to, hint_shown, name_puppets, open_after, open_weekend, screens_of, speakers,
  start_over,
}
import ./story/night { Night }
import ./story/plays { best_play, lost_after_friday, varied_weekends }

with test_tabs

test "a remark, its forecast and its button use the names, and it does what it always did" {
  tab = open_tab("/")
  name_puppets(tab, [("fox", "Rusty"), ("bear", "Bruno")])
  tab.click("Row C")
  tab.click("Rusty")
  expect tab.texts(css(".rehearsal .words")) == [
    "At the midsummer dance, Rusty was given the best stump. "
      + "Then Bruno opened his mouth, and her own tune came out.",
  ]
  expect tab.texts(css(".forecast")) == ["He'll answer through the Moth."]
  tab.click("Say it through Rusty")
  wait(5s)
  expect figures(tab) == ["1", "2", "6"]
}

fn her_last_line(tab: BrowserTab) -> Text {
  speaker = tab.texts(css(".speech.daughter .speaker")).last() else panic("she hasn't spoken")
  words = tab.texts(css(".speech.daughter .words")).last() else panic("she hasn't spoken")
  "{speaker}: {words}"
}

fn expect_renamed_question(tab: BrowserTab) {
  expect her_last_line(tab)
    == "Rusty: Rusty would like to know where Old Bruno learned the secret song."
  expect tab.texts(css(".speech:nth-last-child(2) [data-real=Nell]")) == ["Rusty"]
  expect tab.texts(css(".speech:nth-last-child(2) [data-real=Dad]")) == ["Old Bruno"]
  expect figures(tab) == ["4", "3", "5"]
}

test "what has been said takes the new names, after a reload and in other tabs too" {
  tab = open_after(:friday, best_play(:friday)[..4])
  already_open = open_tab("/")
  name_puppets(tab, [("fox", "Rusty"), ("bear", "  Old Bruno ")])
  expect_renamed_question(tab)
  expect_renamed_question(already_open)
  tab.reload()
  expect_renamed_question(tab)
  expect_renamed_question(open_tab("/"))
}

test "an emptied field brings the old name back, and starting over keeps the others" {
  tab = open_after(:friday, best_play(:friday)[..4])
  name_puppets(tab, [("fox", "Rusty"), ("bear", "  Old Bruno ")])
  name_puppets(tab, [("fox", "")])
  expect her_last_line(tab)
    == "The Fox: The Fox would like to know where Old Bruno learned the secret song."
  start_over(tab)
  expect speakers(tab) == ["The Moth"]
  expect tab.texts(css(".steps li")) == ["The Moth", "Old Bruno", "Bare hands"]
}

test "a name keeps its small letters, as a speaker and at the start of a sentence" {
  tab = open_after(:friday, best_play(:friday)[..4])
  name_puppets(tab, [("fox", "wee rusty")])
  expect her_last_line(tab).starts_with("wee rusty: wee rusty would like to know")

  // A text is read without its styles, but capitals would show in its width.
  small = tab.bounding_box(css(".speaker .named")).width
  name_puppets(tab, [("fox", "WEE RUSTY")])
  expect tab.bounding_box(css(".speaker .named")).width > small
}

test "naming a puppet leaves another tab's hint, and the remark that it has chosen" {
  (first, second) = (open_tab("/"), open_tab("/"))
  second.click("Ask the smaller puppet")
  name_puppets(first, [("mouse", "Hush")])
  expect hint_shown(second) == "Psst. Try “She stopped writing” through Hush."
  expect second.is_visible("Say it through Hush")
}

test "a puppet can be named on Monday" {
  tab = open_weekend(lost_after_friday(best_play(:friday)))
  go_to(tab, "monday")
  name_puppets(tab, [("bear", "Bruno")])
  expect figures(tab) == ["4"] and tab.texts(css(".goodbye .speaker")) == ["Bruno"]
  expect tab.texts(css(".goodbye .words"))[0].starts_with("Bruno is off now, for the big sleep.")
}

const all_four: List<(Str, Str)> = [
  ("fox", "Rusty"), ("mouse", "Hush"), ("bear", "Bruno"), ("moth", "Zoé"),
]

test "the welcome and How to play use the names" {
  tab = open_tab("/")
  expect tab.has_text(css(".welcome"), "it: you, your Fox, or the Fox's tiny Mouse. The smaller")
  name_puppets(tab, all_four)
  expect tab.has_text(css(".welcome"), "it: you, Rusty, or Rusty's tiny Hush. The smaller")
  expect tab.has_text(css(".welcome"), "Dad hides behind Bruno, who hides behind Zoé. Nothing")
  tab.click("How to play")
  expect tab.has_text(css(".rules"), "through Bruno from 4, and through Bruno's Zoé below that.")
  expect tab.has_text(css(".rules"), "Zoé has to admit it first, then Bruno, and then the man.")
  expect tab.texts(css(".keys dt"))[..3] == ["Hush", "Rusty", "Bare hands"]
}

// The screen with each way of writing an old name replaced, and without its speakers' capitals.
fn with_new_names(screen: Str) -> Text {
  var text = screen.lower_ascii()
  for (animal, name) in all_four { text = text.replace("the {animal}", name.lower_ascii()) }
  text
}

test "on every day, the names replace all the old ones, and nothing else on the screen changes" {
  set_time_limit(2m)
  tab = open_weekend(each(varied_weekends))
  _ = screens_of(tab, () => tab.screen())  // This leaves the same voice chosen as the next will.
  before = screens_of(tab, () => tab.screen())
  name_puppets(tab, all_four)
  after = screens_of(tab, () => tab.screen())
  for i, screen in after {
    expect screen.lower_ascii() == with_new_names(before[i]) and screen != before[i]
  }
}

test "two spaces inside a name are shown as two" {
  tab = open_after(:friday, [(:sorrow, :wood)])
  widths = ["Jo Jo", "Jo  Jo"].map(name => {
    name_puppets(tab, [("fox", name)])
    [".speaker .named", "[data-real=Nell]"].map(part => tab.bounding_box(css(part)).width)
  })

  expect widths[0][0] < widths[1][0] and widths[0][1] < widths[1][1]
}
