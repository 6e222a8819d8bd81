import test_tabs { BrowserTab, css, open_tab, wait }
import ./helpers {
  figures, go_to, hint_shown, name_puppets, open_after, open_save, open_weekend,
  right_to_left_names, say, speakers, start_over, store_names, stored_save,
}
import ./story/night { Night }
import ./story/plays {
  Weekend, best_play, best_weekend, friday_with_hers_wasted, lost_after_friday, stalling,
}

with test_tabs

test "a remark, its forecast and its button use the names, and it does what it always did" {
  tab = open_tab("/")
  name_puppets(tab, [("fox", "Rusty"), ("bear", "Bruno")])
  tab.click("Row C")
  tab.click("Rusty")
  expect tab.texts(css(".rehearsal .words")) == [
    "At the midsummer dance, Rusty was given the best stump. "
      + "Then Bruno opened his mouth, and her own tune came out.",
  ]
  expect tab.texts(css(".forecast")) == ["He'll answer through the Moth."]
  tab.click("Say it through Rusty")
  wait(5s)
  expect figures(tab) == ["1", "2", "6"]
}

fn her_last_line(tab: BrowserTab) -> Text {
  speaker = tab.texts(css(".speech.daughter .speaker")).last() else panic("she hasn't spoken")
  words = tab.texts(css(".speech.daughter .words")).last() else panic("she hasn't spoken")
  "{speaker}: {words}"
}

fn expect_renamed_question(tab: BrowserTab) {
  expect her_last_line(tab)
    == "Rusty: Rusty would like to know where Old Bruno learned the secret song."
  expect tab.texts(css(".speech:nth-last-child(2) [data-real=Nell]")) == ["Rusty"]
  expect tab.texts(css(".speech:nth-last-child(2) [data-real=Dad]")) == ["Old Bruno"]
  expect figures(tab) == ["4", "3", "5"]
}

test "what has been said takes the new names, after a reload and in other tabs too" {
  tab = open_after(:friday, best_play(:friday)[..4])
  already_open = open_tab("/")
  name_puppets(tab, [("fox", "Rusty"), ("bear", "  Old Bruno ")])
  expect_renamed_question(tab)
  expect_renamed_question(already_open)
  tab.reload()
  expect_renamed_question(tab)
  expect_renamed_question(open_tab("/"))
}

test "an emptied field brings the old name back, and starting over keeps the others" {
  tab = open_after(:friday, best_play(:friday)[..4])
  name_puppets(tab, [("fox", "Rusty"), ("bear", "  Old Bruno ")])
  name_puppets(tab, [("fox", "")])
  expect her_last_line(tab)
    == "The Fox: The Fox would like to know where Old Bruno learned the secret song."
  start_over(tab)
  expect speakers(tab) == ["The Moth"]
  expect tab.texts(css(".steps li")) == ["The Moth", "Old Bruno", "Bare hands"]
}

test "typing a name never plays the game, though its letters are shortcuts" {
  tab = open_tab("/")
  say(tab, "Row C", "The Fox")
  tab.click("His hands")
  tab.click("Who's who")
  tab.focus("Name the mouse")
  for key in ["1", "backspace", "shift+h", "u", "s", "h", "enter", "escape"] { tab.press(key) }
  wait(5s)
  expect speakers(tab) == ["The Moth", "The Fox", "The Moth"]
  expect hint_shown(tab) is none and tab.is_visible("Say it through the Fox")
  expect tab.texts(css(".remark[aria-pressed=true] .title")) == ["His hands"]
  tab.click("Take it back")
  tab.click("Ask the smaller puppet")
  expect hint_shown(tab) == "Psst. Try “She stopped writing” through Hush."
}

test "the greeting keeps its speaker when a name is refused" {
  tab = open_tab("/")
  name_puppets(tab, [("moth", "Zoé")])
  for refused in ["Bartholomew's", "R2D2", "[mother]"] {
    name_puppets(tab, [("moth", refused)])
    expect speakers(tab) == ["Zoé"]
  }
}

test "a name keeps its small letters, as a speaker and at the start of a sentence" {
  tab = open_after(:friday, best_play(:friday)[..4])
  name_puppets(tab, [("fox", "wee rusty")])
  expect her_last_line(tab).starts_with("wee rusty: wee rusty would like to know")

  // A text is read without its styles, but capitals would show in its width.
  small = tab.bounding_box(css(".speaker .named")).width
  name_puppets(tab, [("fox", "WEE RUSTY")])
  expect tab.bounding_box(css(".speaker .named")).width > small
}

test "naming a puppet leaves another tab's hint, and the remark that it has chosen" {
  (first, second) = (open_tab("/"), open_tab("/"))
  second.click("Ask the smaller puppet")
  name_puppets(first, [("mouse", "Hush")])
  expect hint_shown(second) == "Psst. Try “She stopped writing” through Hush."
  expect second.is_visible("Say it through Hush")
}

test "a save from before the names loads whole, and naming a puppet doesn't touch it" {
  save = `{"night":"saturday","is_monday":false,"moves":[["friday",[{"remark":"praise","voice":"wood"}]],`
    + `["saturday",[{"remark":"book","voice":"pantry"}]]]}`
  tab = open_save(save)
  expect speakers(tab) == ["Dad", "The Mouse", "Dad"]
  name_puppets(tab, [("bear", "Bruno")])
  expect stored_save(tab) == save
  go_to(tab, "friday")
  expect speakers(tab) == ["The Moth", "The Fox", "Bruno"]
}

test "names that can't be read cost no conversation" {
  tab = open_after(:friday, [(:praise, :wood)])
  names = each(`{"given": [["fox", "[mother]"]]}`, `{"given": [["fox", "Rus`)
  store_names(tab, names)
  tab.reload()
  expect speakers(tab) == ["The Moth", "The Fox", "The Bear"]
}

test "a puppet can be named on Monday" {
  tab = open_weekend(lost_after_friday(best_play(:friday)))
  go_to(tab, "monday")
  name_puppets(tab, [("bear", "Bruno")])
  expect figures(tab) == ["4"] and tab.texts(css(".goodbye .speaker")) == ["Bruno"]
  expect tab.texts(css(".goodbye .words"))[0].starts_with("Bruno is off now, for the big sleep.")
}

const all_four: List<(Str, Str)> = [
  ("fox", "Rusty"), ("mouse", "Hush"), ("bear", "Bruno"), ("moth", "Zoé"),
]

test "the welcome and How to play use the names" {
  tab = open_tab("/")
  expect tab.has_text(css(".welcome"), "it: you, your Fox, or the Fox's tiny Mouse. The smaller")
  name_puppets(tab, all_four)
  expect tab.has_text(css(".welcome"), "it: you, Rusty, or Rusty's tiny Hush. The smaller")
  expect tab.has_text(css(".welcome"), "Dad hides behind Bruno, who hides behind Zoé. Nothing")
  tab.click("How to play")
  expect tab.has_text(css(".rules"), "through Bruno from 4, and through Bruno's Zoé below that.")
  expect tab.has_text(css(".rules"), "Zoé has to admit it first, then Bruno, and then the man.")
  expect tab.texts(css(".keys dt"))[..3] == ["Hush", "Rusty", "Bare hands"]
}

// The screen with each way of writing an old name replaced, and without its speakers' capitals.
fn with_new_names(screen: Str) -> Text {
  var text = screen.lower_ascii()
  for (animal, name) in all_four { text = text.replace("the {animal}", name.lower_ascii()) }
  text
}

// Between them these have each ending, each goodbye, and both keepsakes.
const weekends: List<Weekend> = [
  best_weekend,
  lost_after_friday(best_play(:friday)),
  [
    (:friday, friday_with_hers_wasted),
    (:saturday, best_play(:saturday)[..4] + [(:wound, :room)]),
    (:sunday, stalling(11)),
  ],
]

// Each day as it ended, and each evening with its last remark taken back and ready to say again.
fn screens_of(tab: BrowserTab, shown: fn() -> Text) -> List<Text> {
  go_to(tab, "monday")
  expect tab.count(css(".goodbye")) == 1
  var screens: List<Text> = [shown()]
  for night in reverse Night.all {
    go_to(tab, night.name)
    screens.push(shown())
    tab.click("Take it back")
    screens.push(shown())
    tab.click(css(".say"))
    wait(4s)
  }

  screens
}

test "on every day, the names replace all the old ones, and nothing else on the screen changes" {
  set_time_limit(2m)
  tab = open_weekend(each(weekends))
  _ = screens_of(tab, () => tab.screen())  // This leaves the same voice chosen as the next will.
  before = screens_of(tab, () => tab.screen())
  name_puppets(tab, all_four)
  after = screens_of(tab, () => tab.screen())
  for i, screen in after {
    expect screen.lower_ascii() == with_new_names(before[i]) and screen != before[i]
  }
}

fn sentences(tab: BrowserTab) -> Text { tab.texts(css("p, dt, dd, li, button")).join("\n") }

// The page's own sentences have the names as plain text. There a right-to-left name would change
// places with a name or a number that came next, unless there was an English word between them.
fn expect_a_word_after_each_name(screen: Str) {
  var marked = Text(screen)
  for (_, name) in right_to_left_names { marked = marked.replace(name, "@") }
  expect marked.has('@')
  for line in marked.lines() {
    var follows_a_name = false
    for byte in line.bytes {
      expect not (follows_a_name and byte is '@' | '0'..='9')
      follows_a_name = byte == '@' or (follows_a_name and byte is not 'a'..='z' | 'A'..='Z')
    }
  }
}

test "no sentence of the page's own lets a right-to-left name change places" {
  set_time_limit(2m)
  for weekend in weekends {
    tab = open_weekend(weekend)
    name_puppets(tab, right_to_left_names)
    expect_a_word_after_each_name(screens_of(tab, () => sentences(tab)).join("\n"))
    tab.close()
  }

  tab = open_after(:friday, [])
  expect_a_word_after_each_name(sentences(tab))
  for button in ["Ask the smaller puppet", "How to play"] {
    tab.click(button)
    expect_a_word_after_each_name(sentences(tab))
  }
}

const ordinary_long_names = ["Wilhelmina-M", "Mademoiselle", "Maximilianus", "Bartholomews"]
const widest_names = ["WWWWWWWWWWWW", "WWWWWWWWWWWM", "WWWWWWWWWWWÆ", "MWWWWWWWWWWW"]

// None of these is cut off or spills out, at each side of each point at which the layout changes.
fn expect_to_fit(tab: BrowserTab, holders: Str) {
  for width in [320, 352, 353, 416, 417, 448, 449, 576, 577, 897, 1280] {
    tab.resize(width, 700)
    expect not tab.overflows_horizontally(css("html, {holders}"))
  }
}

test "the longest names fit on every day and in both leaflets, from 320 pixels up" {
  set_time_limit(2m)
  names = each(ordinary_long_names, widest_names)
  tab = open_weekend(weekends[2])
  name_puppets(tab, List.filled_by(4, i => (all_four[i].0, names[i])))
  go_to(tab, "monday")
  expect tab.texts(css(".goodbye .speaker")) == [names[3]]
  expect_to_fit(tab, ".reckoning, .quote, .cue, .comfort, .zones, .zone small, .farewell")

  for night in Night.all {
    go_to(tab, night.name)
    expect_to_fit(tab, ".transcript, .speech, .steps li, .curtain")
    tab.click("Take it back")
    tab.click(names[0])
    expect_to_fit(tab, ".meters, .zones, .zone small, .voices, .voice, .rehearsal, .say")
  }

  for (leaflet, holders) in [("Who's who", "input, td, td *"), ("How to play", ".rules, .keys")] {
    tab.click(leaflet)
    expect_to_fit(tab, "dialog, {holders}")
    tab.press("escape")
  }
}

test "two spaces inside a name are shown as two" {
  tab = open_after(:friday, [(:sorrow, :wood)])
  widths = ["Jo Jo", "Jo  Jo"].map(name => {
    name_puppets(tab, [("fox", name)])
    [".speaker .named", "[data-real=Nell]"].map(part => tab.bounding_box(css(part)).width)
  })

  expect widths[0][0] < widths[1][0] and widths[0][1] < widths[1][1]
}
