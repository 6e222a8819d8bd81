import json
import test_tabs { BrowserTab, css, open_tab, wait }
import ./layer { Layer }
import ./progress { Progress }
import ./remark { Move, Remark }
import ./story/night { Night }

pub type Plays = List<(Night, List<(Remark, Layer)>)>

// A game in which these have been played in turn, and the last is still open.
pub fn progress_after(plays: Plays) -> Progress {
  var progress = Progress()
  for (night, play) in plays {
    progress.open(:evening(night))
    for (remark, voice) in play { expect progress.say(Move { remark, voice }, copy progress) }
  }

  progress
}

// The save of a game in which this evening is open, and is the only one that has been played.
pub fn save_after(night: Night, play: [(Remark, Layer)]) -> Text {
  json.encode(progress_after([(night, play)]))
}

// Opens the page partway through an evening, which is quicker than clicking through it.
pub fn open_after(night: Night, play: [(Remark, Layer)]) -> BrowserTab {
  open_weekend([(night, play)])
}

pub fn open_weekend(plays: Plays) -> BrowserTab {
  tab = open_tab("/")
  tab.store(:local, "smaller-puppet", json.encode(progress_after(plays)))
  tab.reload()
  tab
}

pub fn go_to(tab: BrowserTab, day: Str) { tab.click(css(".night.{day}")) }

// Chooses a remark by its title and a voice by its button, says it, and waits for his answer.
pub fn say(tab: BrowserTab, title: Str, voice: Str) {
  tab.click(title)
  tab.click(voice)
  tab.click(css(".say"))
  wait(5s)
}

// Opens Who's who, names each of these puppets, and goes back to the table.
pub fn name_puppets(tab: BrowserTab, names: [(Str, Str)]) {
  tab.click("Who's who")
  for (animal, name) in names { tab.type("Name the {animal}", name) }
  tab.click("Back to the table")
}

pub const right_to_left_names: List<(Str, Str)> = [
  ("fox", "שועל"), ("mouse", "فأر"), ("bear", "דובי"), ("moth", "עש קטן"),
]

pub fn speakers(tab: BrowserTab) -> List<Text> { tab.texts(css(".speech .speaker")) }

pub fn last_words(tab: BrowserTab) -> Text {
  tab.texts(css(".speech .words")).last() else panic("nobody has spoken")
}

// His comfort, what has sunk in, and her nerve.
pub fn figures(tab: BrowserTab) -> List<Text> { tab.texts(css(".gauge .figure")) }

pub fn carry_friday_to_the_bear(tab: BrowserTab) {
  say(tab, "She stopped writing", "Bare hands")
  say(tab, "Did you read it?", "The Mouse")
  say(tab, "Nine days of rain", "Bare hands")
  say(tab, "Did you read it?", "The Fox")
}

pub fn win_friday(tab: BrowserTab) {
  carry_friday_to_the_bear(tab)
  say(tab, "Why she came", "Bare hands")
  say(tab, "Did you read it?", "Bare hands")
}
