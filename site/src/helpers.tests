import json
import test_tabs { BrowserTab, css, open_tab, wait }
import ./layer { Layer }
import ./progress { Progress }
import ./remark { Move, Remark }
import ./story/night { Night }

// The save of a game in which this evening is open, and is the only one that has been played.
pub fn save_after(night: Night, play: [(Remark, Layer)]) -> Text {
  var progress = Progress()
  progress.open(night)
  for (remark, voice) in play { expect progress.say(Move { remark, voice }, copy progress) }
  json.encode(progress)
}

// Opens the page partway through an evening, which is quicker than clicking through it.
pub fn open_after(night: Night, play: [(Remark, Layer)]) -> BrowserTab {
  tab = open_tab("/")
  tab.store(:local, "smaller-puppet", save_after(night, play))
  tab.reload()
  tab
}

// Chooses a remark by its title and a voice by its button, says it, and waits for his answer.
pub fn say(tab: BrowserTab, title: Str, voice: Str) {
  tab.click(title)
  tab.click(voice)
  tab.click(css(".say"))
  wait(5s)
}

pub fn speakers(tab: BrowserTab) -> List<Text> { tab.texts(css(".speech .speaker")) }

pub fn last_words(tab: BrowserTab) -> Text {
  tab.texts(css(".speech .words")).last() else panic("nobody has spoken")
}

// His comfort, what has sunk in, and her nerve.
pub fn figures(tab: BrowserTab) -> List<Text> { tab.texts(css(".gauge .figure")) }

pub fn carry_friday_to_the_bear(tab: BrowserTab) {
  say(tab, "She stopped writing", "Bare hands")
  say(tab, "Did you read it?", "The Mouse")
  say(tab, "Nine days of rain", "Bare hands")
  say(tab, "Did you read it?", "The Fox")
}

pub fn win_friday(tab: BrowserTab) {
  carry_friday_to_the_bear(tab)
  say(tab, "Why she came", "Bare hands")
  say(tab, "Did you read it?", "Bare hands")
}
