// Steps and questions that the page tests share.
import json
import test_tabs { BrowserTab, css, open_tab, wait }
import ./layer { Layer }
import ./progress { Progress }
import ./story/night { Night }
import ./story/plays { Play, Weekend, moves_of }

// These are spelled out again here, since the players' browsers already have them.
const save_key = "smaller-puppet"
const names_key = "smaller-puppet-names"

// The page hears of this as another tab's save.
pub fn store_save(tab: BrowserTab, save: Str) { tab.store(:local, save_key, save) }

// Another tab saves, and this one doesn't hear of it, as happens while it's frozen.
pub fn miss_save(tab: BrowserTab, save: Str) { tab.store(:local, save_key, save, is_heard: false) }

pub fn stored_save(tab: BrowserTab) -> Text? { tab.stored(:local, save_key) }

pub fn store_names(tab: BrowserTab, save: Str, is_heard: Bool = true) {
  tab.store(:local, names_key, save, is_heard: is_heard)
}

// What's saved of the names, for these pairs of an animal and its name.
pub fn names_save(names: [(Str, Str)]) -> Text {
  pairs = names.map(((animal, name)) => "[\"{animal}\", \"{name}\"]")
  "\{\"given\": [{pairs.join(", ")}]\}"
}

fn progress_after(weekend: Weekend) -> Progress {
  var progress = Progress()
  for (night, play) in weekend {
    progress.open(:evening(night))
    for move in moves_of(play) { expect progress.say(move, copy progress) }
  }

  progress
}

// The save of a game in which this evening is open, and is the only one that has been played.
pub fn save_after(night: Night, play: Play) -> Text { json.encode(progress_after([(night, play)])) }

// Opens the page partway through an evening, which is quicker than clicking through it.
pub fn open_after(night: Night, play: Play) -> BrowserTab { open_weekend([(night, play)]) }

pub fn open_weekend(weekend: Weekend) -> BrowserTab {
  open_save(json.encode(progress_after(weekend)))
}

pub fn open_monday(weekend: Weekend) -> BrowserTab {
  tab = open_weekend(weekend)
  tab.click("Go on to Monday")
  tab
}

pub fn open_save(save: Str) -> BrowserTab {
  tab = open_tab("/")
  store_save(tab, save)
  tab.reload()
  tab
}

pub fn go_to(tab: BrowserTab, day: Str) { tab.click(css(".night.{day}")) }

// Chooses a remark by its title and a voice by its button, says it, and waits for his answer.
pub fn say(tab: BrowserTab, title: Str, voice: Str) {
  tab.click(title)
  tab.click(voice)
  tab.click(css(".say"))
  wait(5s)
}

// Chooses a remark and a voice, and reads what that would do.
pub fn forecast_of(tab: BrowserTab, title: Str, voice: Str) -> Text {
  tab.click(title)
  tab.click(voice)
  tab.texts(css(".forecast")).join("")
}

table button_for(voice: Layer) -> Str {
  :room   => "Bare hands"
  :wood   => "The Fox"
  :pantry => "The Mouse"
}

// Clicks through these remarks, in the evening that's open.
pub fn say_all(tab: BrowserTab, night: Night, play: Play) {
  for (remark, voice) in play { say(tab, night.beat(remark).title, button_for(voice)) }
}

// Starts the open evening over, and agrees when it's asked.
pub fn start_over(tab: BrowserTab) {
  tab.click("Start over")
  tab.click("Unsay it all")
}

// Opens Who's who, names each of these puppets, and goes back to the table.
pub fn name_puppets(tab: BrowserTab, names: [(Str, Str)]) {
  tab.click("Who's who")
  for (animal, name) in names { tab.type("Name the {animal}", name) }
  tab.click("Back to the table")
}

// Who's who has to be open.
pub fn enter_name(tab: BrowserTab, animal: Str, name: Str) {
  tab.type("Name the {animal}", name)
  tab.press("enter")
}

// What Who's who calls the fox, the mouse, the bear and the moth.
pub fn names_listed(tab: BrowserTab) -> List<Text> {
  cells = tab.texts(css("dialog td"))
  cells[1..3] + cells[4..6]
}

pub fn speakers(tab: BrowserTab) -> List<Text> { tab.texts(css(".speech .speaker")) }

pub fn last_words(tab: BrowserTab) -> Text {
  tab.texts(css(".speech .words")).last() else panic("nobody has spoken")
}

// His comfort, what has sunk in, and her nerve.
pub fn figures(tab: BrowserTab) -> List<Text> { tab.texts(css(".gauge .figure")) }

pub fn hint_shown(tab: BrowserTab) -> Text? {
  hints = tab.texts(css(".whisper p"))
  expect hints.size <= 1
  hints.first()
}

// The ending's headline and its verdict, once there is one.
pub fn outcome(tab: BrowserTab) -> List<Text> { tab.texts(css("#ending, .verdict")) }

// Each day as it ended, and each evening with its last remark taken back and ready to say again.
pub fn screens_of(tab: BrowserTab, shown: fn() -> Text) -> List<Text> {
  go_to(tab, "monday")
  expect tab.count(css(".goodbye")) == 1
  var screens: List<Text> = [shown()]
  for night in reverse Night.all {
    go_to(tab, night.name)
    screens.push(shown())
    tab.click("Take it back")
    screens.push(shown())
    tab.click(css(".say"))
    wait(4s)
  }

  screens
}
