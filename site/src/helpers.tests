import test_tabs { BrowserTab, css, wait }

// Chooses a remark by its title and a voice by its button, says it, and waits for his answer.
pub fn say(tab: BrowserTab, title: Str, voice: Str) {
  tab.click(title)
  tab.click(voice)
  tab.click(css(".say"))
  wait(5s)
}

pub fn speakers(tab: BrowserTab) -> List<Text> { tab.texts(css(".speech .speaker")) }

pub fn last_words(tab: BrowserTab) -> Text {
  tab.texts(css(".speech .words")).last() else panic("nobody has spoken")
}

// His comfort, what has sunk in, and her nerve.
pub fn figures(tab: BrowserTab) -> List<Text> { tab.texts(css(".gauge .figure")) }
