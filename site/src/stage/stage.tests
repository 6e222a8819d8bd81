import test_tabs { BrowserTab, css, open_tab, wait }
import ../helpers { figures, go_to, say, say_all, speakers }
import ../story/night { Night }

with test_tabs

test "the clock runs from nine, a quarter of an hour for each remark" {
  tab = open_tab("/")
  expect tab.count(css(".hour-hand[style*='-90deg']")) == 1
  say(tab, "His packing", "The Fox")
  expect tab.count(css(".hour-hand[style*='-82.5deg']")) == 1
  expect tab.count(css(".minute-hand[style*='-990deg']")) == 1
}

test "a set lights up when he has admitted it there, and not before" {
  tab = open_tab("/")
  say(tab, "She stopped writing", "The Fox")
  expect tab.count(css(".lit")) == 0
  say(tab, "Did you read it?", "The Mouse")
  expect tab.count(css(".lit")) == 1 and tab.count(css(".lit.pantry")) == 1
  say(tab, "Nine days of rain", "Bare hands")
  say(tab, "Did you read it?", "The Fox")
  expect tab.count(css(".lit")) == 2 and tab.count(css(".lit.wood")) == 1
  expect tab.count(css(".curtain.closed")) == 0
}

fn layer_of(tab: BrowserTab, selector: Str) -> Text? { tab.attribute(css(selector), "data-layer") }

test "each of them holds up the puppet that they speak through" {
  tab = open_tab("/")
  expect (layer_of(tab, ".nell"), layer_of(tab, ".dad")) == ("wood", "pantry")
  expect tab.count(css(".puppet-head.limp")) == 1 and tab.count(css(".dad .mouth.wretched")) == 1
  say(tab, "Why she came", "Bare hands")
  expect (layer_of(tab, ".nell"), layer_of(tab, ".dad")) == ("room", "room")
  expect tab.count(css(".puppet-head.limp")) == 4 and tab.count(css(".dad .mouth.easy")) == 1
}

test "each puppet is drawn on its owner's arm, and on its own button" {
  tab = open_tab("/")
  for (place, puppet) in [
    (".nell .glove >", "fox"),
    (".nell .finger-puppet", "mouse"),
    (".dad .glove >", "bear"),
    (".dad .finger-puppet", "moth"),
    (".voice[data-layer=wood]", "fox"),
    (".voice[data-layer=pantry]", "mouse"),
  ] {
    expect tab.attribute(css("{place} .puppet-head"), "data-puppet") == puppet
  }

  expect tab.attribute(css(".stage"), "aria-label")
    == "Nell speaks through the Fox, and Dad through the Moth."
}

test "the camera draws back to the room when the evening is over" {
  tab = open_tab("/")
  say(tab, "Six nights a week", "Bare hands")
  expect layer_of(tab, ".dad") == "pantry" and layer_of(tab, ".camera") == "room"
}

test "a voice's key doesn't send the camera back in once the evening is over" {
  tab = open_tab("/")
  say(tab, "Six nights a week", "The Fox")
  tab.press("3")
  expect layer_of(tab, ".camera") == "room"
}

test "the camera goes to her as she speaks, and then to him as he answers" {
  tab = open_tab("/")
  expect layer_of(tab, ".camera") == "room"
  tab.click("His hands")
  tab.click("The Mouse")
  tab.click(css(".say"))
  expect layer_of(tab, ".camera") == "pantry" and layer_of(tab, ".dad") == "pantry"
  expect tab.count(css(".nell .finger-puppet .talking")) == 1 and speakers(tab).size == 2
  wait(2s)
  expect layer_of(tab, ".camera") == "wood" and layer_of(tab, ".dad") == "wood"
  expect tab.count(css(".dad .glove > .talking")) == 1 and speakers(tab).size == 3
  wait(3s)
  expect tab.count(css(".talking")) == 0
}

test "the workshop is packed up over the weekend" {
  tab = open_tab("/")
  for (night, marionettes, cartons) in [
    (Night.friday, 2, 1),
    (Night.saturday, 1, 3),
    (Night.sunday, 0, 6),
  ] {
    go_to(tab, night.name)
    expect (tab.count(css(".marionette")), tab.count(css(".carton"))) == (marionettes, cartons)
  }
}

test "her face follows her nerve, and his follows his comfort" {
  tab = open_tab("/")
  say_all(tab, :friday, [(:care, :room), (:praise, :room)])
  expect figures(tab) == ["10", "0", "2"] and tab.count(css(".nell .mouth.guarded")) == 1
  say(tab, "Row C", "Bare hands")
  expect figures(tab) == ["7", "3", "1"]
  expect tab.count(css(".nell .mouth.wretched, .dad .mouth.easy")) == 2
}
