import test_tabs { BrowserTab, css, open_tab }
import ./helpers { figures, go_to, open_after, say }
import ./story/plays { friday_up_to_the_bear }

with test_tabs

const waste_warning =
  "Nell's admission won't count, from a puppet, and she can't make it again tonight."

fn forecast(tab: BrowserTab, title: Str, voice: Str) -> Text {
  tab.click(title)
  tab.click(voice)
  tab.texts(css(".forecast")).join("")
}

test "the meters preview a remark, and then show what it did" {
  tab = open_tab("/")
  expect figures(tab) == ["3", "0", "6"] and tab.is_visible("12 remarks until midnight")
  expect forecast(tab, "She stopped writing", "The Fox") == "He'll answer through the Moth."
  expect figures(tab) == ["3 → 2", "0 → 2", "6 → 5"]
  expect tab.attribute(css("[aria-label='His comfort']"), "aria-valuenow") == "3"
  expect (tab.count(css(".cell.lost")), tab.count(css(".cell.gained"))) == (2, 2)

  say(tab, "She stopped writing", "The Fox")
  expect figures(tab) == ["2", "2", "5"] and tab.is_visible("11 remarks until midnight")
  expect tab.count(css("[aria-label='His comfort'] .full")) == 2
  expect tab.count(css("[aria-label='Sunk in'] [data-layer=wood] .full")) == 1
  expect tab.count(css("[aria-label='Her nerve'] .full")) == 5
}

fn zone_sizes(tab: BrowserTab, gauge: Str) -> List<Int> {
  outward.map(
    layer => Int(tab.count(css("[aria-label='{gauge}'] [data-layer={layer.name}] .cell")))
  )
}

test "the gauges mark what each of his voices needs" {
  tab = open_tab("/")
  go_to(tab, "saturday")
  expect zone_sizes(tab, "His comfort") == [3, 3, 4]
  expect zone_sizes(tab, "Sunk in") == [3, 1, 2]
}

test "a remark's card gives its numbers for the chosen voice" {
  tab = open_tab("/")
  tab.click("Bare hands")
  expect tab.texts(css("#effects-wound .effect")) == ["comfort −4", "sunk in +5", "nerve −3"]
  tab.click("The Mouse")
  expect tab.texts(css("#effects-wound .effect")) == ["comfort −2", "sunk in +3", "nerve −1"]
  expect tab.texts(css("#effects-joke .effect")) == ["nerve +2"]
}

test "the forecast warns of each way that a remark can fail" {
  set_time_limit(2m)
  tab = open_tab("/")
  expect forecast(tab, "Row C", "Bare hands").ends_with("He'll leave the table.")
  expect forecast(tab, "Did you read it?", "The Mouse").ends_with("Too little has sunk in.")
  expect forecast(tab, "She left it out", "The Fox")
    == "He'll answer through the Bear. {waste_warning}"
  say(tab, "Why she came", "Bare hands")
  expect forecast(tab, "Row C", "The Mouse")
    == "He'll answer with bare hands, and wave it off as only a story."
  expect forecast(tab, "Did you read it?", "Bare hands")
    == "He'll answer through the Bear, and dodge. Someone smaller has to say it first."
  expect forecast(tab, "She left it out", "Bare hands")
    == "That takes 4 nerve with bare hands, and she has 3."
  expect tab.is_disabled("Say it with bare hands")
  expect tab.texts(css(".daunting .title")) == ["She left it out"]
}

test "the forecast tells an admission from a repeat, and doesn't warn of one that will count" {
  tab = open_after(:friday, [(:sorrow, :pantry)])
  expect forecast(tab, "She left it out", "Bare hands") == "He'll answer through the Bear."
  ask = "Did you read it?"
  expect forecast(tab, ask, "The Mouse") == "He'll answer through the Moth, and admit it."
  say(tab, ask, "The Mouse")
  expect forecast(tab, ask, "The Mouse")
    == "He'll answer through the Moth, who has admitted it already."
  expect tab.texts(css(".advice")) == [
    "Let 1 more sink in, then ask the question through the Fox or with bare hands, "
      + "leaving his comfort at 4 to 6.",
  ]
}

test "the forecast warns that her admission would be wasted, even if he'd wave it off" {
  tab = open_after(:saturday, [])
  expect forecast(tab, "She picked the day", "The Fox")
    == "He'll answer with bare hands, and wave it off as only a story. {waste_warning}"
  expect forecast(tab, "She picked the day", "Bare hands") == "He'll answer with bare hands."
}

test "the steps and the advice follow the admission outward" {
  tab = open_tab("/")
  expect tab.texts(css(".advice"))
    == ["Let 1 more sink in, then ask the question, leaving his comfort at 1 to 3."]
  say(tab, "She stopped writing", "The Fox")
  expect tab.count(css(".steps .made")) == 0
  say(tab, "Did you read it?", "The Mouse")
  expect tab.texts(css(".steps .made")) == ["The Moth"]
  expect tab.texts(css(".steps [aria-current]")) == ["The Bear"]
  expect tab.texts(css(".advice")) == [
    "Ask the question through the Fox or with bare hands when it will leave his comfort at 4 to 6.",
  ]
  expect tab.texts(css(".admission .direction")) == ["admitting it, in the story"]
}

test "the advice names the voices that may ask, once the Mouse would be waved off" {
  tab = open_after(:friday, friday_up_to_the_bear[..3])
  expect forecast(tab, "Did you read it?", "The Mouse")
    == "He'll answer through the Bear, and wave it off as only a story."
  expect tab.texts(css(".advice")) == [
    "Ask the question through the Fox or with bare hands when it will leave his comfort at 4 to 6.",
  ]
  say(tab, "Did you read it?", "The Fox")
  expect tab.texts(css(".advice"))
    == ["Ask the question with bare hands when it will leave his comfort at 7 to 10."]
}
