// What the page says a remark will do, before it is said.
import test_tabs { css, open_tab, wait }
import ./helpers { figures, forecast_of, name_puppets, open_after, say, say_all, speakers }

with test_tabs

const waste_warning =
  "Nell's admission won't count, from a puppet, and she can't make it again tonight."

test "the forecast warns of each way that a remark can fail" {
  set_time_limit(2m)
  tab = open_tab("/")
  expect forecast_of(tab, "Row C", "Bare hands").ends_with("He'll leave the table.")
  expect forecast_of(tab, "Did you read it?", "The Mouse").ends_with("Too little has sunk in.")
  expect forecast_of(tab, "She left it out", "The Fox")
    == "He'll answer through the Bear. {waste_warning}"
  say(tab, "Why she came", "Bare hands")
  expect forecast_of(tab, "Row C", "The Mouse")
    == "He'll answer with bare hands, and wave it off as only a story."
  expect forecast_of(tab, "Did you read it?", "Bare hands")
    == "He'll answer through the Bear, and dodge. Someone smaller has to say it first."
  expect forecast_of(tab, "She left it out", "Bare hands")
    == "That takes 4 nerve with bare hands, and she has 3."
  expect tab.is_disabled("Say it with bare hands")
  expect tab.texts(css(".daunting .title")) == ["She left it out"]
}

test "the forecast tells an admission from a repeat, and doesn't warn of one that will count" {
  tab = open_after(:friday, [(:sorrow, :pantry)])
  expect forecast_of(tab, "She left it out", "Bare hands") == "He'll answer through the Bear."
  ask = "Did you read it?"
  expect forecast_of(tab, ask, "The Mouse") == "He'll answer through the Moth, and admit it."
  say(tab, ask, "The Mouse")
  expect forecast_of(tab, ask, "The Mouse")
    == "He'll answer through the Moth, who has admitted it already."
  expect tab.texts(css(".advice")) == [
    "Let 1 more sink in, then ask the question through the Fox or with bare hands, "
      + "leaving his comfort at 4 to 6.",
  ]
}

test "the forecast warns that her admission would be wasted, even if he'd wave it off" {
  tab = open_after(:saturday, [])
  expect forecast_of(tab, "She picked the day", "The Fox")
    == "He'll answer with bare hands, and wave it off as only a story. {waste_warning}"
  expect forecast_of(tab, "She picked the day", "Bare hands") == "He'll answer with bare hands."
}

test "a remark that she hasn't the nerve for says so, in the puppet's name, and can't be said" {
  tab = open_tab("/")
  name_puppets(tab, [("fox", "Rusty")])
  say_all(tab, :friday, [(:care, :room), (:praise, :room)])
  expect forecast_of(tab, "She left it out", "Rusty")
    == "That takes 3 nerve through Rusty, and she has 2."
  tab.press("s")
  wait(5s)
  expect speakers(tab).size == 5 and figures(tab) == ["10", "0", "2"]
}
