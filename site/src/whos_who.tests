import random
import test_tabs { BrowserTab, css, open_tab }
import ./helpers { enter_name, name_puppets, names_listed, speakers, store_names }

with test_tabs

test "who's who lists each figure beside its two counterparts" {
  tab = open_tab("/")
  tab.click("Who's who")
  cells = tab.texts(css("dialog td"))
  expect cells.size == 16 * 3
  expect cells[..9] == [
    "Nell", "The Fox", "The Mouse", "Dad", "The Bear", "The Moth", "Mum", "The Heron", "The Candle",
  ]
  expect cells.chunks(3).any(row => row == ["The play", "The lonely jig", "The prize pudding"])
  tab.click("Back to the table")
  expect tab.count(css("dialog td")) == 0
}

fn open_whos_who() -> BrowserTab {
  tab = open_tab("/")
  tab.click("Who's who")
  tab
}

fn refusals(tab: BrowserTab) -> List<Text> { tab.texts(css(".refusal:not(:empty)")) }

test "each field names its own puppet, and an empty one gives the old name back" {
  tab = open_whos_who()
  for (animal, name) in [
    ("fox", "rusty"), ("mouse", "Hush"), ("bear", "  Old Bruno "), ("moth", "Zoé"),
  ] {
    enter_name(tab, animal, name)
  }

  expect names_listed(tab) == ["rusty", "Hush", "Old Bruno", "Zoé"] and refusals(tab).is_empty()
  expect tab.value("Name the bear") == "Old Bruno"
  enter_name(tab, "mouse", "")
  expect names_listed(tab) == ["rusty", "The Mouse", "Old Bruno", "Zoé"]
}

test "a name that's refused gets a reason, and no part of it is taken" {
  tab = open_whos_who()
  enter_name(tab, "moth", "Zoé")
  letters = "A name has only letters, with spaces, hyphens or apostrophes between them."
  for (name, why) in [
    ("Bartholomew's", "A name has at most 12 characters."),
    ("R2D2", letters),
    ("[mother]", letters),
    ("Bo-", "A name begins and ends with a letter."),
    ("Dad", "That name belongs to someone or something else in Who's who."),
  ] {
    enter_name(tab, "moth", name)
    expect refusals(tab) == ["{why} This puppet is still Zoé."] and names_listed(tab)[3] == "Zoé"
    expect tab.value("Name the moth") == name
  }

  enter_name(tab, "moth", "Bartholomews")
  expect refusals(tab).is_empty() and names_listed(tab)[3] == "Bartholomews"
}

test "a name that reads as something else is refused, and the reason is true" {
  tab = open_whos_who()
  enter_name(tab, "fox", "O'Hare")
  in_the_table = "That name belongs to someone or something else in Who's who."
  no_puppet = "“Bare hands” means speaking without a puppet."
  for (name, why) in [
    ("O’Hare", in_the_table), ("o hare", in_the_table), ("The Ohare", in_the_table),
    ("Bare hands", no_puppet), ("bare-hands", no_puppet), ("Fox", in_the_table),
    ("the  Fox", in_the_table), ("Heron", in_the_table),
  ] {
    enter_name(tab, "bear", name)
    expect refusals(tab) == ["{why} This puppet is still the Bear."]
    expect names_listed(tab)[2] == "The Bear"
  }

  for name in ["Bear", "Theo", "O'Haré"] {
    enter_name(tab, "bear", name)
    expect refusals(tab).is_empty() and names_listed(tab)[2] == name
  }
}

test "a name is taken on leaving its field, or on closing Who's who from inside it" {
  tab = open_whos_who()
  tab.type("Name the fox", "Rusty")
  tab.type("Name the bear", "Bruno")
  expect names_listed(tab) == ["Rusty", "The Mouse", "The Bear", "The Moth"]
  tab.press("escape")
  tab.click("Who's who")
  expect names_listed(tab) == ["Rusty", "The Mouse", "Bruno", "The Moth"]
}

test "the reason shows before Enter is pressed, and a refused name is gone on the next visit" {
  tab = open_whos_who()
  enter_name(tab, "fox", "Rusty")
  tab.type("Name the fox", "Rusty 2")
  expect refusals(tab).size == 1
  tab.click("Back to the table")
  tab.click("Who's who")
  expect tab.value("Name the fox") == "Rusty" and refusals(tab).is_empty()
}

test "two tabs that are typing at once keep each other's names, and can't both have the same one" {
  (first, second) = (open_whos_who(), open_whos_who())
  second.type("Name the bear", "Rusty")
  enter_name(first, "fox", "Rusty")
  second.press("enter")
  expect refusals(second).size == 1 and second.value("Name the fox") == "Rusty"
  enter_name(second, "bear", "Bruno")
  first.reload()
  first.click("Who's who")
  expect names_listed(first) == ["Rusty", "The Mouse", "Bruno", "The Moth"]
}

// The Bear is Bruno, and that has just been refused for the Fox.
fn open_with_bruno_refused() -> BrowserTab {
  tab = open_whos_who()
  enter_name(tab, "bear", "Bruno")
  enter_name(tab, "fox", "Bruno")
  expect refusals(tab).size == 1 and names_listed(tab)[0] == "The Fox"
  tab
}

test "a name that was refused is given once it's free, by Enter, leaving the field or closing" {
  set_time_limit(2m)
  way = each("enter", "tab", "escape", "Back to the table")
  tab = open_with_bruno_refused()
  tab.type("Name the bear", "Teddy")
  if way == "Back to the table" { tab.click(way) } else { tab.press(way) }
  if way == "escape" or way == "Back to the table" { tab.click("Who's who") }
  expect names_listed(tab) == ["Bruno", "The Mouse", "Teddy", "The Moth"]
    and refusals(tab).is_empty()
  tab.reload()
  tab.click("Who's who")
  expect names_listed(tab) == ["Bruno", "The Mouse", "Teddy", "The Moth"]
}

test "Enter gives a name that another tab has freed" {
  set_time_limit(2m)
  (first, second) = (open_with_bruno_refused(), open_whos_who())
  enter_name(second, "bear", "Teddy")
  first.press(each("enter", "shift+enter"))
  expect first.is_focused("Name the fox")
  for tab in [first, second] {
    expect names_listed(tab) == ["Bruno", "The Mouse", "Teddy", "The Moth"]
  }
}

test "a name that two are waiting for goes to the earlier, and the other's is gone on closing" {
  tab = open_whos_who()
  for (animal, name) in [("bear", "Bo"), ("moth", "Bo"), ("mouse", "Bo"), ("bear", "Cy")] {
    enter_name(tab, animal, name)
  }

  expect names_listed(tab) == ["The Fox", "Bo", "Cy", "The Moth"]
  expect refusals(tab) == [
    "That name belongs to someone or something else in Who's who. This puppet is still the Moth.",
  ]
  tab.press("escape")
  tab.click("Who's who")
  expect tab.value("Name the moth") == "" and refusals(tab).is_empty()
}

test "after Enter or leaving a field, each field has either its puppet's name or a refusal" {
  set_time_limit(2m)
  var rng = random.new(each(1, 2, 3))
  (tab, other) = (open_whos_who(), open_whos_who())
  animals = ["fox", "mouse", "bear", "moth"]
  names = ["Ann", "Bo", "Cy", ""]  // With so few, a puppet is often waiting for another's.
  for _ in 0..25 {
    (animal, name) = (animals[rng.below(4)], names[rng.below(4)])
    if rng.below(4) == 0 {
      enter_name(other, animal, name)
    } else {
      tab.type("Name the {animal}", name)
    }

    if tab.count(css("input:focus")) == 0 { tab.focus("Name the fox") }
    tab.press(["enter", "tab"][rng.below(2)])
    for i, called in names_listed(tab) {
      typed = tab.value("Name the {animals[i]}")
      is_given = called == typed or (typed.is_empty() and called.starts_with("The "))
      expect is_given == (tab.count(css("#refusal-{animals[i]}:not(:empty)")) == 0)
    }
  }
}

test "a tab that missed a name neither loses it nor gives it out again" {
  tab = open_whos_who()
  store_names(tab, `{"given": [["fox", "Rusty"]]}`, is_heard: false)
  enter_name(tab, "bear", "Rusty")
  expect refusals(tab).size == 1
    and names_listed(tab) == ["Rusty", "The Mouse", "The Bear", "The Moth"]
}

test "the greeting keeps its speaker when a name is refused" {
  tab = open_tab("/")
  name_puppets(tab, [("moth", "Zoé")])
  for refused in ["Bartholomew's", "R2D2", "[mother]"] {
    name_puppets(tab, [("moth", refused)])
    expect speakers(tab) == ["Zoé"]
  }
}
