import test_tabs { css, open_tab, wait }
import ./helpers { hint_shown, speakers }

with test_tabs

test "who's who lists each figure beside its two counterparts" {
  tab = open_tab("/")
  tab.click("Who's who")
  cells = tab.texts(css("dialog td"))
  expect cells.size == 16 * 3
  expect cells[..9] == [
    "Nell", "The Fox", "The Mouse", "Dad", "The Bear", "The Moth", "Mum", "The Heron", "The Candle",
  ]
  expect cells.chunks(3).any(row => row == ["The play", "The lonely jig", "The prize pudding"])
  tab.click("Back to the table")
  expect tab.count(css("dialog td")) == 0
}

test "the keys do what the help says, but not while it's open" {
  tab = open_tab("/")
  tab.click("His hands")
  tab.click("How to play")
  expect tab.has_text(css(".rules"), "bare hands from 7 up, through the Bear from 4")
  expect tab.has_text(css(".rules"), "Friday gives Nell the diary, and Saturday the letter")
  expect tab.has_text(css(".rules"), "1, plus 2 for each of his admissions that counts")
  tab.press("s")
  tab.press("escape")
  expect speakers(tab) == ["The Moth"]

  for (key, manner) in [
    ("3", "with bare hands"), ("2", "through the Fox"), ("1", "through the Mouse"),
  ] {
    tab.press(key)
    expect tab.is_visible("Say it {manner}")
  }

  tab.press("s")
  tab.press("s")
  wait(5s)
  expect speakers(tab) == ["The Moth", "The Mouse", "The Bear"]
  tab.press("u")
  tab.press("h")
  expect speakers(tab) == ["The Moth"] and hint_shown(tab) is not none
}

test "all three of who's who's columns fit on a phone" {
  tab = open_tab("/")
  tab.resize(360, 740)
  tab.click("Who's who")
  cell = tab.bounding_box(css("td", text: "The Mouse"))
  expect cell.x + cell.width < 345.0
}
