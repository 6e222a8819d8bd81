import test_tabs { css, open_tab }

with test_tabs

test "who's who lists each figure beside its two counterparts" {
  tab = open_tab("/")
  tab.click("Who's who")
  cells = tab.texts(css("dialog td"))
  expect cells.size == 16 * 3
  expect cells[..9] == [
    "Nell", "The Fox", "The Mouse", "Dad", "The Bear", "The Moth", "Mum", "The Heron", "The Candle",
  ]
  expect cells.chunks(3).any(row => row == ["The play", "The lonely jig", "The prize pudding"])
  tab.click("Back to the table")
  expect tab.count(css("dialog td")) == 0
}
