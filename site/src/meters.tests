import test_tabs { BrowserTab, css, open_tab }
import ./helpers { figures, forecast_of, go_to, open_after, say }
import ./story/plays { friday_up_to_the_bear }

with test_tabs

test "the meters preview a remark, and then show what it did" {
  tab = open_tab("/")
  expect figures(tab) == ["3", "0", "6"] and tab.is_visible("12 remarks until midnight")
  expect forecast_of(tab, "She stopped writing", "The Fox") == "He'll answer through the Moth."
  expect figures(tab) == ["3 → 2", "0 → 2", "6 → 5"]
  expect tab.attribute(css("[aria-label='His comfort']"), "aria-valuenow") == "3"
  expect (tab.count(css(".cell.lost")), tab.count(css(".cell.gained"))) == (2, 2)

  say(tab, "She stopped writing", "The Fox")
  expect figures(tab) == ["2", "2", "5"] and tab.is_visible("11 remarks until midnight")
  expect tab.count(css("[aria-label='His comfort'] .full")) == 2
  expect tab.count(css("[aria-label='Sunk in'] [data-layer=wood] .full")) == 1
  expect tab.count(css("[aria-label='Her nerve'] .full")) == 5
}

fn zone_sizes(tab: BrowserTab, gauge: Str) -> List<Int> {
  outward.map(
    layer => Int(tab.count(css("[aria-label='{gauge}'] [data-layer={layer.name}] .cell")))
  )
}

test "the gauges mark what each of his voices needs" {
  tab = open_tab("/")
  go_to(tab, "saturday")
  expect zone_sizes(tab, "His comfort") == [3, 3, 4]
  expect zone_sizes(tab, "Sunk in") == [3, 1, 2]
}

test "the steps and the advice follow the admission outward" {
  tab = open_tab("/")
  expect tab.texts(css(".advice"))
    == ["Let 1 more sink in, then ask the question, leaving his comfort at 1 to 3."]
  say(tab, "She stopped writing", "The Fox")
  expect tab.count(css(".steps .made")) == 0
  say(tab, "Did you read it?", "The Mouse")
  expect tab.texts(css(".steps .made")) == ["The Moth"]
  expect tab.texts(css(".steps [aria-current]")) == ["The Bear"]
  expect tab.texts(css(".advice")) == [
    "Ask the question through the Fox or with bare hands when it will leave his comfort at 4 to 6.",
  ]
  expect tab.texts(css(".highlighted .direction")) == ["admitting it, in the story"]
}

test "the advice names the voices that may ask, once the Mouse would be waved off" {
  tab = open_after(:friday, friday_up_to_the_bear[..3])
  expect forecast_of(tab, "Did you read it?", "The Mouse")
    == "He'll answer through the Bear, and wave it off as only a story."
  expect tab.texts(css(".advice")) == [
    "Ask the question through the Fox or with bare hands when it will leave his comfort at 4 to 6.",
  ]
  say(tab, "Did you read it?", "The Fox")
  expect tab.texts(css(".advice"))
    == ["Ask the question with bare hands when it will leave his comfort at 7 to 10."]
}
