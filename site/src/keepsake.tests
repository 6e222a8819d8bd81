// Winning a keepsake, saying it and losing it.
import test_tabs { BrowserTab, css, open_tab, wait }
import ./helpers {
  figures, go_to, last_words, miss_save, open_save, open_weekend, save_after, say, say_all,
  speakers, start_over, stored_save,
}
import ./story/plays { best_play, friday_with_hers_wasted, saturday_with_the_diary }

with test_tabs

const book = "The green book"
const envelope = "The envelope"

fn keepsakes(tab: BrowserTab) -> List<Text> { tab.texts(css(".remark.keepsake .title")) }

// What the cards of the keepsakes that she doesn't hold say.
fn missing(tab: BrowserTab) -> List<Text> { tab.texts(css(".missing .effects")) }

test "a keepsake's card names its evening, until he has admitted it with bare hands" {
  set_time_limit(2m)
  tab = open_tab("/")
  expect keepsakes(tab).is_empty() and tab.count(css(".remark")) == 9
  go_to(tab, "saturday")
  expect keepsakes(tab) == [book] and missing(tab) == ["Win it on Friday"]
  expect tab.is_disabled(book) and tab.texts(css(".keepsake .tone")) == ["Keepsake"]
  go_to(tab, "sunday")
  expect missing(tab) == ["Win it on Friday", "Win it on Saturday"]
  expect tab.is_disabled(book) and tab.is_disabled(envelope)

  go_to(tab, "friday")
  say_all(tab, :friday, best_play(:friday)[..4])
  go_to(tab, "saturday")
  expect tab.is_disabled(book)

  go_to(tab, "friday")
  say_all(tab, :friday, best_play(:friday)[4..])
  go_to(tab, "saturday")
  expect tab.is_enabled(book) and missing(tab).is_empty()
  go_to(tab, "sunday")
  expect tab.is_enabled(book) and tab.is_disabled(envelope)
}

test "Saturday gives the letter without Friday, and the cards give each one's numbers" {
  tab = open_weekend([(:saturday, best_play(:saturday)), (:sunday, [])])
  tab.click("Bare hands")
  expect tab.is_disabled(book) and missing(tab) == ["Win it on Friday"]
  expect tab.texts(css("#effects-envelope .effect")) == ["comfort +3", "sunk in +2", "nerve −2"]
  say(tab, envelope, "Bare hands")
  expect figures(tab) == ["5", "2", "4"] and speakers(tab).last() == "The Bear"
  expect last_words(tab).starts_with("The Bear had thought that the map")
}

test "the green book can be waved off, and is said once in each of its evenings" {
  tab = open_weekend([(:friday, friday_with_hers_wasted), (:saturday, [])])
  say(tab, book, "The Fox")
  expect speakers(tab).last() == "Dad" and tab.texts(css(".direction")) == ["waving it off"]
  expect figures(tab) == ["8", "0", "6"]
  tab.click("Take it back")
  say(tab, book, "Bare hands")
  expect speakers(tab).last() == "Dad" and last_words(tab).starts_with("That's unsporting")
  expect figures(tab) == ["7", "3", "5"] and tab.is_visible("9 remarks until midnight")
  expect tab.is_disabled(book) and tab.count(css(".saturday .hands, .highlighted")) == 0
  go_to(tab, "sunday")
  expect tab.is_enabled(book)
}

test "undoing his admission takes the keepsake, but not what was said with it" {
  set_time_limit(2m)
  tab = open_weekend([(:friday, friday_with_hers_wasted), (:saturday, [(:book, :room)])])
  said = tab.texts(css(".speech"))
  go_to(tab, "friday")
  tab.click("Take it back")
  go_to(tab, "sunday")
  expect tab.is_disabled(book)
  go_to(tab, "saturday")
  expect tab.texts(css(".speech")) == said and figures(tab) == ["7", "3", "5"]
  tab.reload()
  expect tab.texts(css(".speech")) == said and figures(tab) == ["7", "3", "5"]

  tab.click("Take it back")
  tab.press("s")
  expect tab.is_disabled(book) and tab.count(css(".say")) == 0 and speakers(tab) == ["Dad"]
  go_to(tab, "friday")
  say(tab, "Did you read it?", "Bare hands")
  go_to(tab, "saturday")
  expect tab.is_enabled(book)
}

test "a Saturday that was won with the diary still gives the letter once Friday starts over" {
  tab = open_weekend([
    (:friday, best_play(:friday)),
    (:saturday, saturday_with_the_diary),
    (:friday, []),
  ])
  start_over(tab)
  go_to(tab, "saturday")
  expect tab.is_visible("Four bare hands")
  go_to(tab, "sunday")
  expect tab.is_disabled(book) and tab.is_enabled(envelope)
}

test "a keepsake that's chosen in one tab goes when another undoes his admission" {
  first = open_weekend([(:friday, friday_with_hers_wasted), (:saturday, [])])
  second = open_tab("/")
  first.click(book)
  go_to(second, "friday")
  second.click("Take it back")
  go_to(second, "saturday")
  expect first.is_disabled(book) and first.count(css(".say")) == 0
}

test "a tab that hasn't heard that the keepsake has gone can't say it" {
  tab = open_weekend([(:friday, friday_with_hers_wasted), (:saturday, [])])
  tab.click(book)
  miss_save(tab, save_after(:saturday, []))
  tab.click(css(".say"))
  wait(5s)
  expect speakers(tab) == ["Dad"] and tab.is_disabled(book) and tab.count(css(".say")) == 0
}

test "another tab can open an evening that has no place for the keepsake that she's saying" {
  first = open_weekend([(:saturday, best_play(:saturday)), (:sunday, [])])
  second = open_tab("/")
  first.click(envelope)
  first.click(css(".say"))
  go_to(second, "friday")
  wait(5s)
  expect speakers(first) == ["The Moth"] and first.count(css(".remark")) == 9
}

const save_with_a_lost_envelope = `{"night":"sunday","is_monday":false,`
  + `"moves":[["saturday",[]],["sunday",[{"remark":"envelope","voice":"room"}]]]}`

test "an envelope that was said outlasts the letter, and is saved, until it's taken back" {
  set_time_limit(2m)
  tab = open_tab("/")
  go_to(tab, "saturday")
  say_all(tab, :saturday, best_play(:saturday))
  expect tab.is_visible("Four bare hands")
  go_to(tab, "sunday")
  say(tab, envelope, "Bare hands")
  go_to(tab, "saturday")
  tab.click("Start over")
  expect tab.texts(css("dialog p"))
    == ["Everything that was said on Saturday will be unsaid. Nell will lose the letter."]
  tab.click("Unsay it all")

  go_to(tab, "sunday")
  expect speakers(tab).size == 3 and figures(tab) == ["5", "2", "4"]
  expect missing(tab) == ["Win it on Friday", "Win it on Saturday"]
  expect stored_save(tab) == save_with_a_lost_envelope
  tab.click("Take it back")
  expect figures(tab) == ["2", "0", "6"] and tab.count(css(".remark[aria-pressed=true]")) == 0
  expect tab.is_disabled(envelope)
}

test "a browser that has only that save opens with the envelope said" {
  tab = open_save(save_with_a_lost_envelope)
  expect tab.count(css("[aria-selected=true] .sunday")) == 1
  expect speakers(tab) == ["The Moth", "Nell", "The Bear"] and figures(tab) == ["5", "2", "4"]
}
