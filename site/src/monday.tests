import test_tabs { BrowserTab, css, open_tab }
import ./helpers {
  figures, go_to, name_puppets, open_after, open_monday, open_weekend, say, say_all, speakers,
}
import ./story/plays {
  best_play, best_weekend, friday_with_hers_wasted, lost_after_friday, lost_friday, lost_saturday,
  lost_sunday, saturday_with_the_diary, stalling, sunday_with_both,
}

with test_tabs

fn ways(tab: BrowserTab) -> List<Text> { tab.texts(css(".waiting button")) }

test "until every evening has ended, Monday only names those that haven't" {
  tab = open_after(:sunday, best_play(:sunday))
  go_to(tab, "monday")
  expect ways(tab) == ["Go to Friday", "Go to Saturday"]
  expect not tab.has_text(css("main"), "Sunday") and not tab.has_text(css("main"), "The end")
  expect tab.count(css(".words, .remark, .toolbar")) == 0
  expect tab.count(css(".street")) == 1 and tab.count(css(".stage, .van, .puppeteer")) == 0
  tab.reload()
  tab.click("Go to Saturday")
  expect speakers(tab) == ["Dad"]
}

test "an evening that's under way hasn't ended, and a lost one has" {
  tab = open_weekend([(:sunday, lost_sunday), (:friday, best_play(:friday)[..5])])
  go_to(tab, "monday")
  expect ways(tab) == ["Go to Friday", "Go to Saturday"]
  tab.click("Go to Friday")
  expect speakers(tab).size == 11
}

// Who is named over each admission, and how it's marked.
fn marks(tab: BrowserTab) -> List<Text> {
  names = tab.texts(css(".admission .speaker"))
  List.filled_by(names.size, i => "{names[i]}: {tab.texts(css(".mark"))[i]}")
}

fn quotations(tab: BrowserTab) -> List<Text> { tab.texts(css(".admission .words")) }

table layer_of(speaker: Str) -> Str {
  "The Moth" => "pantry"
  "The Bear" => "wood"
  else       => "room"
}

// His comfort, who says goodbye, how many last passages there are, and the tally.
fn expect_ending(tab: BrowserTab, comfort: Int, speaker: Str, passages: Int, tally: Int) {
  expect figures(tab) == ["{comfort}"] and tab.texts(css(".goodbye .speaker")) == [speaker]
  expect tab.attribute(css(".street .dad"), "data-layer") == layer_of(speaker)
  expect tab.count(css(".street[data-layer={layer_of(speaker)}] .balloon")) == 1
  expect tab.count(css(".van")) == 1 and tab.count(css(".last-passage")) == passages
  expect tab.texts(css(".tally"))
    == ["The end. Of the weekend's 6 admissions, {tally} came without a puppet."]
}

test "six of six are quoted by evening, his before hers, and earn the last passage" {
  tab = open_monday(best_weekend)
  expect marks(tab).chunks(2).all(pair => pair == ["Dad: It counts", "Nell: It counts"])
  expect quotations(tab).map(words => words.first_bytes(15)) == [
    "I read the diar", "I left the diar", "The letter came", "I planned the w", "I got the phone",
    "I wasn't with M",
  ]
  expect_ending(tab, 10, "Dad", 1, 6)
  expect tab.has_text(css(".goodbye"), "Goodbye, Nell.") and ways(tab).is_empty()
}

test "with one admission that counts, the Moth says goodbye, and the unsaid stays unsaid" {
  tab = open_monday(lost_after_friday(friday_with_hers_wasted))
  expect marks(tab) == [
    "Dad: It counts", "The Fox: Only a story", "Dad: Never said", "Nell: Never said",
    "Dad: Never said", "Nell: Never said",
  ]
  expect quotations(tab) is [his, hers]
    and his.starts_with("I read the diary, Nell.")
    and hers.starts_with("The Fox sang the secret song with the den door open.")
  expect tab.attribute(css(".admission .counterpart", text: "the secret song"), "data-real")
    == "the diary"
  expect_ending(tab, 3, "The Moth", 0, 1)
  expect tab.has_text(css(".goodbye"), "the Moth went wherever moths go")
}

test "her admission is enough to bring the Bear out" {
  tab = open_monday(lost_after_friday(best_play(:friday)))
  expect_ending(tab, 4, "The Bear", 0, 2)
  expect tab.has_text(css(".goodbye"), "The Bear is off now, for the big sleep.")
}

test "a weekend in which nothing was admitted still ends" {
  tab = open_monday(lost_after_friday(stalling(12)))
  expect tab.texts(css(".mark")) == List.filled(6, "Never said") and quotations(tab).is_empty()
  expect_ending(tab, 1, "The Moth", 0, 0)
}

test "Monday quotes what only the puppets said, and follows the evenings as they now stand" {
  tab = open_monday([
    (:friday, best_play(:friday)),
    (:saturday, saturday_with_the_diary),
    (
      :sunday,
      [
        (:joke, :room), (:complaint, :wood), (:question, :pantry), (:confession, :wood),
        (:wound, :room),
      ],
    ),
  ])
  expect_ending(tab, 7, "Dad", 0, 4)
  expect marks(tab)[4..] == ["The Moth: Only a story", "The Fox: Only a story"]
  expect quotations(tab)[4].starts_with("The Moth did hear the small squeak.")
  expect quotations(tab)[5].starts_with("After the long howl, the Fox did not go back")

  other = open_tab("/")
  go_to(other, "sunday")
  other.click("Take it back")
  go_to(other, "monday")
  expect ways(tab) == ["Go to Sunday"] and tab.count(css(".words, .tally, .gauge")) == 0
}

test "five of six doesn't earn the last passage" {
  tab = open_monday([
    (:friday, friday_with_hers_wasted),
    (:saturday, saturday_with_the_diary),
    (:sunday, sunday_with_both),
  ])
  expect_ending(tab, 9, "Dad", 0, 5)
}

test "Sunday's ending leaves adding up the weekend to Monday" {
  set_time_limit(2m)
  tab = open_tab("/")
  say(tab, "She left it out", "Bare hands")
  go_to(tab, "sunday")
  say_all(tab, :sunday, best_play(:sunday))
  expect tab.count(css(".tally")) == 0 and not tab.has_text(css("main"), "The end.")
  expect tab.count(css(".sunday .hands svg")) == 2 and tab.count(css(".saturday .hands")) == 0

  tab.click("Go on to Friday")
  say(tab, "Row C", "Bare hands")
  say(tab, "Six nights a week", "The Mouse")
  tab.click("Go on to Saturday")
  say_all(tab, :saturday, lost_saturday)
  tab.click("Go on to Monday")
  expect tab.texts(css(".tally"))
    == ["The end. Of the weekend's 6 admissions, 3 came without a puppet."]
}

test "the narration, the picture and both faces follow the puppet that says goodbye" {
  for (friday, comfort, puppet, mood) in [
    (lost_friday, "1", "Zoé", "wretched"),
    (best_play(:friday), "4", "Bruno", "guarded"),
  ] {
    tab = open_monday(lost_after_friday(friday))
    name_puppets(tab, [("bear", "Bruno"), ("moth", "Zoé")])
    expect figures(tab) == [comfort] and tab.count(css(".street .mouth.{mood}")) == 2
    expect tab.attribute(css(".street"), "aria-label")
      == "The van has come, and Dad says goodbye through {puppet}."
    expect tab.is_visible(
      "It's raining. When there's nothing left to load, he holds up Bruno, and Bruno holds up Zoé."
    ) == (puppet == "Zoé")
    tab.close()
  }
}
