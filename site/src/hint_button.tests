// Asking the smaller puppet on the page. hint.tests has the hints themselves.
import test_tabs { BrowserTab, css, open_tab, wait }
import ./helpers { go_to, hint_shown, name_puppets, open_after, open_weekend, say, start_over }
import ./story/night { Night }
import ./story/plays { Weekend, best_play, friday_with_hers_wasted, stalling }

with test_tabs

fn ask_the_mouse(tab: BrowserTab) -> Text {
  tab.click("Ask the smaller puppet")
  hint_shown(tab) else panic("no hint was given")
}

// Says whatever is hinted until the evening ends. Returns the ending, and each hint.
fn hints_to_the_end(tab: BrowserTab) -> (Text, List<Text>) {
  var hints = List<Text>()
  while tab.count(css("#ending")) == 0 {
    hints.push(ask_the_mouse(tab))
    tab.click(css(".say"))
    expect hint_shown(tab) is none
    wait(4s)
  }

  (tab.texts(css("#ending")).join(""), hints)
}

// The ending that the hints lead to, and how many remarks it took.
fn follow_the_mouse(tab: BrowserTab) -> (Text, Int) {
  (ending, hints) = hints_to_the_end(tab)
  (ending, hints.size)
}

test "the smaller puppet's hint is about the evening that's open" {
  // Friday could still be won after these, but Sunday has no time for them.
  tab = open_after(:sunday, stalling(3))
  tab.click("Ask the smaller puppet")
  expect hint_shown(tab) == "It can't be done from here. Take back 1 remark."
}

test "the smaller puppet names Nell's puppet only when that's who should speak" {
  tab = open_after(:friday, [(:sorrow, :pantry)])
  expect ask_the_mouse(tab) == "Psst. Try “Did you read it?” through the Mouse."
  tab.click(css(".say"))
  wait(4s)
  expect ask_the_mouse(tab) == "Psst. Try “She left it out” with bare hands."
}

test "the smaller puppet picks a remark and a voice, and its advice gives the best endings" {
  set_time_limit(2m)
  tab = open_tab("/")
  expect ask_the_mouse(tab) == "Psst. Try “She stopped writing” through the Mouse."

  // Going backward, she never holds a keepsake.
  for (night, fewest) in [("sunday", 9), ("saturday", 9), ("friday", 6)] {
    go_to(tab, night)
    expect follow_the_mouse(tab) == ("Four bare hands", fewest)
    expect tab.is_disabled("Ask the smaller puppet")
  }
}

test "the smaller puppet uses the keepsakes that she holds" {
  set_time_limit(2m)
  tab = open_weekend([(:friday, best_play(:friday)), (:saturday, [])])
  expect follow_the_mouse(tab) == ("Four bare hands", 8)
  go_to(tab, "sunday")
  expect ask_the_mouse(tab) == "Psst. Try “The green book” through the Fox."
  expect follow_the_mouse(tab) == ("Four bare hands", 7)
  expect tab.count(css(".tally")) == 0
  tab.click("Go on to Monday")
  expect tab.texts(css(".mark")) == List.filled(6, "It counts")
}

test "the smaller puppet does without a keepsake that she has lost" {
  set_time_limit(2m)
  tab = open_weekend([
    (:friday, friday_with_hers_wasted),
    (:saturday, [(:book, :room)]),
    (:friday, []),
  ])
  tab.click("Take it back")
  go_to(tab, "sunday")
  expect follow_the_mouse(tab) == ("Four bare hands", 9)
}

test "with a name and only the diary, the smaller puppet gives the same hints, and no envelope" {
  set_time_limit(2m)
  weekend: Weekend = [(:friday, best_play(:friday)), (:sunday, [])]
  tab = open_weekend(weekend)
  (_, unnamed) = hints_to_the_end(tab)
  start_over(tab)
  name_puppets(tab, [("mouse", "Hush")])
  (ending, hints) = hints_to_the_end(tab)
  expect ending == "Four bare hands" and hints.size == 8
  expect hints == unnamed.map(hint => hint.replace("the Mouse", "Hush")) and hints != unnamed
  expect not hints.any(hint => hint.contains("The envelope"))
}

test "with only the letter, the smaller puppet never suggests the green book" {
  set_time_limit(2m)
  tab = open_tab("/")
  go_to(tab, "saturday")
  expect follow_the_mouse(tab) == ("Four bare hands", 9)
  go_to(tab, "sunday")
  (ending, hints) = hints_to_the_end(tab)
  expect ending == "Four bare hands" and hints.size == 8
  expect not hints.any(hint => hint.contains("The green book"))
}

test "the smaller puppet doesn't spend Nell's admission when the best ending can be had" {
  set_time_limit(2m)
  tab = open_after(:sunday, [
    (:care, :pantry), (:wound, :pantry), (:complaint, :pantry), (:sorrow, :pantry),
  ])
  expect ask_the_mouse(tab) == "Psst. Try “Did they tell you?” through the Mouse."
  expect follow_the_mouse(tab) == ("Four bare hands", 6)
}

test "the smaller puppet says when the best ending has gone, and still wins his admission" {
  set_time_limit(2m)
  tab = open_after(:friday, [(:confession, :wood), (:complaint, :wood)])
  expect ask_the_mouse(tab)
    == "Psst. Try “Did you read it?” through the Mouse. "
      + "The best ending is out of reach unless you take back 2 remarks."
  expect follow_the_mouse(tab) == ("He said it himself", 5)
}

test "the smaller puppet says when the evening can't be saved" {
  tab = open_tab("/")
  say(tab, "Row C", "Bare hands")
  tab.click("Ask the smaller puppet")
  expect tab.is_visible("It can't be done from here. Take back 1 remark.")
  tab.click("Take it back")
  expect hint_shown(tab) is none
}

test "where neither ending is left, the smaller puppet counts back to his admission" {
  tab = open_after(:friday, [(:joke, :room), (:memory, :room)])
  expect ask_the_mouse(tab) == "It can't be done from here. Take back 1 remark."
}
