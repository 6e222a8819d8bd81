import test_tabs { BrowserTab, css, open_tab, wait }
import ./helpers {
  figures, go_to, hint_shown, name_puppets, open_after, open_weekend, say, say_all, speakers,
  start_over,
}
import ./story/night { Night }
import ./story/plays { Weekend, best_play, friday_with_hers_wasted, stalling }

with test_tabs

test "a remark that's taken back is ready to try in another voice" {
  tab = open_tab("/")
  expect tab.is_disabled("Take it back")
  say(tab, "His hands", "The Mouse")
  say(tab, "Six nights a week", "Bare hands")
  tab.press("1")
  tab.click("Take it back")
  expect speakers(tab) == ["The Moth", "The Mouse", "The Bear"]
  expect figures(tab) == ["4 → 0", "0", "7 → 4"] and tab.is_visible("Say it with bare hands")
}

test "a remark that's taken back while she's speaking is never answered" {
  tab = open_tab("/")
  say(tab, "His packing", "The Fox")
  tab.click("His hands")
  tab.click(css(".say"))
  tab.click("Take it back")
  expect speakers(tab) == ["The Moth", "The Fox", "The Bear"]
  wait(2s)
  expect speakers(tab).size == 3 and tab.count(css(".talking")) == 0
}

test "taking a remark back leaves the other evenings alone" {
  tab = open_tab("/")
  say(tab, "His hands", "The Fox")
  go_to(tab, "saturday")
  say(tab, "The plum brandy", "Bare hands")
  tab.click("Take it back")
  expect speakers(tab) == ["Dad"]
  tab.reload()
  go_to(tab, "friday")
  expect speakers(tab) == ["The Moth", "The Fox", "The Bear"]
}

test "starting over asks first" {
  tab = open_tab("/")
  say(tab, "His hands", "The Fox")
  tab.click("Start over")
  tab.press("escape")
  expect speakers(tab).size == 3
  start_over(tab)
  expect speakers(tab) == ["The Moth"] and figures(tab) == ["3", "0", "6"]
}

test "an evening that has been won isn't started over without asking" {
  tab = open_after(:friday, best_play(:friday))
  tab.click("Start over")
  expect tab.is_visible("Start Friday over?")
  tab.press("u")
  tab.press("escape")
  expect tab.is_visible("Four bare hands")
}

// What the question says would be lost. It's then declined.
fn warning(tab: BrowserTab) -> Text {
  tab.click("Start over")
  words = tab.texts(css("dialog p")).join("")
  tab.press("escape")
  words
}

test "the question names the diary once starting Friday over would take it" {
  tab = open_after(:friday, best_play(:friday)[..4])
  expect warning(tab) == "Everything that was said on Friday will be unsaid."
  say_all(tab, :friday, best_play(:friday)[4..])
  expect warning(tab)
    == "Everything that was said on Friday will be unsaid. Nell will lose the diary."
}

test "the question names only the keepsake that was won on that evening" {
  tab = open_weekend(Night.all.map(night => (night, best_play(night))))
  expect warning(tab) == "Everything that was said on Sunday will be unsaid."
  go_to(tab, "saturday")
  expect warning(tab)
    == "Everything that was said on Saturday will be unsaid. Nell will lose the letter."
  tab.click("Take it back")
  expect warning(tab) == "Everything that was said on Saturday will be unsaid."
}

test "starting over drops the hint, and the remark that was chosen" {
  tab = open_after(:friday, [(:joke, :pantry)])
  tab.click("Ask the smaller puppet")
  expect tab.count(css(".whisper p, .say")) == 2
  start_over(tab)
  expect tab.count(css(".whisper p, .say")) == 0
}

test "it's the evening that was asked about that starts over, though another tab moves on" {
  first = open_after(:friday, [(:praise, :wood)])
  second = open_tab("/")
  first.click("Start over")
  go_to(second, "saturday")
  say(second, "The plum brandy", "Bare hands")
  first.click("Unsay it all")
  expect speakers(second) == ["Dad", "Nell", "Dad"]
  go_to(second, "friday")
  expect speakers(second) == ["The Moth"]
}

fn ask_the_mouse(tab: BrowserTab) -> Text {
  tab.click("Ask the smaller puppet")
  hint_shown(tab) else panic("no hint was given")
}

// Says whatever is hinted until the evening ends. Returns the ending, and each hint.
fn hints_to_the_end(tab: BrowserTab) -> (Text, List<Text>) {
  var hints = List<Text>()
  while tab.count(css("#ending")) == 0 {
    hints.push(ask_the_mouse(tab))
    tab.click(css(".say"))
    expect hint_shown(tab) is none
    wait(4s)
  }

  (tab.texts(css("#ending")).join(""), hints)
}

// The ending that the hints lead to, and how many remarks it took.
fn follow_the_mouse(tab: BrowserTab) -> (Text, Int) {
  (ending, hints) = hints_to_the_end(tab)
  (ending, hints.size)
}

test "the smaller puppet's hint is about the evening that's open" {
  // Friday could still be won after these, but Sunday has no time for them.
  tab = open_after(:sunday, stalling(3))
  tab.click("Ask the smaller puppet")
  expect hint_shown(tab) == "It can't be done from here. Take back 1 remark."
}

test "the smaller puppet names Nell's puppet only when that's who should speak" {
  tab = open_after(:friday, [(:sorrow, :pantry)])
  expect ask_the_mouse(tab) == "Psst. Try “Did you read it?” through the Mouse."
  tab.click(css(".say"))
  wait(4s)
  expect ask_the_mouse(tab) == "Psst. Try “She left it out” with bare hands."
}

test "the smaller puppet picks a remark and a voice, and its advice gives the best endings" {
  set_time_limit(2m)
  tab = open_tab("/")
  expect ask_the_mouse(tab) == "Psst. Try “She stopped writing” through the Mouse."

  // Going backward, she never holds a keepsake.
  for (night, fewest) in [("sunday", 9), ("saturday", 9), ("friday", 6)] {
    go_to(tab, night)
    expect follow_the_mouse(tab) == ("Four bare hands", fewest)
    expect tab.is_disabled("Ask the smaller puppet")
  }
}

test "the smaller puppet uses the keepsakes that she holds" {
  set_time_limit(2m)
  tab = open_weekend([(:friday, best_play(:friday)), (:saturday, [])])
  expect follow_the_mouse(tab) == ("Four bare hands", 8)
  go_to(tab, "sunday")
  expect ask_the_mouse(tab) == "Psst. Try “The green book” through the Fox."
  expect follow_the_mouse(tab) == ("Four bare hands", 7)
  expect tab.count(css(".tally")) == 0
  tab.click("Go on to Monday")
  expect tab.texts(css(".mark")) == List.filled(6, "It counts")
}

test "the smaller puppet does without a keepsake that she has lost" {
  set_time_limit(2m)
  tab = open_weekend([
    (:friday, friday_with_hers_wasted),
    (:saturday, [(:book, :room)]),
    (:friday, []),
  ])
  tab.click("Take it back")
  go_to(tab, "sunday")
  expect follow_the_mouse(tab) == ("Four bare hands", 9)
}

test "with a name and only the diary, the smaller puppet gives the same hints, and no envelope" {
  set_time_limit(2m)
  weekend: Weekend = [(:friday, best_play(:friday)), (:sunday, [])]
  tab = open_weekend(weekend)
  (_, unnamed) = hints_to_the_end(tab)
  start_over(tab)
  name_puppets(tab, [("mouse", "Hush")])
  (ending, hints) = hints_to_the_end(tab)
  expect ending == "Four bare hands" and hints.size == 8
  expect hints == unnamed.map(hint => hint.replace("the Mouse", "Hush")) and hints != unnamed
  expect not hints.any(hint => hint.contains("The envelope"))
}

test "with only the letter, the smaller puppet never suggests the green book" {
  set_time_limit(2m)
  tab = open_tab("/")
  go_to(tab, "saturday")
  expect follow_the_mouse(tab) == ("Four bare hands", 9)
  go_to(tab, "sunday")
  (ending, hints) = hints_to_the_end(tab)
  expect ending == "Four bare hands" and hints.size == 8
  expect not hints.any(hint => hint.contains("The green book"))
}

test "the smaller puppet doesn't spend Nell's admission when the best ending can be had" {
  set_time_limit(2m)
  tab = open_after(:sunday, [
    (:care, :pantry), (:wound, :pantry), (:complaint, :pantry), (:sorrow, :pantry),
  ])
  expect ask_the_mouse(tab) == "Psst. Try “Did they tell you?” through the Mouse."
  expect follow_the_mouse(tab) == ("Four bare hands", 6)
}

test "the smaller puppet says when the best ending has gone, and still wins his admission" {
  set_time_limit(2m)
  tab = open_after(:friday, [(:confession, :wood), (:complaint, :wood)])
  expect ask_the_mouse(tab)
    == "Psst. Try “Did you read it?” through the Mouse. "
      + "The best ending is out of reach unless you take back 2 remarks."
  expect follow_the_mouse(tab) == ("He said it himself", 5)
}

test "the smaller puppet says when the evening can't be saved" {
  tab = open_tab("/")
  say(tab, "Row C", "Bare hands")
  tab.click("Ask the smaller puppet")
  expect tab.is_visible("It can't be done from here. Take back 1 remark.")
  tab.click("Take it back")
  expect hint_shown(tab) is none
}

test "where neither ending is left, the smaller puppet counts back to his admission" {
  tab = open_after(:friday, [(:joke, :room), (:memory, :room)])
  expect ask_the_mouse(tab) == "It can't be done from here. Take back 1 remark."
}

test "holding U down takes back one remark, and not the whole evening" {
  tab = open_after(:friday, best_play(:friday))
  tab.key_down("u")
  for _ in 0..10 { tab.key_repeat("u") }
  tab.key_up("u")
  expect speakers(tab).size == 11 and tab.is_visible("Say it with bare hands")
}
