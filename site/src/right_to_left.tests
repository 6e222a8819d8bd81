// That a name keeps its place in a sentence, whichever way it's written.
import test_tabs { BrowserTab, css, open_tab, wait }
import ./helpers { go_to, name_puppets, open_after, open_weekend, screens_of, start_over }
import ./story/night { Night }
import ./story/plays { best_friday_and_saturday, varied_weekends }

with test_tabs

const right_to_left_names: List<(Str, Str)> = [
  ("fox", "שועל"), ("mouse", "فأر"), ("bear", "דובי"), ("moth", "עש קטן"),
]

// The real names above these words, as they're read off the screen: down, and from left to right.
fn real_names_as_drawn(tab: BrowserTab, words: Str) -> List<Text> {
  var drawn = List<(F64, F64, Text)>()
  for real in ["Mum", "Dad", "Nell"] {
    box = tab.bounding_box(css("{words} [data-real={real}]"))
    drawn.push(((box.y / 10.0).round(), box.x, real))
  }

  drawn.sorted_by(it => (it.0, it.1)).map(it => it.2)
}

test "Mum asks for Dad, when his puppet's name and Nell's are both written from right to left" {
  (fox, bear) = each(("שועל", "דובי"), ("ثعلب", "دبدوب"))
  tab = open_tab("/")
  name_puppets(tab, [("fox", fox), ("bear", bear)])
  go_to(tab, "sunday")
  tab.click("She asked for him")
  expect tab.has_text(css(".rehearsal .words"), "asked for {bear}. {fox} said that he")
  expect real_names_as_drawn(tab, ".rehearsal") == ["Mum", "Dad", "Nell"]
  tab.click(css(".say"))
  wait(5s)
  expect real_names_as_drawn(tab, ".speech.daughter") == ["Mum", "Dad", "Nell"]
}

// Each of these is to the right of the one that's said before it, or on a later row.
fn expect_reading_order(tab: BrowserTab, names: Str) {
  if tab.count(css(names)) == 0 { return }
  boxes = tab.bounding_boxes(css(names))
  for i in 1..boxes.size {
    (before, after) = (boxes[i - 1], boxes[i])
    is_on_a_later_row = after.y > before.y + before.height / 2.0
    expect is_on_a_later_row or after.x >= before.x + before.width
  }
}

test "whichever way the names are written, every remark has them in the order that they're said" {
  set_time_limit(2m)
  tab = open_weekend(best_friday_and_saturday)
  name_puppets(tab, right_to_left_names)
  for night in reverse Night.all {
    go_to(tab, night.name)
    expect_reading_order(tab, ".transcript .counterpart")
    if night != :sunday { start_over(tab) }

    for remark in night.remarks() {
      tab.click(night.beat(remark).title)
      for voice in ["1", "2"] {
        tab.press(voice)
        expect_reading_order(tab, ".rehearsal .counterpart")
      }
    }
  }
}

fn sentences(tab: BrowserTab) -> Text { tab.texts(css("p, dt, dd, li, button")).join("\n") }

// The page's own sentences have the names as plain text. There a right-to-left name would change
// places with a name or a number that came next, unless there was an English word between them.
fn expect_a_word_after_each_name(screen: Str) {
  var marked = Text(screen)
  for (_, name) in right_to_left_names { marked = marked.replace(name, "@") }
  expect marked.has('@')
  for line in marked.lines() {
    var follows_a_name = false
    for byte in line.bytes {
      expect not (follows_a_name and byte is '@' | '0'..='9')
      follows_a_name = byte == '@' or (follows_a_name and byte is not 'a'..='z' | 'A'..='Z')
    }
  }
}

test "no sentence of the page's own lets a right-to-left name change places" {
  set_time_limit(2m)
  for weekend in varied_weekends {
    tab = open_weekend(weekend)
    name_puppets(tab, right_to_left_names)
    expect_a_word_after_each_name(screens_of(tab, () => sentences(tab)).join("\n"))
    tab.close()
  }

  tab = open_after(:friday, [])
  expect_a_word_after_each_name(sentences(tab))
  for button in ["Ask the smaller puppet", "How to play"] {
    tab.click(button)
    expect_a_word_after_each_name(sentences(tab))
  }
}
