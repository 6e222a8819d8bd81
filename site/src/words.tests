import test_tabs { BrowserTab, css, open_tab, wait }
import ./helpers { go_to, name_puppets, open_weekend, right_to_left_names, start_over }
import ./story/night { Night }
import ./story/plays { best_friday_and_saturday }

with test_tabs

// The real names above these words, as they're read off the screen: down, and from left to right.
fn real_names_as_drawn(tab: BrowserTab, words: Str) -> List<Text> {
  var drawn = List<(F64, F64, Text)>()
  for real in ["Mum", "Dad", "Nell"] {
    box = tab.bounding_box(css("{words} [data-real={real}]"))
    drawn.push(((box.y / 10.0).round(), box.x, real))
  }

  drawn.sorted_by(it => (it.0, it.1)).map(it => it.2)
}

test "Mum asks for Dad, when his puppet's name and Nell's are both written from right to left" {
  (fox, bear) = each(("שועל", "דובי"), ("ثعلب", "دبدوب"))
  tab = open_tab("/")
  name_puppets(tab, [("fox", fox), ("bear", bear)])
  go_to(tab, "sunday")
  tab.click("She asked for him")
  expect tab.has_text(css(".rehearsal .words"), "asked for {bear}. {fox} said that he")
  expect real_names_as_drawn(tab, ".rehearsal") == ["Mum", "Dad", "Nell"]
  tab.click(css(".say"))
  wait(5s)
  expect real_names_as_drawn(tab, ".speech.daughter") == ["Mum", "Dad", "Nell"]
}

// Each of these is to the right of the one that's said before it, or on a later row.
fn expect_reading_order(tab: BrowserTab, names: Str) {
  if tab.count(css(names)) == 0 { return }
  boxes = tab.bounding_boxes(css(names))
  for i in 1..boxes.size {
    (before, after) = (boxes[i - 1], boxes[i])
    is_on_a_later_row = after.y > before.y + before.height / 2.0
    expect is_on_a_later_row or after.x >= before.x + before.width
  }
}

test "whichever way the names are written, every remark has them in the order that they're said" {
  set_time_limit(2m)
  tab = open_weekend(best_friday_and_saturday)
  name_puppets(tab, right_to_left_names)
  for night in reverse Night.all {
    go_to(tab, night.name)
    expect_reading_order(tab, ".transcript .counterpart")
    if night != :sunday { start_over(tab) }

    for remark in night.remarks() {
      tab.click(night.beat(remark).title)
      for voice in ["1", "2"] {
        tab.press(voice)
        expect_reading_order(tab, ".rehearsal .counterpart")
      }
    }
  }
}
