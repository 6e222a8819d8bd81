import test_tabs { BrowserTab, css, open_tab, wait }
import ./helpers { go_to, name_puppets }

with test_tabs

// The real names above these words, as they're read off the screen: down, and from left to right.
fn real_names_as_drawn(tab: BrowserTab, words: Str) -> List<Text> {
  var drawn = List<(F64, F64, Text)>()
  for real in ["Mum", "Dad", "Nell"] {
    box = tab.bounding_box(css("{words} [data-real={real}]"))
    drawn.push(((box.y / 10.0).round(), box.x, real))
  }

  drawn.sorted_by(it => (it.0, it.1)).map(it => it.2)
}

test "Mum asks for Dad, when his puppet's name and Nell's are both written from right to left" {
  (fox, bear) = each(("שועל", "דובי"), ("ثعلب", "دبدوب"))
  tab = open_tab("/")
  name_puppets(tab, [("fox", fox), ("bear", bear)])
  go_to(tab, "sunday")
  tab.click("She asked for him")
  expect tab.has_text(css(".rehearsal .words"), "asked for {bear}. {fox} said that he")
  expect real_names_as_drawn(tab, ".rehearsal") == ["Mum", "Dad", "Nell"]
  tab.click(css(".say"))
  wait(5s)
  expect real_names_as_drawn(tab, ".speech.daughter") == ["Mum", "Dad", "Nell"]
}
