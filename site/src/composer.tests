// Choosing a remark and a voice.
import test_tabs { css, open_tab, wait }
import ./helpers { say, speakers }

with test_tabs

test "a remark is retold as the voice changes, with the real names above the fable's" {
  tab = open_tab("/")
  tab.click("Did you read it?")
  tab.click("Bare hands")
  expect tab.texts(css(".rehearsal .words")) == ["Dad. No voices. Did you read the diary?"]
  tab.click("The Mouse")
  expect tab.texts(css(".rehearsal .words"))
    == ["And who was it, in the story, who took the hidden crumb?"]
  expect tab.attribute(css(".rehearsal .counterpart"), "data-real") == "the diary"
  expect tab.is_visible("Say it through the Mouse")
}

test "the Fox has Nell's sorrow, and Nell's name above her" {
  tab = open_tab("/")
  tab.click("She stopped writing")
  tab.click("The Fox")
  expect tab.texts(css(".rehearsal .words")).join("").starts_with("The Fox has not sung a note")
  expect tab.attribute(css(".rehearsal .counterpart", text: "The Fox"), "data-real") == "Nell"
}

test "a remark is used up, even by a double click, but the question isn't" {
  tab = open_tab("/")
  tab.click("His packing")
  tab.double_click(css(".say"))
  wait(5s)
  say(tab, "Did you read it?", "The Mouse")
  expect speakers(tab).size == 5
  expect tab.is_disabled("His packing") and not tab.is_disabled("Did you read it?")
}

test "a remark's card gives its numbers for the chosen voice" {
  tab = open_tab("/")
  tab.click("Bare hands")
  expect tab.texts(css("#effects-wound .effect")) == ["comfort −4", "sunk in +5", "nerve −3"]
  tab.click("The Mouse")
  expect tab.texts(css("#effects-wound .effect")) == ["comfort −2", "sunk in +3", "nerve −1"]
  expect tab.texts(css("#effects-joke .effect")) == ["nerve +2"]
}
