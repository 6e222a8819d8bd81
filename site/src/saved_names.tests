import json
import test_tabs { BrowserTab, css, open_tab }
import ./helpers {
  enter_name, figures, go_to, name_puppets, names_listed, names_save, open_after, open_save,
  speakers, store_names, stored_save,
}
import ./story/plays { best_play }

fn names_in(save: Str) -> Names { json.decode<SavedNames>(save).allowed() }

test "any names read back as they were saved" (attempts: List<(Puppet, Text)>) {
  var names = Names()
  expect names.rename(:moth, "Zoé d’Or")
  for (puppet, typed) in attempts { _ = names.rename(puppet, typed) }
  expect names_in(json.encode(to_save(names))) == names
}

test "a saved name that breaks the rules is never given" {
  expect names_in(`{"given": [["fox", "Bo"], ["bear", "Jo"]]}`).given.size == 2
  given = each(`["fox", "[mother]"]`, `["fox", ""]`, `["fox", "Dad"]`)
  expect names_in(`{"given": [` + given + "]\}") == Names()
  twins = names_in(`{"given": [["bear", "Bo"], ["fox", "Bo"]]}`)
  expect twins.given_to(:fox) == "Bo" and twins.given_to(:bear) is none
}

// Spellings that read as the same name have the same number. One that no puppet may have has none.
table Spelling | text: Str    | reads_as: Int? {
  jo           | "Jo-Jo"      | 1
  loud_jo      | "JO-JO"      | 1
  the_jo       | "the jo jo"  | 1
  zoe          | "Zoé"        | 2
  loud_zoe     | "ZOÉ"        | 2
  plain_zoe    | "Zoe"        | 3
  robot        | "R2D2"       | none
  dad          | "dad"        | none
  hands        | "Bare hands" | none
  blank        | ""           | none
}

test "in any save, a name stays just if it's allowed and no earlier puppet has it" (
  saved: Map<Puppet, Spelling>,
) {
  names = names_in(names_save(saved.map((puppet, spelling) => (puppet.name, spelling.text))))
  var used = List<Int>()
  for puppet in [Puppet.fox, :mouse, :bear, :moth] {
    if saved.get(puppet) is some(spelling) and spelling.reads_as is some(it) and not used.has(it) {
      used.push(it)
      expect names.given_to(puppet) == spelling.text
    } else {
      expect names.given_to(puppet) is none
    }
  }
}

test "the puppets can be named when nothing can be saved" with test_tabs {
  tab = open_tab("/")
  tab.set_storage_full(true)
  name_puppets(tab, [("fox", "Rusty"), ("bear", "Bruno")])
  tab.click("Who's who")
  expect names_listed(tab) == ["Rusty", "The Mouse", "Bruno", "The Moth"]
}

// Opens Who's who in a save that has these names, and the first four remarks of Friday's best play.
fn open_with_saved(names: [(Str, Str)]) -> BrowserTab {
  tab = open_after(:friday, best_play(:friday)[..4])
  store_names(tab, names_save(names))
  tab.reload()
  expect tab.count(css(".speech.daughter")) == 4 and figures(tab) == ["4", "3", "5"]
  tab.click("Who's who")
  tab
}

test "a saved name that would be refused gives way to the old one, and the others stay"
    with test_tabs {
  tab = open_with_saved([("fox", "Rusty"), ("mouse", "dad"), ("bear", "R2D2")])
  expect names_listed(tab) == ["Rusty", "The Mouse", "The Bear", "The Moth"]
}

test "of two saved names that read the same the first stays, and Bare hands never does"
    with test_tabs {
  tab = open_with_saved([
    ("moth", "Bare hands"), ("bear", "jo jo"), ("mouse", "Hush"), ("fox", "Jo-Jo"),
  ])
  expect names_listed(tab) == ["Jo-Jo", "Hush", "The Bear", "The Moth"]

  // The name that gave way doesn't come back by itself.
  enter_name(tab, "fox", "Rusty")
  expect names_listed(tab) == ["Rusty", "Hush", "The Bear", "The Moth"]
}

test "a save from before the names loads whole, and naming a puppet doesn't touch it"
    with test_tabs {
  save = `{"night":"saturday","is_monday":false,"moves":[["friday",[{"remark":"praise","voice":"wood"}]],`
    + `["saturday",[{"remark":"book","voice":"pantry"}]]]}`
  tab = open_save(save)
  expect speakers(tab) == ["Dad", "The Mouse", "Dad"]
  name_puppets(tab, [("bear", "Bruno")])
  expect stored_save(tab) == save
  go_to(tab, "friday")
  expect speakers(tab) == ["The Moth", "The Fox", "Bruno"]
}

test "names that can't be read cost no conversation" with test_tabs {
  tab = open_after(:friday, [(:praise, :wood)])
  names = each(`{"given": [["fox", "[mother]"]]}`, `{"given": [["fox", "Rus`)
  store_names(tab, names)
  tab.reload()
  expect speakers(tab) == ["The Moth", "The Fox", "The Bear"]
}
