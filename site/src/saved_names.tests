import json
import ./helpers { names_save }

fn names_in(save: Str) -> Names { json.decode<SavedNames>(save).allowed() }

test "any names read back as they were saved" (attempts: List<(Puppet, Text)>) {
  var names = Names()
  expect names.rename(:moth, "Zoé d’Or")
  for (puppet, typed) in attempts { _ = names.rename(puppet, typed) }
  expect names_in(json.encode(to_save(names))) == names
}

test "a saved name that breaks the rules is never given" {
  expect names_in(`{"given": [["fox", "Bo"], ["bear", "Jo"]]}`).given.size == 2
  given = each(`["fox", "[mother]"]`, `["fox", ""]`, `["fox", "Dad"]`)
  expect names_in(`{"given": [` + given + "]\}") == Names()
  twins = names_in(`{"given": [["bear", "Bo"], ["fox", "Bo"]]}`)
  expect twins.given_to(:fox) == "Bo" and twins.given_to(:bear) is none
}

// Spellings that read as the same name have the same number. One that no puppet may have has none.
table Spelling | text: Str    | reads_as: Int? {
  jo           | "Jo-Jo"      | 1
  loud_jo      | "JO-JO"      | 1
  the_jo       | "the jo jo"  | 1
  zoe          | "Zoé"        | 2
  loud_zoe     | "ZOÉ"        | 2
  plain_zoe    | "Zoe"        | 3
  robot        | "R2D2"       | none
  dad          | "dad"        | none
  hands        | "Bare hands" | none
  blank        | ""           | none
}

test "in any save, a name stays just if it's allowed and no earlier puppet has it" (
  saved: Map<Puppet, Spelling>,
) {
  names = names_in(names_save(saved.map((puppet, spelling) => (puppet.name, spelling.text))))
  var used = List<Int>()
  for puppet in [Puppet.fox, :mouse, :bear, :moth] {
    if saved.get(puppet) is some(spelling) and spelling.reads_as is some(it) and not used.has(it) {
      used.push(it)
      expect names.given_to(puppet) == spelling.text
    } else {
      expect names.given_to(puppet) is none
    }
  }
}
