// These try each spelling as a name, since that is where a player meets these rules.
import random
import ./names { Names, Refusal }

fn refusal_of(typed: Str) -> Refusal? { Names().refusal(:fox, typed) }

test "a name is letters, with spaces, hyphens or apostrophes between them" {
  typed = each(
    "Q",
    "rusty",
    "Zoé",
    "Zoe\u{301}",
    "Old Bruno",
    "Mary-Lou",
    "O'Hare",
    "O’Hare",
    "Jo - Ann",
    "Ørsted",
    "Лиса",
    "きつね",
    "लोमड़ी",
    "Herons",
  )
  var names = Names()
  expect names.rename(:fox, typed) and names.called(:daughter, :wood) == typed
}

test "anything else in a name is refused" {
  typed = each(
    "R2D2",
    "[mother]",
    "Mr. Fox",
    "<b>Bo</b>",
    "a_b",
    "Bo🦊",
    "a\tb",
    "a\nb",
    "a\u{200b}b",
    "\u{3164}",
    "\u{301}a",
    "a \u{301}b",
    "a\u{202e}b",
  )
  expect refusal_of(typed) == :misspelled(:stray_character)
}

test "a name begins and ends with a letter" {
  expect refusal_of(each("-", "'", "-Bo", "Bo-", "'Arry", "Bo' ", " - ")) == :misspelled(:loose_end)
}

test "a name has at most 12 characters, however many bytes they take" {
  letter = each("W", "é", "e\u{301}", "ọ\u{300}", "狐")
  expect refusal_of(letter.repeat(12)) is none
    and refusal_of(letter.repeat(13)) == :misspelled(:too_long)
  expect refusal_of("Bartholomew's") == :misspelled(:too_long)
}

// A name is built from its letters and then disguised, so the test knows what it reads as.
table Letter | spellings: List<Text> {
  t          | ["t", "T"]
  h          | ["h", "H"]
  e          | ["e", "E"]
  e_acute    | ["é", "É", "e\u{301}", "E\u{301}"]
  sigma      | ["σ", "ς", "Σ"]
}

type Letters = List<Letter> where 1 <= it.size <= 4

fn disguised(letters: [Letter], edit rng: random.Rng) -> Text {
  var name = ""
  for letter in letters {
    if not name.is_empty() and name.lower_ascii() != "the" and rng.below(2) == 0 {
      name.add([" ", "-", "\u{2010}", "\u{2011}", "'", "‘", "’"][rng.below(7)])
    }

    name.add(letter.spellings[rng.below(letter.spellings.size)])
  }

  ["", "", "the ", "THE ", "The  "][rng.below(5)] + name
}

test "two names are the same just when their letters are" (a: Letters, b: Letters, seed: u32) {
  var rng = random.new(seed)
  var names = Names()
  expect names.rename(:bear, disguised(a, edit rng))
  expect names.refusal(:fox, disguised(a, edit rng)) == :taken
  expect (names.refusal(:fox, disguised(b, edit rng)) is none) == (a != b)
}

test "only an opening “the” with a space after it is dropped, and only once" {
  var names = Names()
  expect names.rename(:bear, "Ohare")
  expect names.refusal(:fox, each("Theohare", "the-Ohare", "O the hare", "Ohare the", "The"))
    is none
  expect names.refusal(:fox, each("the the Fox", "the the Bear", "thé Ohare")) is none
}
