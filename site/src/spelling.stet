// How a name may be spelled, and when two spellings are the same name.
import unicode

pub const max_name_length = 12

// A phone's keyboard may curl an apostrophe, and a pasted name may have a typesetter's hyphen.
const joiners: List<Text> = [" ", "-", "\u{2010}", "\u{2011}", "'", "‘", "’"]

pub type Flaw = stray_character | loose_end | too_long

// A letter, with any accents that it has. Unicode counts a few blanks as letters, and this doesn't.
fn is_letter(character: Str) -> Bool {
  var has_letter = false
  for code in character.chars {
    is_accent = has_letter and unicode.mark_category(code) is :nonspacing_mark | :spacing_mark
    if unicode.is_default_ignorable(code) or not (unicode.is_letter(code) or is_accent) {
      return false
    }

    has_letter = true
  }

  has_letter
}

pub fn flaw_in(name: Str) -> Flaw? {
  characters = unicode.graphemes(name).list()
  if not characters.all(it => is_letter(it) or joiners.has(it)) { return :stray_character }
  if characters.is_empty() or not is_letter(characters[0]) { return :loose_end }
  if not is_letter(characters[characters.size - 1]) { return :loose_end }
  if characters.size > max_name_length { :too_long } else { none }
}

// All that tells one name from another: its letters and their accents, after any opening "the ".
fn letters_of(name: Str) -> Text {
  lower = name.lower_ascii()
  var letters = Text(lower.strip_prefix("the ") else lower)
  for joiner in joiners { letters = letters.replace(joiner, "") }
  unicode.name_key(letters)
}

pub fn read_the_same(a: Str, b: Str) -> Bool {
  claim result or a != b

  letters_of(a) == letters_of(b)
}
