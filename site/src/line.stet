// A line of the script never spells out anyone's name. It says [mother], and the name is looked up
// for the layer that the line is spoken in, so that a counterpart can't drift from line to line.
import ./cast { Figure, counterpart }
import ./layer { Layer }

// One thing to say, as it's told in each layer.
pub data Telling { room: Text, wood: Text, pantry: Text }

// A stretch of a line. It has a figure if it's that figure's name.
pub data Piece { text: Text, figure: Figure? = none }

pub data Line { layer: Layer, pieces: List<Piece> }

pub fn Telling.told_in(self, layer: Layer) -> Line {
  match layer {
    :room => read_line(@room, layer)
    :wood => read_line(@wood, layer)
    :pantry => read_line(@pantry, layer)
  }
}

pub fn Line.text(self) -> Text { @pieces.map(piece => piece.text).join("") }

pub fn capitalized(text: Str) -> Text {
  first = text.first_bytes(1)
  first.upper_ascii() + text[first.size..]
}

// Splits text at its marks. Each stretch of words comes with what's in the brackets after it, and
// the last stretch with none.
pub fn split_at_marks(source: Str) -> List<(Str, Str?)> {
  var stretches = List<(Str, Str?)>(), rest = source
  loop {
    (words, marked) = rest.cut('[')
    (mark, after) = (marked else break).cut(']')
    stretches.push((words, mark))
    rest = after else panic("a mark has no closing bracket")
  }

  stretches.push((rest, none))
  stretches
}

pub fn read_line(source: Str, layer: Layer) -> Line {
  var pieces = List<Piece>()
  for (words, mark) in split_at_marks(source) {
    if not words.is_empty() { pieces.push(Piece { text: words }) }
    figure =
      Figure.from_name(mark else break) else panic("the script names someone who isn't in the cast")
    name = counterpart(figure, layer)
    starts_sentence = pieces.is_empty() or ends_sentence(words)
    pieces.push(Piece { text: if starts_sentence { capitalized(name) } else { name }, figure })
  }

  Line { layer, pieces }
}

fn ends_sentence(words: Str) -> Bool {
  words.ends_with(". ") or words.ends_with("? ") or words.ends_with("! ")
}
