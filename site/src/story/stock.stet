// What he falls back on, whichever evening it is.
import ../layer { Layer }
import ../line { Line, read_line }

const bare_dismissals: List<Text> = [
  "That's a nice bit of business. You should put it in a show.",
  "Lovely voice work. Your wrist is dropping, though.",
  "Poor creature. Still, it's only a story. Pass me the tape.",
]

const gloved_dismissals: List<Text> = [
  "[father] hears something squeaking. A charming story. It can't be about anyone he knows.",
  "[father] has never cared for tales about kitchens. He scratches, and thinks of honey.",
  "What a sad little fable, says [father]. How lucky that it happened to somebody else.",
]

// He varies his words from one turn to the next.
pub fn dismissal(layer: Layer, turn: Int) -> Line {
  choices = if layer == :room { bare_dismissals } else { gloved_dismissals }
  read_line(choices[turn.floor_mod(choices.size)], layer)
}

pub fn evasion(layer: Layer) -> Line {
  source = if layer == :room {
    "Just like that, with my own face? I've never opened anything without a full rehearsal."
  } else {
    "[father] is far too large and comfortable to know. Someone smaller would have to say it first."
  }

  read_line(source, layer)
}

pub fn repetition(layer: Layer) -> Line {
  source = if layer == :pantry {
    "[father] has told that story already. Someone larger might tell it, if he were less afraid."
  } else {
    "[father] has said it once, with fur on. To say it without, he would have to feel much safer."
  }

  read_line(source, layer)
}

pub fn goodnight(layer: Layer) -> Line {
  read_line(
    "And then [father] flew into a crack in the wall, and that is the end. Goodnight.",
    layer,
  )
}
