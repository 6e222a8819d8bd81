// Each line is also a little tune, with a note for each word. The smaller the speaker, the higher.
import ./cast { Figure }
import ./line { Line, read_line }

// These are the ratios of a pentatonic scale, in which no run of notes can clash.
const scale: List<F64> = [1.0, 1.125, 1.25, 1.5, 1.667]
const most_notes = 10

// Returns the notes' frequencies in hertz.
pub fn tune(speaker: Figure, spoken: Line) -> List<F64> {
  keynote = if speaker == :father { 130.8 } else { 261.6 }
  octave = F64(1 << spoken.layer.depth)
  var notes =
    spoken.text().words().list().map(word => keynote * octave * scale[word.size % scale.size])
  notes.truncate(most_notes)
  notes
}

test "a tune has a note for each word, and goes up an octave with each puppet" {
  expect tune(:daughter, read_line("Sorry. Truly", :room)) == [261.6 * 1.125, 261.6]
  expect tune(:father, read_line("Sorry", :room)) == [130.8]
  expect tune(:father, read_line("Sorry", :pantry)) == [523.2]
  expect tune(:father, read_line("no ".repeat(30), :wood)).size == 10
}
