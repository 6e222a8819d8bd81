// How the page puts the rules' answers into words.
import ./cast { Figure, counterpart }
import ./layer { Layer }
import ./line { capitalized }

pub fn speaker_name(figure: Figure, layer: Layer) -> Text {
  capitalized(counterpart(figure, layer))
}

// This finishes a sentence such as "He answers…".
pub fn manner(figure: Figure, layer: Layer) -> Text {
  if layer == :room { "with bare hands" } else { "through {counterpart(figure, layer)}" }
}

pub fn voice_name(figure: Figure, layer: Layer) -> Text {
  if layer == :room { "Bare hands" } else { speaker_name(figure, layer) }
}
