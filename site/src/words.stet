// Draws a line of the script. Each name in a fable has the real one written small above it.
import ./cast { Figure }
import ./layer { Layer }
import ./line { Line }
import ./saved_names
import ./wording { heading, narrate }

pub view Words(line: Line) {
  <span class="words" data-layer={line.layer.name}>
    for i, piece in line.pieces key i {
      if piece.figure is some(figure) and line.layer != :room {
        <span class="counterpart" data-real={figure.room}>
          {saved_names.current.given_for(figure, line.layer) else piece.text}
        </span>
      } else {
        {piece.text}
      }
    }
  </span>
}

// Who says a line.
pub view Name(figure: Figure, layer: Layer) {
  <span class.named={saved_names.current.has_named(figure, layer)}>
    {heading(figure, layer, saved_names.current)}
  </span>
}

// Words of the page's own, in which the puppets are marked.
pub view Narration(source: Str) { {narrate(source, saved_names.current)} }
