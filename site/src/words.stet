// Draws a line of the script. Each name in a fable has the real one written small above it.
import ./line { Line }

pub view Words(line: Line) {
  <span class="words" data-layer={line.layer.name}>
    for i, piece in line.pieces key i {
      if piece.figure is some(figure) and line.layer != :room {
        <span class="counterpart" data-real={figure.room}>{piece.text}</span>
      } else {
        {piece.text}
      }
    }
  </span>
}
