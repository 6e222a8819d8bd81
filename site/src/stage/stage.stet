// The picture. Its camera moves in to the layer of whoever is being watched.
import ../game
import ./scenery

pub view Stage() {
  live now = game.talk.now

  <svg class="stage" viewBox="0 0 1200 560" role="img" aria-label="The workshop">
    <g class="camera" data-layer={game.voice.name}>
      <scenery.Room turns_left={@now.turns_left} is_lit={@now.has_admitted_in(:room)}/>
      <scenery.Table/>
      <scenery.Wood is_lit={@now.has_admitted_in(:wood)}/>
      <scenery.Pantry is_lit={@now.has_admitted_in(:pantry)}/>
      <scenery.Proscenium is_closed={@now.has_admitted_in(:room)}/>
    </g>
  </svg>
}
