// The picture. Its camera moves in to the layer of whoever is being watched.
import ../game
import ../layer { Layer, answering_layer }
import ../saved_names
import ../standing { Standing }
import ../wording { manner }
import ./people { Mood, his_mood }
import ./props { Props }
import ./puppeteer { Pose, Puppeteer }
import ./scenery

live now = game.shown.now

// Once the evening is over, she stays as she last spoke.
live held_move = if @now.is_over() { game.spoken.last() } else { game.unanswered }
live her_layer = @held_move?.voice else game.voice
live his_layer = answering_layer(@now.comfort)

live has_ended = @now.is_over() and game.speaker is none

live camera = match game.watched {
  none => Layer.room
  _ if @has_ended => Layer.room
  :daughter => @her_layer
  else => @his_layer
}

fn her_mood(now: Standing) -> Mood {
  if now.has_admitted_in(:room) { return :easy }
  if now.is_over() or now.nerve <= 1 { return :wretched }
  if now.has_admitted_in(:wood) { :easy } else { :guarded }
}

pub view Stage() {
  <svg
    class="stage"
    class.together={@now.has_admitted_in(:room)}
    class.alone={@now.comfort == 0 and game.speaker is none}
    viewBox="0 0 1200 560"
    role="img"
    aria-label="Nell speaks {manner(:daughter, @her_layer, saved_names.current)}, and Dad {manner(:father, @his_layer, saved_names.current)}."
  >
    <g class="camera" data-layer={@camera.name}>
      <scenery.Room turns_left={@now.turns_left} is_lit={@now.has_admitted_in(:room)}/>
      <Props night={game.night}/>
      <scenery.Table/>
      <scenery.Wood is_lit={@now.has_admitted_in(:wood)}/>
      <scenery.Pantry is_lit={@now.has_admitted_in(:pantry)}/>
      <scenery.Proscenium is_closed={@now.has_admitted_in(:room)}/>
      <g transform="translate(1200 0) scale(-1 1)">
        <g class="seat his">
          <Puppeteer
            player={:dad}
            pose={Pose {
              layer: @his_layer,
              mood: his_mood(@his_layer),
              is_talking: game.speaker == :father,
            }}
          />
        </g>
      </g>
      <g class="seat">
        <Puppeteer
          player={:nell}
          pose={Pose {
            layer: @her_layer,
            mood: her_mood(@now),
            is_talking: game.speaker == :daughter,
          }}
        />
      </g>
    </g>
  </svg>
}
