// One of the two, with an arm that holds up a puppet, whose own arm holds up a smaller one.
import ../layer { Layer }
import ./people { Dad, Mood, Nell }
import ./puppets { Bear, Fox, Life, Moth, Mouse }

pub table Player | sleeve: Literal | skin: Literal | fur: Literal {
  nell           | "#4a9199"       | "#f0c5a2"     | "#c9622b"
  dad            | "#e8ddc8"       | "#ebbd9a"     | "#6a432b"
}

pub data Pose { layer: Layer, mood: Mood, is_talking: Bool }

// A puppet is awake if the voice passes through it, and talks if the voice comes from it.
fn Pose.life_in(self, layer: Layer) -> Life {
  if @layer.depth < layer.depth { return :limp }
  if @layer == layer and @is_talking { :talking } else { :awake }
}

pub view Puppeteer(player: Player, pose: Pose) {
  live is_talking = pose.life_in(:room) == :talking

  <g class="puppeteer {player.name}" data-layer={pose.layer.name}>
    match player {
      :nell => <Nell mood={pose.mood} is_talking={@is_talking}/>
      :dad => <Dad mood={pose.mood} is_talking={@is_talking}/>
    }
    <Arm player={player}/>
    <g class="glove">
      match player {
        :nell => <Fox life={pose.life_in(:wood)}/>
        :dad => <Bear life={pose.life_in(:wood)}/>
      }
      <g class="paw">
        <path
          d="M0 0q34 34 96 30"
          fill="none"
          stroke={player.fur}
          stroke-width="17"
          stroke-linecap="round"
        />
        <g class="finger-puppet">
          match player {
            :nell => <Mouse life={pose.life_in(:pantry)}/>
            :dad => <Moth life={pose.life_in(:pantry)}/>
          }
        </g>
      </g>
    </g>
  </g>
}

view Arm(player: Player) {
  <path d="M166 350l92 126" stroke={player.sleeve} stroke-width="56" stroke-linecap="round"/>
  <g class="forearm">
    <g class="hand" fill={player.skin} stroke={player.skin} stroke-linecap="round">
      <path d="M130 -14h44q14 14 0 30h-44z"/>
      <path d="M170 -9l36-5M172 -1l40-1M172 7l37 3M168 14l30 7M152 -10l20-20" stroke-width="10"/>
    </g>
    <path d="M0 -28l142 7v42l-142 7a28 28 0 0 1 0-56z" fill={player.sleeve}/>
    <path d="M134 -22v44" stroke="#000" stroke-opacity="0.14" stroke-width="16"/>
  </g>
}
