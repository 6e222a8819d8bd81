// Monday's picture: the street outside the workshop, seen over its front wall.
import ../layer { Layer }
import ../saved_names
import ../wording { manner }
import ./people { his_mood }
import ./props { Carton }
import ./puppeteer { Pose, Puppeteer }

const fronts: List<Literal> = ["#b58573", "#c9a98a", "#9c8a96", "#c08f78", "#a9a08a"]

// Until there's a layer for his goodbye, it's still dawn, and nobody has come out.
pub view Street(goodbye: Layer?) {
  <svg
    class="street"
    id="street"
    data-layer={goodbye?.name}
    viewBox="0 0 1200 560"
    role="img"
    aria-label={description(goodbye)}
  >
    <g class="camera">
      <Sky goodbye={goodbye}/>
      for i, front in fronts key i {
        <House x={i * 240} front={front}/>
      }
      <rect y="430" width="1200" height="130" fill="#6f6a72"/>
      if goodbye is not none { <Van/> }
      <rect class="gloom" width="1200" height="560"/>
      <Wall/>
      if goodbye is some(layer) {
        <Goodbye layer={layer}/>
      } else {
        <Carton x={470} y={370} size={120}/>
        <Carton x={596} y={394} size={96}/>
        <Carton x={496} y={290} size={80}/>
      }
    </g>
  </svg>
}

fn description(goodbye: Layer?) -> Text {
  layer = goodbye else return "The street is empty at dawn, and the boxes wait on the wall."
  "The van has come, and Dad says goodbye {manner(:father, layer, saved_names.current)}."
}

view Goodbye(layer: Layer) {
  live mood = his_mood(layer)  // At the end she feels as he does.

  if layer == :pantry { <Rain/> }
  <g transform="translate(1200 0) scale(-1 1)">
    <g class="seat">
      <Puppeteer player={:dad} pose={Pose { layer, mood: @mood, is_talking: false }}/>
    </g>
  </g>
  <g class="seat">
    <Puppeteer player={:nell} pose={Pose { layer: :room, mood: @mood, is_talking: false }}/>
  </g>

  // The tip of its tail is at the speaker's mouth.
  <g class="balloon">
    <path
      d="M0 0l-44-30h-122q-20 0-20-20v-26q0-20 20-20h134q20 0 20 20v26q0 12-8 17z"
      fill="#fffaf0"
      stroke="#2c1f26"
      stroke-width="3"
      stroke-linejoin="round"
    />
    <text x="-99" y="-52" text-anchor="middle" fill="#2c1f26">"Goodbye."</text>
  </g>
}

view Sky(goodbye: Layer?) {
  <rect class="sky" width="1200" height="560"/>
  if goodbye is :room {
    <circle cx="130" cy="62" r="74" fill="#fff3c4" opacity="0.4"/>
    <circle cx="130" cy="62" r="44" fill="#ffe07a"/>
  }
  for (x, y) in [(330, 70), (760, 48), (1050, 84)] key x {
    <path
      transform="translate({x} {y})"
      d="M-70 16a20 20 0 0 1 14-32a32 32 0 0 1 60-8a26 26 0 0 1 44 10a16 16 0 0 1 6 30z"
      fill="#fff"
      opacity="0.6"
    />
  }
}

view House(x: Int, front: Literal) {
  <g transform="translate({x} 0)">
    <path d="M186 92h26v50h-26z" fill="#8a5a46"/>
    <path d="M0 170h240v262h-240z" fill={front}/>
    <path d="M-2 174l16-50h212l16 50z" fill="#5c5468"/>
    <path
      d="M36 204h52v66h-52zM152 204h52v66h-52zM36 316h52v66h-52z"
      fill="#55627f"
      stroke="#eadcbf"
      stroke-width="5"
    />
    <path d="M152 316h52v116h-52z" fill="#54404a"/>
  </g>
}

view Van() {
  <g class="van" transform="translate(330 214)">
    <path d="M0 222v-72l34-84q5-12 18-12h78v168z" fill="#2f6a6f"/>
    <path d="M24 140l26-68h62v68z" fill="#c4dbe4"/>
    <rect x="128" width="420" height="222" rx="14" fill="#efe3c8"/>
    <path d="M128 168h420v54h-420z" fill="#2f6a6f"/>
    <text x="216" y="203" text-anchor="middle" fill="#efe3c8">"Removals"</text>
    <circle cx="8" cy="172" r="10" fill="#ffe9a8"/>
    <path d="M-10 212h564v14h-564z" fill="#3a333c"/>
    for x in [84, 446] {
      <circle cx={x} cy="226" r="26" fill="#b9bfd0" stroke="#2b2328" stroke-width="24"/>
    }
  </g>
}

view Wall() {
  <rect y="488" width="1200" height="72" fill="#9a5a45"/>
  <path d="M0 537h1200" stroke="#c9a98a" stroke-width="46" stroke-dasharray="3 77"/>
  <path d="M0 538h1200" stroke="#c9a98a" stroke-width="3"/>
  <rect y="488" width="1200" height="28" fill="#b9ada0"/>
}

view Rain() {
  <defs>
    <pattern id="rain" width="46" height="54" patternUnits="userSpaceOnUse">
      <path d="M12 2l-4 16M36 28l-4 16" stroke="#e6ecf5" stroke-width="1.2" opacity="0.6"/>
    </pattern>
  </defs>
  <rect width="1200" height="488" fill="url(#rain)"/>
}
