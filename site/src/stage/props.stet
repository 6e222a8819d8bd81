// What changes in the workshop over the weekend, as it's packed up.
import ../story/night { Night }

pub view Props(night: Night) {
  if night != :sunday { <Marionette x={905} drop={48} coat="#4f7f96"/> }
  if night == :friday { <Marionette x={300} drop={62} coat="#b5524a"/> }
  <Carton x={1090} y={380} size={120}/>
  if night != :friday {
    <Carton x={1112} y={284} size={96}/>
    <Carton x={-30} y={370} size={120}/>
  }
  if night == :sunday {
    <Carton x={1124} y={204} size={80}/>
    <Carton x={-20} y={274} size={96}/>
    <Carton x={850} y={390} size={100}/>
  }
  if night == :saturday { <Brandy/> }
}

pub view Carton(x: Int, y: Int, size: Int) {
  <g class="carton" transform="translate({x} {y}) scale({F64(size) / 100.0})">
    <rect width="100" height="100" fill="#9a7448" stroke="#7d5b36" stroke-width="2"/>
    <rect x="42" width="16" height="32" fill="#d9bd8a"/>
  </g>
}

view Brandy() {
  <g class="brandy" transform="translate(880 489)">
    <path d="M-22 0v-96q0-16 15-26v-36h14v36q15 10 15 26v96z" fill="#2f5a45"/>
    <path d="M-22 -92h44v40h-44zM-6 -168h12v10h-12z" fill="#eadcbf"/>
    <circle cy="-72" r="11" fill="#7a3f78"/>
  </g>
}

view Marionette(x: Int, drop: Int, coat: Literal) {
  <g class="marionette" transform="translate({x} {drop})" opacity="0.6" stroke-linecap="round">
    <path d="M0 -70V-12M-24 -70V34M24 -70V22" stroke="#c9b79c" stroke-width="1"/>
    <path
      d="M-8 20l-16 16M8 20l10 14 6-12M-6 50l-3 40M6 50l8 18-4 20"
      fill="none"
      stroke="#c9a27a"
      stroke-width="5"
    />
    <path d="M-9 14h18l7 42h-32z" fill={coat}/>
    <circle r="13" fill="#e3c39c"/>
    <path d="M-13 -5l16-26 10 26z" fill={coat}/>
  </g>
}
