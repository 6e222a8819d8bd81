// The four puppets, facing right. A glove puppet has its origin at its neck, and a finger puppet at
// its foot. A puppet with no hand in it has its eyes shut.

pub type Life = limp | awake | talking

pub view Fox(life: Life) {
  <path d="M-40 66q-58-6-50-74q16 30 58 42z" fill="#d9692e"/>
  <path d="M-90 -8q8 16 24 26q-8 4-6 14q-8-2-14 2q-6-18-4-42z" fill="#f7ecd9"/>
  <path d="M-22 -8q-14 34-50 62q24 46 80 48q22-44 12-110z" fill="#e0763a"/>
  <path d="M-4 -4h24q6 40-2 66q-24-24-22-66z" fill="#f7ecd9"/>
  <path
    d="M-66 52q24 40 76 42"
    fill="none"
    stroke="#9c4520"
    stroke-width="2"
    stroke-dasharray="5 4"
  />
  <g class="puppet-head {life.name}" data-puppet="fox">
    <path d="M2 -58l20-42 14 50z" fill="#b95524"/>
    <path class="jaw" d="M-4 -22l58-4q-8 18-52 22z" fill="#e9dbc2"/>
    <path
      d="M-32 -44l2-58 36 38q24 0 34 16q12 12 28 14q-4 14-34 16q-14 16-40 14q-26-4-38-24z"
      fill="#e98442"
    />
    <path d="M-24 -60l1-26 17 20z" fill="#4a2a22"/>
    <path d="M-44 -28q36-12 60 0q24 2 52-6q-4 14-34 16q-14 16-40 14q-26-4-38-24z" fill="#f7ecd9"/>
    <circle cx="66" cy="-34" r="6" fill="#2b1b1a"/>
    <Eye x={18} y={-44} size={1.0} life={life}/>
  </g>
}

pub view Bear(life: Life) {
  <path d="M-30 -8q-16 34-44 62q24 46 84 48q26-44 16-110z" fill="#7d5236"/>
  <path
    d="M-30 44l22-4 4 22-22 4z"
    fill="#5f8a8c"
    stroke="#e9dbc2"
    stroke-width="1.5"
    stroke-dasharray="3 3"
  />
  <path
    d="M-68 52q24 40 80 42"
    fill="none"
    stroke="#4e3120"
    stroke-width="2"
    stroke-dasharray="5 4"
  />
  <path d="M-36 -6l-6 18 15-3 6 15 12-11 12 12 8-14 16 6-1-20z" fill="#c2543f"/>
  <g class="puppet-head {life.name}" data-puppet="bear">
    <circle cx="22" cy="-78" r="14" fill="#6a432b"/>
    <circle cx="-30" cy="-74" r="17" fill="#8d5e3e"/>
    <circle cx="-30" cy="-74" r="8" fill="#d2a67c"/>
    <ellipse cx="-2" cy="-40" rx="44" ry="41" fill="#8d5e3e"/>
    <path class="jaw" d="M8 -24h42q-2 20-24 20q-16-2-18-20z" fill="#bf9268"/>
    <ellipse cx="33" cy="-29" rx="27" ry="16" fill="#d2a67c"/>
    <ellipse cx="53" cy="-35" rx="9" ry="7" fill="#2b1b1a"/>
    <Eye x={12} y={-53} size={1.0} life={life}/>
  </g>
}

pub view Mouse(life: Life) {
  <path
    d="M-7 -5q-14 0-12-11q2-7-4-9"
    fill="none"
    stroke="#e5a5a8"
    stroke-width="1.3"
    stroke-linecap="round"
  />
  <path d="M-9 0q-2-18 5-26h8q7 8 5 26q-9 3-18 0z" fill="#c4bfc9"/>
  <ellipse cx="3" cy="-10" rx="4.5" ry="8" fill="#ece6e6"/>
  <g transform="translate(0 -23)">
    <g class="puppet-head {life.name}" data-puppet="mouse">
      <circle cx="3" cy="-17" r="6" fill="#aaa4b2"/>
      <path class="jaw" d="M0 -4h13q-3 4-12 4z" fill="#ece6e6"/>
      <path d="M-9 -6q0-10 10-10q8 0 17 11q-8 3-13 3q-12 5-14-4z" fill="#d3ced6"/>
      <circle cx="-7" cy="-15" r="7" fill="#d3ced6"/>
      <circle cx="-7" cy="-15" r="4.5" fill="#e5a5a8"/>
      <circle cx="18" cy="-5.4" r="1.7" fill="#d9777f"/>
      <path d="M13 -5l-5 5M14 -5l-1 7" stroke="#fff" stroke-width="0.35"/>
      <Eye x={6} y={-9} size={0.3} life={life}/>
    </g>
  </g>
  <path d="M-6 -24q6 3 11 0v3q-4 2-8 1l-2 8-3-1z" fill="#3f9aa3"/>
}

pub view Moth(life: Life) {
  <g transform="translate(-2 -20)">
    <g class="wings {life.name}">
      <path d="M0 0q-20-2-20 12q12 8 20-10z" fill="#bfa583"/>
      <path d="M0 0q-4-26-26-24q-6 22 26 26z" fill="#e4d0ab"/>
      <circle cx="-15" cy="-13" r="3.4" fill="#8a5a46" stroke="#f7ecd9" stroke-width="1.2"/>
    </g>
  </g>
  <path d="M-7 0q-2-18 3-26h8q5 8 3 26q-7 3-14 0z" fill="#a98d6e"/>
  <path d="M-7 -6q7 3 14 0M-7 -12q7 3 14 0" fill="none" stroke="#7d6249" stroke-width="1.2"/>
  <path d="M-8 -22q0 7 4 4q2 5 5 1q4 3 5-2q4 0 1-6z" fill="#f7ecd9"/>
  <g transform="translate(0 -23)">
    <g class="puppet-head {life.name}" data-puppet="moth">
      <path d="M0 -13q-2-8-8-11M4 -13q2-9 9-11" fill="none" stroke="#e4d0ab" stroke-width="0.7"/>
      <path
        d="M-1 -16q-2-5-7-8M5 -16q2-6 8-8"
        fill="none"
        stroke="#e4d0ab"
        stroke-width="3.6"
        stroke-dasharray="0.5 0.9"
      />
      <circle cx="2" cy="-7" r="8" fill="#cdb593"/>
      <Eye x={2} y={-8} size={0.3} life={life}/>
      <Eye x={8} y={-8} size={0.27} life={life}/>
      <path
        d="M-1 -8a3 3 0 1 0 6 0a3 3 0 1 0-6 0M5 -8a3 3 0 1 0 6 0a3 3 0 1 0-6 0M4 -2.6h3"
        fill="none"
        stroke="#5a4030"
        stroke-width="0.6"
      />
    </g>
  </g>
}

view Eye(x: Int, y: Int, size: F64, life: Life) {
  <g transform="translate({x} {y}) scale({size})">
    if life == :limp {
      <path
        d="M-6 0q6 6 12 0"
        fill="none"
        stroke="#2b1b1a"
        stroke-width="2.5"
        stroke-linecap="round"
      />
    } else {
      <circle r="5.5" fill="#2b1b1a"/>
      <circle cx="1.8" cy="-1.8" r="1.7" fill="#fff"/>
    }
  </g>
}
