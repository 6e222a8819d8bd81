// The three sets, each inside the last. Mum is at the middle of every one: as her portrait, as the
// Heron and as the Candle. A set's lights come on once he has made his admission there.

const minutes_a_remark = 15

pub view Room(turns_left: Int, is_lit: Bool) {
  <defs>
    <pattern id="wallpaper" width="56" height="70" patternUnits="userSpaceOnUse">
      <rect width="56" height="70" fill="#43303c"/>
      <rect width="28" height="70" fill="#493441"/>
      <path d="M14 26l5 9-5 9-5-9z" fill="#57404b"/>
    </pattern>
    <radialGradient id="glow">
      <stop offset="0" stop-color="#ffd58a" stop-opacity="0.75"/>
      <stop offset="1" stop-color="#ffb54d" stop-opacity="0"/>
    </radialGradient>
  </defs>
  <rect width="1200" height="560" fill="url(#wallpaper)"/>
  <ellipse cx="600" cy="300" rx="640" ry="420" fill="url(#glow)" opacity="0.35"/>
  <NightWindow/>
  <WallClock turns_left={turns_left}/>
  <g class="lights room" class.lit={is_lit}>
    <ellipse cx="600" cy="200" rx="700" ry="460" fill="url(#glow)"/>
  </g>
  <Portrait/>
}

view NightWindow() {
  <rect x="24" y="30" width="130" height="190" rx="6" fill="#1c2444"/>
  <path d="M122 58a22 22 0 1 0 14 36a19 19 0 0 1-14-36z" fill="#f3e7c1"/>
  <path d="M48 60h.1M70 98h.1M44 160h.1" stroke="#f3e7c1" stroke-width="4" stroke-linecap="round"/>
  <path
    d="M24 30h130v190h-130zM89 30v190M24 125h130"
    fill="none"
    stroke="#2c1f26"
    stroke-width="9"
  />
}

view WallClock(turns_left: Int) {
  live minutes_to_midnight = turns_left * minutes_a_remark

  <g transform="translate(1120 82)" stroke="#2c1f26" stroke-linecap="round">
    <circle r="46" fill="#eadcbf" stroke-width="8"/>
    <path d="M0 -36v6M0 36v-6M-36 0h6M36 0h-6" stroke-width="3"/>
    <path
      class="hour-hand"
      d="M0 0v-20"
      stroke-width="5"
      style.rotate="{F64(@minutes_to_midnight) * -0.5}deg"
    />
    <path
      class="minute-hand"
      d="M0 0v-32"
      stroke-width="3"
      style.rotate="{@minutes_to_midnight * -6}deg"
    />
  </g>
}

view Portrait() {
  <g transform="translate(600 62)">
    <ellipse rx="38" ry="46" fill="#7f97a3"/>
    <path d="M-26 34q6-16 26-16t26 16q-12 12-26 12t-26-12z" fill="#e8e6df"/>
    <ellipse cy="-6" rx="21" ry="24" fill="#7a3b26"/>
    <circle cy="-31" r="9" fill="#7a3b26"/>
    <path d="M-5 8h10v14q-5 5-10 0z" fill="#e3b08c"/>
    <path d="M-15 -6q10-4 15-14q5 10 15 14q0 21-15 21t-15-21z" fill="#f0c5a2"/>
    <path
      d="M-9 -3q3-3 6 0M3 -3q3-3 6 0M-4 6q4 4 8 0"
      fill="none"
      stroke="#4a2a22"
      stroke-width="1.4"
      stroke-linecap="round"
    />
    <ellipse rx="38" ry="46" fill="none" stroke="#c9973f" stroke-width="7"/>
  </g>
}

pub view Table() {
  <rect y="488" width="1200" height="72" fill="#a5744a"/>
  <path d="M0 489h1200" stroke="#c08f5f" stroke-width="4"/>
  <path d="M0 516h420M560 522h640M180 544h760" stroke="#916239" stroke-width="2"/>
}

// This is a toy theatre on the table.
pub view Wood(is_lit: Bool) {
  <rect x="380" y="170" width="440" height="322" fill="#1f4544"/>
  <circle cx="600" cy="256" r="58" fill="#dfe8c4" opacity="0.28"/>
  <path d="M380 370q90-70 200-34t240-14v170h-440z" fill="#2a5c4b"/>
  for x in [420, 478, 528, 676, 728, 784] {
    <path
      transform="translate({x} {214 + x % 5 * 9})"
      d="M0 0l22 48h-10l20 44h-12l20 48h-35v90h-10v-90h-35l20-48h-12l20-44h-10z"
      fill="#173837"
    />
  }
  <path d="M380 440q110-34 220-14t220-6v72h-440z" fill="#3f7a4c"/>
  <g class="lights wood" class.lit={is_lit}>
    <circle cx="600" cy="260" r="130" fill="url(#glow)"/>
    <circle cx="600" cy="256" r="58" fill="#ffe9a8" opacity="0.7"/>
    <path
      d="M440 226h.1M510 204h.1M524 276h.1M690 214h.1M680 290h.1M764 232h.1M506 456h.1M700 462h.1"
      stroke="#ffe9a8"
      stroke-width="6"
      stroke-linecap="round"
    />
  </g>
  <Heron/>
  <path d="M548 414h104q-4 52 22 76h-148q26-24 22-76z" fill="#5d3f2a"/>
  <path
    d="M574 424q2 36-10 62M604 430v56M630 424q0 36 12 60"
    fill="none"
    stroke="#49301f"
    stroke-width="3"
  />
}

view Heron() {
  <g transform="translate(600 270)" fill="none" stroke-linecap="round" stroke-linejoin="round">
    <path d="M-2 20v44M4 20l12 16-18 4" stroke="#d9a650" stroke-width="2.5"/>
    <path d="M12 2q12-12 0-24t4-22" stroke="#eef1ec" stroke-width="7"/>
    <path d="M-36 24q12-34 42-30q18 6 8 20q-16 14-50 10z" fill="#eef1ec"/>
    <path d="M-38 25q14-26 40-24q6 20-40 24z" fill="#8ea6b4"/>
    <path d="M19 -48l24 6-24 2z" fill="#d9a650"/>
    <path d="M14 -48q-10-2-18 6M17 -45h.1" stroke="#26323c" stroke-width="2"/>
  </g>
}

// The curtains close when the puppets are no longer needed.
pub view Proscenium(is_closed: Bool) {
  for side in ["translate(380 170)", "translate(820 170) scale(-1 1)"] {
    <g transform={side}>
      <g class="curtain" class.closed={is_closed}>
        <rect width="221" height="322" fill="#8f2f36"/>
        <path d="M28 0v322M83 0v322M138 0v322M193 0v322" stroke="#76232c" stroke-width="20"/>
      </g>
    </g>
  }
  <path
    d="M380 170h440v14q-27 20-55 0q-27 20-55 0q-27 20-55 0q-27 20-55 0q-27 20-55 0q-27 20-55 0q-27 20-55 0q-27 20-55 0z"
    fill="#a63a3f"
  />
  <path
    d="M360 494v-346h130q50 0 110-26q60 26 110 26h130v346h-22v-322h-436v322z"
    fill="#2f2a3d"
    stroke="#c9973f"
    stroke-width="4"
    stroke-linejoin="round"
  />
  <path
    d="M600 136l4 9 10 1-8 7 3 10-9-5-9 5 3-10-8-7 10-1zM400 159h150v2h-150zM650 159h150v2h-150z"
    fill="#c9973f"
  />
}

// This is a matchbox on a stump in the wood.
pub view Pantry(is_lit: Bool) {
  <g transform="translate(600 374)">
    <rect x="-80" y="-44" width="160" height="86" rx="2" fill="#d8b26a"/>
    <rect x="-75" y="-39" width="150" height="76" fill="#39315c"/>
    <path d="M-75 -16h54M21 -16h54" stroke="#8a6a55" stroke-width="2"/>
    <Jar x={-64} jam="#b8465a"/>
    <Jar x={-50} jam="#d98f3d"/>
    <Jar x={-36} jam="#7f5aa8"/>
    <path d="M28 -17v-7l20-5v12z" fill="#e8c65c"/>
    <path d="M34 -21h.1M42 -23h.1" stroke="#b8923a" stroke-width="2.4" stroke-linecap="round"/>
    <Spoon x={56}/>
    <Spoon x={65}/>
    <rect x="-75" y="31" width="150" height="6" fill="#8a6a55"/>
    <g class="lights pantry" class.lit={is_lit}>
      <circle cy="-10" r="46" fill="url(#glow)"/>
      <path class="flame" d="M0 -21q7 9 4 14q-4 4-8 0q-3-5 4-14z" fill="#ffd873"/>
    </g>
    <path d="M0 -2v-5" stroke="#1b151b" stroke-width="1"/>
    <path d="M-5 -2h10v30h-10z" fill="#efe6d2"/>
    <path
      d="M-3 6q1-1.4 2 0M1 6q1-1.4 2 0M-1.4 9q1.4 1.4 2.8 0"
      fill="none"
      stroke="#8a6a55"
      stroke-width="0.5"
    />
    <path d="M-12 27h24q-2 5-12 5t-12-5z" fill="#c9973f"/>
  </g>
}

view Jar(x: Int, jam: Literal) {
  <g transform="translate({x} -17)">
    <rect x="-5" y="-12" width="10" height="12" rx="2" fill={jam}/>
    <path d="M-5 -15h10l1 4h-12zM-3 -7h6v4h-6z" fill="#e6dcc8"/>
  </g>
}

view Spoon(x: Int) {
  <g transform="translate({x} -17)" fill="#b9bfd0">
    <rect x="-0.6" y="-12" width="1.2" height="12"/>
    <ellipse cy="-14" rx="3" ry="4.2"/>
  </g>
}
