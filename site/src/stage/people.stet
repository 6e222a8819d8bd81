// Nell and her father, from the table up. Both are drawn on the left, facing right.
import ../layer { Layer }

pub table Mood | brows: Str                          | mouth: Str         | gaze: Int {
  wretched     | "M-8 -14q12-1 20-9M30 -23q6 7 16 8" | "M10 44q11-8 21 0" | 4
  guarded      | "M-8 -18q10-3 20-1M30 -19q8-2 16 1" | "M10 42q11 0 21-1" | 1
  easy         | "M-8 -20q10-7 20-3M30 -23q8-4 16 2" | "M7 38q13 11 26-1" | 0
}

// His face shows how far into the fable he has had to go.
pub table his_mood(layer: Layer) -> Mood {
  :room   => :easy
  :wood   => :guarded
  :pantry => :wretched
}

pub view Nell(mood: Mood, is_talking: Bool) {
  <path d="M62 489q-6-150 62-184q54-20 96 4q44 36 40 180z" fill="#3f7f86"/>
  <path
    d="M70 400l20-14 20 14 20-14 20 14 20-14 20 14 20-14 20 14 20-14"
    fill="none"
    stroke="#e8d9b8"
    stroke-width="6"
  />
  <path d="M156 255h44v52q-22 16-44 0z" fill="#dfa883"/>
  <path d="M146 290q32 18 62 0l6 22q-38 22-74 0z" fill="#336a71"/>
  <g class="head" class.bowed={mood == :wretched}>
    <circle cx="-52" cy="-54" r="28" fill="#7a3b26"/>
    <path d="M-86 -76l70 38" stroke="#e2b64f" stroke-width="5" stroke-linecap="round"/>
    <ellipse cx="-6" cy="-10" rx="64" ry="66" fill="#8a452b"/>
    <path d="M-44 -12q0-46 50-46t52 54q0 68-46 68t-56-76z" fill="#f0c5a2"/>
    <path d="M-50 14q-8-88 56-88q52 0 54 58q-22-12-30-32q-24 30-62 32q0 22-18 30z" fill="#8a452b"/>
    <circle cx="-40" cy="12" r="11" fill="#e7b590"/>
    <circle cx="-41" cy="27" r="4" fill="#e2b64f"/>
    <circle cx="-10" cy="26" r="11" fill="#e88f78" opacity="0.4"/>
    <Eyes mood={mood}/>
    <path d={mood.brows} fill="none" stroke="#6a3220" stroke-width="4" stroke-linecap="round"/>
    <Mouth mood={mood} is_talking={is_talking}/>
    <path
      d="M24 8q11 14-1 18"
      fill="none"
      stroke="#c98d68"
      stroke-width="3"
      stroke-linecap="round"
    />
  </g>
}

pub view Dad(mood: Mood, is_talking: Bool) {
  <path d="M120 420v-124q56-18 102 9q32 26 40 115z" fill="#d9cdb6"/>
  <path d="M48 489q-10-160 66-194l34-6q20 80 74 124q30-30 14-92q36 50 32 168z" fill="#6a3f52"/>
  <path d="M232 436h.1M235 466h.1" stroke="#c9973f" stroke-width="9" stroke-linecap="round"/>
  <path d="M150 250h56v52q-28 16-56 0z" fill="#d6a07e"/>
  <path d="M144 284q32 22 68 2l2 18-8 8 16 38-24-10-8-24q-30-2-48-14z" fill="#c2543f"/>
  <g class="head" class.bowed={mood == :wretched}>
    <path d="M-54 -12q0-62 58-62t56 68q0 70-52 70t-62-76z" fill="#ebbd9a"/>
    <path d="M-34 -56q-30-12-32 10q-20 6-8 26q-14 18 6 28q4 20 22 12q18-30 12-76z" fill="#e6e2dc"/>
    <path
      d="M-8 -73q2-16 16-16M4 -74q8-10 20-8"
      fill="none"
      stroke="#e6e2dc"
      stroke-width="3"
      stroke-linecap="round"
    />
    <path
      d="M-2 -48q22-6 42 0M2 -39q18-4 36 0"
      fill="none"
      stroke="#d6a07e"
      stroke-width="2.5"
      stroke-linecap="round"
    />
    <path d="M-40 14q22 16 40 16h40q14-4 19-14q2 68-44 72q-50-4-55-74z" fill="#e6e2dc"/>
    <circle cx="-42" cy="8" r="13" fill="#e0ad88"/>
    <g transform="translate(0 6)">
      <Mouth mood={mood} is_talking={is_talking}/>
    </g>
    <Eyes mood={mood}/>
    <path d={mood.brows} fill="none" stroke="#fbf8f2" stroke-width="9" stroke-linecap="round"/>
    <path
      d="M-11 1a14 14 0 1 0 28 0a14 14 0 1 0-28 0l-24-4M17 0h9a13 14 0 1 0 26 1a13 14 0 1 0-26-1"
      fill="none"
      stroke="#5a4030"
      stroke-width="2.5"
    />
    <ellipse cx="26" cy="21" rx="13" ry="11" fill="#dd9c7c"/>
  </g>
}

view Eyes(mood: Mood) {
  <g class="eyes" fill="#33201c">
    <ellipse cx="4" cy={mood.gaze} rx="4.5" ry="6"/>
    <ellipse cx="39" cy={mood.gaze} rx="4" ry="6"/>
  </g>
}

view Mouth(mood: Mood, is_talking: Bool) {
  if is_talking {
    <ellipse class="talking" cx="20" cy="42" rx="9" ry="7" fill="#7a2f2c"/>
  } else {
    <path
      class="mouth {mood.name}"
      d={mood.mouth}
      fill="none"
      stroke="#8a3d36"
      stroke-width="3.5"
      stroke-linecap="round"
    />
  }
}
