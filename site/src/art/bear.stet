// The bear, 130 wide and 190 tall. The style sheet animates each pose.

pub type Pose = standing | eating | dancing | scratching | roaring

const fur = "#7a4a2b"
const dark_fur = "#633a21"
const pale_fur = "#c79a6a"
const ink = "#24140e"

pub view Bear(pose: Pose = :standing, wears_rosette: Bool = false) {
  <ellipse cx="65" cy="186" rx="48" ry="5" fill="#000" opacity="0.25"/>
  <g class="body {pose.name}" stroke-linecap="round" stroke-linejoin="round">
    <Trunk/>
    if wears_rosette { <Rosette/> } else { <NameSticker/> }
    <Arm/>
    <g transform="translate(130 0) scale(-1 1)"><Arm/></g>
    <Head pose={pose}/>
  </g>
}

view Trunk() {
  <path d="M43 150 v22 M87 150 v22" stroke={dark_fur} stroke-width="30"/>
  <path d="M30 180 h20 M80 180 h20" stroke={dark_fur} stroke-width="14"/>
  <path
    d="M28 181 l-2 5 M35 182 l-1 5 M42 182 v5 M102 181 l2 5 M95 182 l1 5 M88 182 v5"
    stroke="#f3e6cf"
    stroke-width="2.5"
  />
  <path d="M34 56 q31 -14 62 0 q20 34 20 72 q0 40 -51 40 t-51 -40 q0 -38 20 -72" fill={fur}/>
  <ellipse cx="65" cy="127" rx="31" ry="34" fill="#96623a"/>
  <path
    d="M55 140 l3 5 l3 -5 M70 148 l3 5 l3 -5 M62 124 l3 5 l3 -5"
    stroke={fur}
    stroke-width="1.8"
    fill="none"
  />
}

view Arm() {
  <g class="arm">
    <path d="M31 78 q-20 24 -8 46" stroke={dark_fur} stroke-width="23" fill="none"/>
    <path
      d="M19 132 q0 6 4 9 M26 132 q1 6 5 8 M32 128 q2 5 6 7"
      stroke="#f3e6cf"
      stroke-width="2.6"
      fill="none"
    />
  </g>
}

view Head(pose: Pose) {
  <g class="head">
    <path d="M38 17 h0.1 M92 17 h0.1" stroke={fur} stroke-width="25"/>
    <path d="M38 17 h0.1 M92 17 h0.1" stroke={pale_fur} stroke-width="12"/>
    <path
      d="M65 10 q30 0 35 30 l5 9 l-5 1 l2 7 l-6 0 q-8 18 -31 18 t-31 -18 l-6 0 l2 -7 l-5 -1 l5 -9 q5 -30 35 -30"
      fill="#855231"
    />
    <g transform="rotate(14 101 24)">
      <rect x="94" y="17" width="15" height="14" rx="3" fill="#ffd43b"/>
      <text x="101.5" y="27.5" font-size="9" font-weight="700" text-anchor="middle" fill={ink}>
        "47"
      </text>
    </g>
    <ellipse cx="66" cy="54" rx="17" ry="15" fill={pale_fur}/>
    <path d="M58 45 q8 -4 16 0 q0 7 -8 9 q-8 -2 -8 -9" fill={ink}/>
    <path d="M46 29 l8 -2 M77 27 l8 2" stroke={dark_fur} stroke-width="2.5"/>
    if pose == :standing {
      <path class="eyes" d="M51 37 v1 M80 37 v1" stroke={ink} stroke-width="6"/>
    } else {
      <path d="M47 38 q4 -5 8 0 M76 38 q4 -5 8 0" stroke={ink} stroke-width="2.4" fill="none"/>
    }
    if pose is :roaring | :eating {
      <ellipse cx="66" cy="65" rx="10" ry="9" fill="#5b1522"/>
      <path d="M59 58 l2 6 l3 -7z M73 58 l-2 6 l-3 -7z" fill="#fff"/>
    } else {
      <path d="M66 54 v5 M59 61 q4 2 7 -2 q3 4 7 2" stroke={ink} stroke-width="1.8" fill="none"/>
    }
  </g>
}

view NameSticker() {
  <g transform="rotate(-7 72 94)">
    <rect x="55" y="82" width="34" height="23" rx="3" fill="#d63a3f"/>
    <rect x="55" y="90" width="34" height="12" fill="#fff"/>
    <text x="72" y="88.5" font-size="6" font-weight="700" text-anchor="middle" fill="#fff">
      "HELLO"
    </text>
    <text x="72" y="99.5" font-size="10" font-weight="700" text-anchor="middle" fill={ink}>
      "Bear"
    </text>
  </g>
}

pub view Rosette() {
  <g class="rosette">
    <path d="M62 98 l-6 30 l9 -5 l5 7 l2 -30 l3 30 l5 -7 l9 5 l-7 -30z" fill="#2f62c9"/>
    <circle
      cx="72"
      cy="95"
      r="12"
      fill="#3f78e8"
      stroke="#3f78e8"
      stroke-width="7"
      stroke-dasharray="0 6.28"
      stroke-linecap="round"
    />
    <circle cx="72" cy="95" r="9.5" fill="#ffd45c"/>
    <text x="72" y="98.5" font-size="9" font-weight="700" text-anchor="middle" fill={ink}>
      "1st"
    </text>
  </g>
}
