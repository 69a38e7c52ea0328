// The two places where an evening can end, each 840 wide and 360 tall.

pub view Stage() {
  <rect width="840" height="360" fill="#5e1230"/>
  <path d="M0 150 h840" stroke="#741a3c" stroke-width="300" stroke-dasharray="26 30"/>
  <rect y="300" width="840" height="60" fill="#8a5a3a"/>
  <path d="M0 301 h840 M0 318 h840 M0 338 h840" stroke="#000" stroke-width="1.5" opacity="0.15"/>
  <path d="M300 0 h80 l120 326 q-160 44 -320 0z" fill="#fff1a8" opacity="0.2"/>
  <path
    d="M0 0 h90 q-6 150 -64 210 q18 60 10 150 h-36z M840 0 h-60 q4 150 44 210 q-12 60 -6 150 h22z"
    fill="#a3224b"
  />
  for swag in 0..7 {
    <path d="M{swag * 120} -2 q60 56 120 0" fill="#b92c58" stroke="#f1c25b" stroke-width="3"/>
  }
}

pub view Driveway() {
  <rect width="840" height="360" fill="#141a3d"/>
  <circle cx="140" cy="62" r="30" fill="#fff3c9"/>
  for star in 0..40 {
    <circle cx={star * 197 % 840} cy={star * star * 37 % 151} r="1.2" fill="#fff" opacity="0.7"/>
  }
  for tree in 0..20 {
    <path
      d="M{tree * 44} {130 + tree * 23 % 60} l38 180 h-76z"
      fill={if tree % 2 == 0 { "#1c2f4d" } else { "#20395a" }}
    />
  }
  <rect y="296" width="840" height="64" fill="#33364f"/>
  <g transform="translate(480 150)"><RangerTruck/></g>
}

view RangerTruck() {
  <circle class="beacon" cx="160" cy="10" r="52" fill="#ffb31f" opacity="0.25"/>
  <rect x="146" y="2" width="28" height="18" rx="7" fill="#ffb31f"/>
  <path d="M0 80 h110 v-50 q0 -12 12 -12 h80 l40 60 l66 12 q14 4 14 18 v44 h-322z" fill="#3f7d54"/>
  <path d="M126 32 h68 l30 46 h-98z" fill="#bfe3f2"/>
  <circle cx="166" cy="62" r="15" fill="#e6b48a"/>
  <path d="M142 53 h48 l-11 -5 l-4 -12 h-18 l-4 12z" fill="#8a6a3a"/>
  <path d="M157 61 h6 M168 61 h6 M161 70 h8" stroke="#2b1b24" stroke-width="2"/>
  <rect y="98" width="322" height="24" fill="#fff6e6"/>
  <text x="160" y="116" font-size="16" font-weight="700" text-anchor="middle" fill="#2c5a3c">
    "STATE WILDLIFE"
  </text>
  for x in [62, 258] {
    <circle cx={x} cy="154" r="19" fill="#aab" stroke="#17131f" stroke-width="17"/>
  }
}

const confetti_colors: List<Literal> = ["#ffd45c", "#f06fa8", "#55c7d9", "#fff6e6"]

pub view Confetti() {
  for piece in 0..48 {
    <rect
      class="confetti"
      x={piece * 173 % 840}
      y={piece * piece * 31 % 290}
      width="6"
      height="10"
      fill={confetti_colors[piece % 4]}
      style.animation-delay="{-(piece * 370)}ms"
    />
  }
}
