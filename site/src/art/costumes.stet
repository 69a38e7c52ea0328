// The guests, each 100 wide and 150 tall, with their feet at the bottom.
import ../rules/guests { Guest }
import ../rules/mood { Mood }
import ./face { Face }

pub view Figure(guest: Guest, mood: Mood) {
  <ellipse cx="50" cy="146" rx="32" ry="4" fill="#000" opacity="0.22"/>
  <g data-guest={guest.name} stroke-linecap="round" stroke-linejoin="round">
    match guest {
      :odile => <Queen/>
      :pruitt => <Vampire/>
      :bea => <Bee/>
      :gary => <CheapBear/>
      :imani => <Goldilocks/>
      :lou => <Lobster/>
      :wendell => <Lighthouse/>
    }
  </g>
  <g transform="translate(50 48)"><Face mood={mood}/></g>
}

pub view Portrait(guest: Guest, mood: Mood, ...svg) {
  <svg viewBox="10 6 80 80" aria-hidden="true" ...><Figure guest={guest} mood={mood}/></svg>
}

view Head(skin: Literal) {
  <circle cx="50" cy="47" r="20" fill={skin}/>
}

view Legs(color: Literal, shoes: Literal) {
  <path d="M42 118 v23 M58 118 v23" stroke={color} stroke-width="8"/>
  <path d="M35 143 h8 M57 143 h8" stroke={shoes} stroke-width="7"/>
}

view Queen() {
  <path d="M38 68 h24 l4 26 q22 18 22 51 h-76 q0 -33 22 -51z" fill="#a3224b"/>
  <path d="M50 96 l-15 49 h30z" fill="#f1c25b"/>
  <path d="M40 72 l10 26 l10 -26z" fill="#741636"/>
  <path d="M13 143 h74" stroke="#fff6e6" stroke-width="6"/>
  <path d="M35 78 q-14 12 -2 22 M65 78 q10 14 17 8" stroke="#bd3560" stroke-width="9" fill="none"/>
  <path d="M84 104 v-36" stroke="#f1c25b" stroke-width="3"/>
  <circle cx="84" cy="65" r="5" fill="#f1c25b"/>
  <circle cx="83" cy="86" r="4.5" fill="#f6d3bb"/>
  <circle cx="35" cy="101" r="4.5" fill="#f6d3bb"/>
  <ellipse
    cx="50"
    cy="67"
    rx="25"
    ry="6"
    fill="#fff6e6"
    stroke="#fff6e6"
    stroke-width="8"
    stroke-dasharray="0 7"
  />
  <circle
    cx="50"
    cy="41"
    r="20"
    fill="#dcdbe8"
    stroke="#dcdbe8"
    stroke-width="14"
    stroke-dasharray="0 10.5"
  />
  <Head skin="#f6d3bb"/>
  <path d="M35 27 l-3 -19 l10 9 l8 -13 l8 13 l10 -9 l-3 19z" fill="#f6c445"/>
  <circle cx="50" cy="20" r="3" fill="#2f9d94"/>
}

view Vampire() {
  <path
    d="M32 68 h36 l22 68 l-13 -5 l-13 7 l-14 -6 l-14 6 l-13 -7 l-13 5z"
    fill="#b52238"
    stroke="#1f1a2e"
    stroke-width="4"
  />
  <Legs color="#c8ad7f" shoes="#3a2a22"/>
  <path d="M35 68 h30 l3 50 h-36z" fill="#27213a"/>
  <path d="M42 68 h16 l-8 30z" fill="#fff"/>
  <path d="M43 70 l14 7 v-7 l-14 7z" fill="#d9304a"/>
  <path
    d="M50 72 l-24 -6 l-9 -30 l33 18 l33 -18 l-9 30z"
    fill="#b52238"
    stroke="#1f1a2e"
    stroke-width="3"
  />
  <Head skin="#e9e2e4"/>
  <path
    d="M29 46 q-3 -24 21 -24 t21 24 q-2 -14 -11 -15 l-10 7 l-10 -7 q-9 1 -11 15"
    fill="#1f1a2e"
  />
  <path
    d="M36 46 a6 6 0 1 0 12 0 a6 6 0 1 0 -12 0 M52 46 a6 6 0 1 0 12 0 a6 6 0 1 0 -12 0 M48 45 h4"
    fill="#fff"
    stroke="#7d748f"
    stroke-width="1.2"
  />
  <g transform="rotate(10 68 96)">
    <rect x="57" y="82" width="22" height="29" rx="2" fill="#b07b45"/>
    <rect x="60" y="86" width="16" height="22" fill="#fffaf0"/>
    <path d="M63 92 h10 M63 97 h10 M63 102 h6" stroke="#8a86a0" stroke-width="1.5"/>
  </g>
  <circle cx="57" cy="101" r="4.5" fill="#e9e2e4"/>
}

view Bee() {
  <g fill="#e3f5ff" stroke="#a9d6ee" stroke-width="1.5" opacity="0.92">
    <path d="M45 86 C10 40 -12 84 20 92 C0 108 26 120 45 92z"/>
    <path d="M55 86 C90 40 112 84 80 92 C100 108 74 120 55 92z"/>
  </g>
  <Legs color="#2b2230" shoes="#f7c531"/>
  <circle cx="50" cy="97" r="30" fill="#f7c531"/>
  <path
    d="M26 79 q24 8 48 0 l5 10 q-29 9 -58 0z M20 100 q30 9 60 0 l-3 11 q-27 8 -54 0z"
    fill="#2b2230"
  />
  <path
    d="M41 66 q-5 18 -2 34 M59 66 q5 12 3 24"
    stroke="#fff"
    stroke-width="4"
    stroke-linecap="butt"
    stroke-dasharray="3 0.8"
    fill="none"
  />
  <path
    d="M44 28 q-2 -14 -9 -17 M56 28 q2 -14 9 -17"
    stroke="#2b2230"
    stroke-width="2"
    fill="none"
  />
  <path d="M34 10 h0.1 M66 10 h0.1" stroke="#f7c531" stroke-width="9"/>
  <path d="M29 34 h0.1 M71 34 h0.1" stroke="#3a2320" stroke-width="21"/>
  <circle cx="50" cy="43" r="21" fill="#3a2320"/>
  <Head skin="#c98d5f"/>
}

view CheapBear() {
  <path d="M40 116 v22 M60 116 v18" stroke="#d9964e" stroke-width="16"/>
  <path d="M33 144 h11 M56 144 h11" stroke="#f4f4f8" stroke-width="7"/>
  <path d="M31 68 h38 q10 30 4 56 h-46 q-6 -26 4 -56" fill="#d9964e"/>
  <path
    d="M31 76 q-13 14 -12 32 M69 76 q14 10 10 24"
    stroke="#c9843c"
    stroke-width="11"
    fill="none"
  />
  <circle cx="19" cy="114" r="4.5" fill="#f4c7a5"/>
  <ellipse cx="50" cy="100" rx="14" ry="18" fill="#f3d3a1"/>
  <path
    d="M50 72 v48"
    stroke="#6f7282"
    stroke-width="4"
    stroke-linecap="butt"
    stroke-dasharray="2 1.2"
  />
  <path d="M72 90 h13 l-2 17 h-9z" fill="#d9304a"/>
  <circle cx="29" cy="24" r="9" fill="#d9964e"/>
  <circle cx="29" cy="24" r="4.5" fill="#f3d3a1"/>
  <ellipse cx="74" cy="30" rx="10" ry="6" transform="rotate(35 74 30)" fill="#c9843c"/>
  <circle cx="50" cy="45" r="26" fill="#d9964e"/>
  <Head skin="#f4c7a5"/>
  <path d="M37 32 q13 -9 26 0 q-9 4 -13 0 q-5 5 -13 0" fill="#7a4f30"/>
  <path d="M24 30 l-10 14" stroke="#fff" stroke-width="0.8"/>
  <rect x="3" y="43" width="19" height="11" rx="2" fill="#fff" transform="rotate(-12 12 48)"/>
  <text
    x="12.5"
    y="51.5"
    font-size="8"
    font-weight="700"
    text-anchor="middle"
    fill="#b52238"
    transform="rotate(-12 12 48)"
  >
    "$19"
  </text>
}

view Goldilocks() {
  <Legs color="#fff6e6" shoes="#2b2230"/>
  <path d="M37 68 h26 l3 22 l14 34 q-30 9 -60 0 l14 -34z" fill="#5b9fdc"/>
  <path d="M41 76 h18 v14 l8 28 q-17 6 -34 0 l8 -28z" fill="#fff6e6"/>
  <path d="M33 78 q-8 18 8 20 M67 78 q8 18 -8 20" stroke="#a06a45" stroke-width="7" fill="none"/>
  <path d="M33 76 h0.1 M67 76 h0.1" stroke="#7db8ec" stroke-width="14"/>
  <path d="M54 92 l7 -12" stroke="#b07b45" stroke-width="2.5"/>
  <path d="M38 91 h24 q-1 13 -12 13 t-12 -13" fill="#e2703a"/>
  <path
    d="M26 72 q-3 -18 1 -32 q4 -15 23 -15 t23 15 q4 14 1 32"
    stroke="#f7cf4d"
    stroke-width="15"
    stroke-dasharray="0 9.1"
    fill="none"
  />
  <Head skin="#a06a45"/>
  <path
    d="M31 37 q19 -15 38 0"
    stroke="#fadb6b"
    stroke-width="10"
    stroke-dasharray="0 6.9"
    fill="none"
  />
  <path d="M50 19 l-13 -8 v14 l26 -14 v14z" fill="#5b9fdc"/>
}

view Lobster() {
  <path d="M50 108 l-30 34 q15 6 30 -2 q15 8 30 2z" fill="#c2371f"/>
  <Legs color="#3d3a4c" shoes="#fff6e6"/>
  <path
    d="M32 96 l-12 5 M32 106 l-11 8 M68 96 l12 5 M68 106 l11 8"
    stroke="#c2371f"
    stroke-width="4"
  />
  <rect x="28" y="62" width="44" height="64" rx="20" fill="#e8502f"/>
  <rect x="37" y="74" width="26" height="48" rx="12" fill="#ffc9a3"/>
  <path d="M38 86 h24 M38 97 h24 M38 108 h24" stroke="#e8906a" stroke-width="2"/>
  <path d="M32 82 q-16 6 -19 -8 M68 82 q16 6 19 -8" stroke="#e8502f" stroke-width="8" fill="none"/>
  <path
    d="M13 78 q-20 -12 -5 -32 l5 16 l6 -12 q13 18 -6 28 M87 78 q20 -12 5 -32 l-5 16 l-6 -12 q-13 18 6 28"
    fill="#f2613d"
  />
  <path
    d="M46 24 q-6 -22 -26 -18 M54 24 q6 -22 26 -18"
    stroke="#e8502f"
    stroke-width="2"
    fill="none"
  />
  <circle cx="50" cy="45" r="25" fill="#e8502f"/>
  <path d="M41 20 h0.1 M59 20 h0.1" stroke="#fff" stroke-width="11"/>
  <path d="M42 20 h0.1 M58 19 h0.1" stroke="#2b1b24" stroke-width="5"/>
  <Head skin="#e6b48a"/>
}

view Lighthouse() {
  <path d="M50 17 l-50 -12 v24z M50 17 l50 -12 v24z" fill="#fff1a8" opacity="0.45"/>
  <Legs color="#34507a" shoes="#8a5a34"/>
  <path d="M29 72 q-13 12 -10 26 M71 76 q14 16 14 2" stroke="#34507a" stroke-width="8" fill="none"/>
  <path d="M29 26 h42 l8 102 h-58z" fill="#fff6e6"/>
  <path d="M25.4 72 h49.2 l1.2 16 h-51.6z M22.9 104 h54.2 l1.2 16 h-56.6z" fill="#d63a3f"/>
  <path d="M43 128 v-12 a7 7 0 0 1 14 0 v12z" fill="#27324d"/>
  <rect x="40" y="10" width="20" height="14" fill="#ffe066" stroke="#27324d" stroke-width="2"/>
  <path d="M36 10 l14 -9 l14 9z" fill="#d63a3f"/>
  <path d="M26 25 h48" stroke="#27324d" stroke-width="4"/>
  <circle cx="50" cy="48" r="21.5" fill="#27324d"/>
  <Head skin="#f2c6a8"/>
  <path d="M31 53 q3 18 19 19 q16 -1 19 -19 q-6 11 -19 11 t-19 -11" fill="#c8642d"/>
  <path d="M85 78 l-2 -10" stroke="#2b2230" stroke-width="4"/>
  <circle cx="82" cy="64" r="5.5" fill="#8a86a0"/>
}
