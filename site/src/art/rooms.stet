// The backdrops, each 420 wide and 290 tall. The floor starts at 250.
import ../rules/house { Antic, Room }

pub view Backdrop(room: Room, eaten: [Antic]) {
  <svg viewBox="0 0 420 290" aria-hidden="true" stroke-linecap="round" stroke-linejoin="round">
    match room {
      :library => <Library/>
      :balcony => <Balcony/>
      :dining_room => <DiningRoom eaten={eaten}/>
      :ballroom => <Ballroom/>
    }
  </svg>
}

view Interior(wall: Literal, stripes: Literal, paneling: Literal) {
  <rect width="420" height="250" fill={wall}/>
  <path
    d="M0 100 h420"
    stroke={stripes}
    stroke-width="200"
    stroke-linecap="butt"
    stroke-dasharray="14 21"
  />
  <rect y="196" width="420" height="54" fill={paneling}/>
  <path d="M0 196 h420" stroke="#fff" stroke-width="4" opacity="0.15"/>
  for x in 10..420 by 70 {
    <rect x={x} y="208" width="52" height="30" rx="2" fill="#000" opacity="0.12"/>
  }
  <Floor color="#8a5a3a"/>
}

view Floor(color: Literal) {
  <rect y="250" width="420" height="40" fill={color}/>
  <path d="M0 251 h420 M0 262 h420 M0 276 h420" stroke="#000" stroke-width="1.5" opacity="0.15"/>
}

const book_colors: List<Literal> = ["#b5483a", "#d9a441", "#3f6f9e", "#e6d5b0", "#7b4a86"]

view Library() {
  <Interior wall="#2f6158" stripes="#346a60" paneling="#4d3326"/>
  <rect
    x="8"
    y="40"
    width="104"
    height="212"
    rx="3"
    fill="#3b2519"
    stroke="#6b4630"
    stroke-width="6"
  />
  for shelf in 0..5 {
    bottom = 80 + 41 * shelf
    for book in 0..9 {
      height = 24 + (book * 7 + shelf * 5) % 9
      <rect
        x={14.0 + 10.3 * F64(book)}
        y={bottom - height}
        width="9"
        height={height}
        rx="1"
        fill={book_colors[(book * 3 + shelf * 2) % 5]}
      />
    }
    <path d="M10 {bottom + 2} h100" stroke="#6b4630" stroke-width="5"/>
  }
  <rect x="218" y="164" width="94" height="88" fill="#b9a58f"/>
  <path d="M210 164 h110" stroke="#d8c7b0" stroke-width="8"/>
  <path d="M232 252 v-42 q33 -44 66 0 v42z" fill="#2a1a16"/>
  <path
    class="flame"
    d="M248 250 q-8 -20 8 -32 q0 10 6 10 q-3 -18 9 -28 q0 16 10 26 q8 12 1 24z"
    fill="#ff9b3d"
  />
  <path class="flame" d="M258 250 q-3 -14 9 -22 q10 12 6 22z" fill="#ffe066"/>
  <ellipse cx="262" cy="271" rx="140" ry="13" fill="#9c3441" stroke="#d9a441" stroke-width="2"/>
}

view Balcony() {
  <circle cx="66" cy="66" r="44" fill="#fff3c9" opacity="0.1"/>
  <circle cx="66" cy="66" r="28" fill="#fff3c9"/>
  <path d="M56 58 h0.1 M76 72 h0.1 M62 80 h0.1" stroke="#ecdca6" stroke-width="9"/>
  for star in 0..22 {
    <circle
      class="star"
      cx={110 + star * 97 % 305}
      cy={6 + star * star * 37 % 151}
      r={if star % 3 == 0 { 1.6 } else { 1.0 }}
      fill="#fff"
      style.animation-delay="{-star}s"
    />
  }
  <path d="M0 200 q90 -50 190 -24 q110 -70 230 -36 v110 h-420z" fill="#2c3566"/>
  for tree in 0..14 {
    <path d="M{tree * 31 + 8} {160 + tree * 11 % 24} l18 90 h-36z" fill="#1c2a4d"/>
  }
  <path
    d="M0 228 h420"
    stroke="#a9a3c4"
    stroke-width="44"
    stroke-linecap="butt"
    stroke-dasharray="8 13"
  />
  <path d="M0 205 h420" stroke="#c9c3de" stroke-width="9"/>
  <Floor color="#77729a"/>
  <g transform="translate(406 188)"><Pumpkin/></g>
}

view Pumpkin() {
  <path d="M0 -10 q0 -5 3 -6" stroke="#5a8a3c" stroke-width="3" fill="none"/>
  <ellipse rx="14" ry="12" fill="#f08a24"/>
  <path d="M-8 -1 l3 -5 l3 5z M2 -1 l3 -5 l3 5z M-7 3 q7 8 14 0 q-7 3 -14 0" fill="#ffe98a"/>
}

view DiningRoom(eaten: [Antic]) {
  <Interior wall="#b8623c" stripes="#c06b43" paneling="#6e3626"/>
  <Bunting/>
  <MoonlitWindow/>
  <Dishes eaten={eaten}/>
  <path d="M122 240 v28 M206 240 v28" stroke="#4d3326" stroke-width="7"/>
  <path
    d="M112 216 h104 l3 34 q-11 8 -22 0 q-11 8 -22 0 q-11 8 -22 0 q-11 8 -22 0 q-11 8 -22 0z"
    fill="#fff6e6"
  />
}

view MoonlitWindow() {
  <rect x="262" y="70" width="104" height="108" fill="#1d2250" stroke="#fff0d6" stroke-width="5"/>
  <path d="M272 176 l16 -52 l16 52 l20 -66 l20 66z" fill="#2c3f6b"/>
  <path d="M314 70 v108 M262 124 h104" stroke="#fff0d6" stroke-width="3"/>
  <path
    d="M250 62 h34 q0 70 -24 90 l6 38 h-16z M378 62 h-34 q0 70 24 90 l-6 38 h16z"
    fill="#7c2436"
  />
  <path d="M244 62 h140" stroke="#d9a441" stroke-width="4"/>
}

view Bunting() {
  <path d="M0 3 h420" stroke="#3a2030" stroke-width="2"/>
  for flag in 0..16 {
    <path
      d="M{flag * 26 + 3} 4 h22 l-11 20z"
      fill={if flag % 2 == 0 { "#ffd45c" } else { "#4a2a66" }}
    />
  }
}

// A dish that has been eaten leaves its plate behind.
view Dishes(eaten: [Antic]) {
  <path
    d="M164 216 v-62 M140 153 h48 M126 186 h28 M140 186 v28 M122 214 h90"
    stroke="#dfe3ee"
    stroke-width="3.5"
  />
  if not eaten.has(:cake) {
    <g data-dish="cake">
      <rect x="144" y="127" width="40" height="24" rx="3" fill="#f6dfae"/>
      <path d="M144 143 h40" stroke="#b9772e" stroke-width="3" stroke-linecap="butt"/>
      <path
        d="M143 127 q21 -8 42 0 v7 q-4 6 -7 -1 q-4 11 -9 1 q-5 5 -9 -1 q-5 12 -9 1 q-5 4 -8 0z"
        fill="#ffb31f"
      />
    </g>
  }
  <path d="M126 164 h28 q0 20 -14 20 t-14 -20" fill="#fff" opacity="0.4"/>
  if not eaten.has(:trifle) {
    <g data-dish="trifle">
      <path d="M127 165 h26 q0 18 -13 18 t-13 -18" fill="#c22a5b"/>
      <path d="M129 172 h22 M129 164 h22" stroke="#fff6e6" stroke-width="4"/>
      <path d="M132 160 h17" stroke="#4b3c9c" stroke-width="6" stroke-dasharray="0 5.5"/>
    </g>
  }
  if eaten.has(:salmon) {
    <path
      d="M160 208 h44 M172 204 v8 M180 203 v9 M188 204 v8 M204 208 l6 -5 v9z"
      stroke="#fff"
      stroke-width="1.8"
      fill="#fff"
    />
  } else {
    <g data-dish="salmon">
      <path d="M148 204 q24 -22 52 -3 l12 -9 l-2 10 l2 10 l-12 -6 q-28 12 -52 -2" fill="#ffa08a"/>
      <path d="M162 197 q4 6 0 12" stroke="#d9705a" stroke-width="1.5" fill="none"/>
      <circle cx="156" cy="202" r="1.6" fill="#2b1b24"/>
    </g>
  }
}

const party_colors: List<Literal> = ["#f06fa8", "#55c7d9", "#ffd45c"]

view Ballroom() {
  <Interior wall="#5b3a8c" stripes="#634195" paneling="#3a2560"/>
  <Bunting/>
  <Balloons/>
  <g class="beams" opacity="0.12">
    <path d="M62 52 l120 198 h90z" fill="#ff9fd0"/>
    <path d="M62 52 l290 198 h110z" fill="#8fe9ff"/>
    <path d="M62 52 l-50 198 h80z" fill="#fff1a8"/>
  </g>
  <path d="M62 0 v40" stroke="#c9c3de" stroke-width="1.5"/>
  <circle cx="62" cy="52" r="17" fill="#d9dcf0"/>
  <path
    d="M45 52 h34 M48 43 h28 M48 61 h28 M62 35 v34 M62 35 q-18 17 0 34 q18 -17 0 -34"
    stroke="#8d8fb8"
    fill="none"
  />
  <rect y="250" width="420" height="40" fill="#2a1b47"/>
  for tile in 0..20 {
    <rect
      class="tile"
      x={tile % 10 * 42 + 1}
      y={251 + tile / 10 * 20}
      width="40"
      height="18"
      opacity="0.5"
      fill={party_colors[tile % 3]}
      style.animation-delay="{-(tile % 3)}s"
    />
  }
}

view Balloons() {
  for balloon in 0..3 {
    (x, y) = (228 + 26 * balloon, 132 - balloon % 2 * 22)
    <path d="M{x} {y} L254 250" stroke="#c9c3de" stroke-width="0.8"/>
    <ellipse cx={x} cy={y} rx="15" ry="19" fill={party_colors[balloon]} opacity="0.8"/>
  }
}
