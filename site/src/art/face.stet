// A guest's expression, drawn around the middle of a head whose radius is 20.
import ../rules/mood { Mood }

const ink = "#2b1b24"

table brows(mood: Mood) -> Str {
  :at_ease              => "M-12 -8 q4 -2 8 0 M4 -8 q4 -2 8 0"
  :dazzled or :friend   => "M-12 -9 q4 -4 8 -1 M4 -10 q4 -3 8 1"
  :sly                  => "M-12 -7 l8 2 M4 -9 q4 -4 8 -1"
  :uneasy               => "M-12 -6 l8 -3 M4 -9 l8 3"
  :frightened           => "M-13 -9 l8 -4 M5 -13 l8 4"
  :curious or :unafraid => "M-12 -8 q4 -1 8 -3 M4 -11 q4 2 8 3"
}

table mouth(mood: Mood) -> Str {
  :at_ease or :unafraid => "M-5 9 q5 4 10 0 q-5 4 -10 0"
  :dazzled or :friend   => "M-7 7 h14 q-1 8 -7 8 t-7 -8"
  :sly                  => "M-4 11 q6 1 10 -3 q-4 4 -10 3"
  :uneasy               => "M-6 11 l3 -1.5 l3 1.5 l3 -1.5 l3 1.5 l-3 -1.5 l-3 1.5 l-3 -1.5 z"
  :frightened           => "M-4 12 a4 5 0 1 0 8 0 a4 5 0 1 0 -8 0"
  :curious              => "M-2 11 a2 2 0 1 0 4 0 a2 2 0 1 0 -4 0"
}

pub view Face(mood: Mood) {
  <g stroke={ink} stroke-width="1.6" stroke-linecap="round" stroke-linejoin="round">
    <g fill="#e8645a" opacity="0.35" stroke="none">
      <circle cx="-12" cy="6" r="4"/>
      <circle cx="12" cy="6" r="4"/>
    </g>
    <path d={brows(mood)} fill="none"/>
    <Eyes mood={mood}/>
    <path d="M-1 2 q-3 3 1 3.5" fill="none" opacity="0.45"/>
    <path d={mouth(mood)} fill="#6d2233"/>
  </g>
  <Flourish mood={mood}/>
}

view Eyes(mood: Mood) {
  match mood {
    :friend => <path d="M-11 -1 q3 -5 6 0 M5 -1 q3 -5 6 0" fill="none"/>
    :frightened | :uneasy => {
      radius = if mood == :frightened { 5.0 } else { 3.6 }
      for x in [-8, 8] {
        <circle cx={x} cy="-2" r={radius} fill="#fff" stroke-width="0.8"/>
        <circle cx={x} cy="-2" r="0.8" fill={ink}/>
      }
    }
    else => for x in [-8, 8] {
      <ellipse cx={x} cy="-2" rx="1.7" ry={if mood == :sly { 0.9 } else { 2.3 }} fill={ink}/>
      <circle cx={x - 1} cy="-3" r="0.8" fill="#fff" stroke="none"/>
    }
  }
}

// What floats beside the head: sweat, a sparkle or a heart.
view Flourish(mood: Mood) {
  <g transform="translate(31 -18)" stroke="#fff" stroke-width="1.2" stroke-linejoin="round">
    match mood {
      :uneasy | :frightened => <path d="M0 -8 q8 11 0 14 q-8 -3 0 -14" fill="#6ec3f0"/>
      :dazzled => <path d="M0 -8 q1 7 7 8 q-6 1 -7 8 q-1 -7 -7 -8 q6 -1 7 -8" fill="#ffd45c"/>
      :curious | :unafraid | :friend => <path
        d="M0 7 c-12 -8 -6 -16 0 -10 c6 -6 12 2 0 10"
        fill={if mood == :friend { "#e8437a" } else { "#ffb3cb" }}
      />
      else => {}
    }
  </g>
}
