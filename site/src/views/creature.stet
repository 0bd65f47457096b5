// The salamander. It stands on y = 0, facing right, and gains a feature at each age.
import ../rules/salamander { Age }

pub type Mood = awake | breathing | asleep

const flame = "M0 0C-9-1-10-10-5-15c0 3 2 4 3 4-2-6 0-11 4-15 0 8 7 11 7 18 0 5-4 8-9 8z"

table skin(age: Age) -> Literal {
  :hatchling   => "#ff9d3b"
  :kindler     => "#fb8229"
  :hearthling  => "#f26522"
  :firedrake   => "#e04a1f"
  :old_inferno => "#cc3320"
}

pub view Salamander(age: Age, mood: Mood, is_crowned: Bool) {
  <g
    class="salamander mood-{mood.name}"
    transform="scale({F64(58 + 12 * Int(age)) / 100.0})"
    fill={skin(age)}
    stroke="#5c1a0b"
    stroke-width="1.8"
    stroke-linejoin="round"
    stroke-linecap="round"
  >
    <Flame x={-69} y={-46} size={0.9}/>
    <g class="body">
      if age != :hatchling {
        for (x, y) in [(-34, -30), (-19, -36), (-3, -39), (13, -38)] key x {
          <Flame x={x} y={y} size={0.7}/>
        }
      }
      <path d="M38-6C20 2-30 2-48-3-74-9-86-30-72-50q5-2 4 3c-4 15 10 23 26 17 20-14 56-16 80-2z"/>
      <path d="M-46-5C-20-13 16-13 36-8 18 0-26 0-46-5z" fill="#ffdf94" stroke="none"/>
      <path
        d="M-66-21h0m16 2h1m15-6h2m14-6h2m3 11h0m14-11h2m9 9h0"
        stroke="#ffd85c"
        stroke-width="6"
      />
      <Leg x={-32}/>
      <Leg x={18}/>
      if age == :old_inferno {
        <path
          d="M10-33C6-52-6-66-14-70-28-66-42-58-50-46q13-3 17 6 11-6 17 5 12-5 26 2zM-14-70l-19 30m19-30-2 35"
          fill="#f59433"
        />
      }
    </g>
    <g transform="translate(48 -32)"><Head age={age} mood={mood} is_crowned={is_crowned}/></g>
  </g>
}

view Leg(x: Int) {
  <path d="M{x - 7}-16q-5 9 1 15 2 2 6 1 3 2 6 0 7 1 6-3t-9-4q2-5-1-9"/>
}

view Head(age: Age, mood: Mood, is_crowned: Bool) {
  <g class="head">
    if Int(age) >= Int(Age.hearthling) {
      <path
        d="m-20-12-17-9 5 13-10 4 11 6-6 9 16-1zM22-12l14-9-3 12 8 5-9 5 4 9-14-1z"
        fill="#ffc445"
      />
    }
    if Int(age) >= Int(Age.firedrake) {
      <path d="M-16-20q-8-9-5-20 5 10 14 16zM19-20q8-9 5-20-5 10-14 16z" fill="#fff0cf"/>
    }
    if is_crowned {
      <path d="m-7-18-3-21 7 7 5-11 5 11 7-7-3 21z" fill="#ffd53d"/>
    }
    <path d="M-21-12c-1-16 18-17 20-7h5c3-10 21-9 20 7C38 4 26 20 2 20S-36 4-21-12z"/>
    <path d="M-18 3h1M21 3h1" stroke="#ffc39a" stroke-width="7" opacity="0.7"/>
    <path d="M0-3h0m6 0h0" stroke-width="2.2"/>
    if mood == :asleep {
      <path d="M-16-12q5 6 11 0M9-12q5 6 11 0" fill="none" stroke-width="2.2"/>
    } else {
      for x in [-10, 14] {
        <g class="eye" stroke="none">
          <circle cx={x} cy="-13" r="6.5" fill="#fff8e6"/>
          <circle cx={x + 1} cy="-13" r="4.4" fill="#2b0f08"/>
          <circle cx={x + 2} cy="-15" r="1.5" fill="#fff"/>
        </g>
      }
    }
    if mood == :breathing {
      <ellipse cx="3" cy="8" rx="8" ry="7" fill="#ffe27a"/>
    } else {
      <path d="M-11 5q13 12 27 0" fill="none" stroke-width="2.2"/>
    }
  </g>
}

pub view Flame(x: Int, y: Int, size: F64) {
  <g transform="translate({x} {y}) scale({size})" stroke="none">
    <g class="flame" style.animation-delay="{-x.abs() * 37}ms">
      <path d={flame} fill="#ffab2e"/>
      <path d={flame} fill="#fff0a6" transform="scale(0.55)"/>
    </g>
  </g>
}
