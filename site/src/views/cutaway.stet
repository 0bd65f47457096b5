// The oven, cut open to show its walls, its trays and the salamander's den.
import ../rules/bakery { Bakery }
import ../rules/building { Space }
import ../state/day { Phase }
import ./creature { Flame, Mood, Salamander }
import ./food { Food }

const chamber = "M92 196v-46q0-26 48-26t48 26v46z"
const den = "M58 292v-38q0-48 82-48t82 48v38z"

const wall_fills: [Literal; 5] = [
  "url(#bricks)", "url(#bricks)", "#dfb27c", "url(#stones)", "#77747c",
]

const door_colors: [Literal; 3] = ["#7a4a24", "#4b4d57", "#dca82e"]

table mood_in(phase: Phase) -> Mood {
  :morning => :awake
  :firing  => :breathing
  else     => :asleep
}

pub view Cutaway(bakery: Bakery, phase: Phase, degrees: Int) {
  <Walls level={bakery.building.walls}/>
  <path d={chamber} fill="#20100c" stroke={door_colors[bakery.building.door]} stroke-width="5"/>
  <path class="fading" d={chamber} fill="url(#embers)" opacity={min(F64(degrees) / 330.0, 1.0)}/>

  shelves = bakery.building.spaces_upward().filter(space => not space.is_in_loft)

  for i, space in shelves key space {
    <Shelf
      bakery={bakery}
      phase={phase}
      space={space}
      y={191 - i * 64 / shelves.size}
      size={min(2.1 / F64(shelves.size), 0.8)}
    />
  }
  if bakery.building.has(:loft) {
    <Shelf bakery={bakery} phase={phase} space={:loft} y={88} size={0.75}/>
  }
  if bakery.building.has(:rafters) {
    <Shelf bakery={bakery} phase={phase} space={:rafters} y={66} size={0.6}/>
  }
  if phase is :baking(time) and (bakery.plan.opens_door(time) or bakery.plan.is_propped(time)) {
    <path
      class="open-door"
      d="m190 142 24-8v68l-24-6z"
      fill={door_colors[bakery.building.door]}
      stroke="#38210f"
    />
  }
  <Den bakery={bakery} mood={mood_in(phase)}/>
}

// Each stage of the walls is another layer around the last.
view Walls(level: Int) {
  <pattern id="bricks" width="22" height="18" patternUnits="userSpaceOnUse">
    <rect width="22" height="18" fill="#ad5233"/>
    <rect y="9" width="11" height="9" fill="#b75e3a"/>
    <path d="M0 .5h22M0 9.5h22M.5 0v9M11 9v9" stroke="#7f3622"/>
  </pattern>
  <pattern id="stones" width="13" height="16" patternUnits="userSpaceOnUse">
    <rect width="13" height="16" fill="#7d7264"/>
    <rect x="0.5" y="1" width="12" height="14" rx="4" fill="#aca291"/>
  </pattern>
  <radialGradient id="embers" cy="0.95" r="0.9">
    <stop offset="0" stop-color="#ffc659"/>
    <stop offset="0.55" stop-color="#e0561c"/>
    <stop offset="1" stop-color="#6b1a10"/>
  </radialGradient>
  for layer in reverse 0..=level {
    (half, rise) = (93 + 7 * layer, 70 + 4 * layer)
    <path
      class="wall"
      d="M{140 - half} 292V182a{half} {rise} 0 0 1 {2 * half} 0V292z"
      fill={wall_fills[layer]}
      stroke="#58291a"
      stroke-width="1.5"
    />
  }
}

view Shelf(bakery: Bakery, phase: Phase, space: Space, y: Int, size: F64) {
  <path class="shelf" d="M98 {y}h84" stroke="#a58468" stroke-width="2.5" stroke-linecap="round"/>

  :baking(time) = phase else return
  tray = bakery.plan.trays.first_where(it => it.space == space and it.is_inside(time)) else return

  <g class="inside inside-{tray.recipe.name}" transform="translate(140 {y}) scale({size})">
    for x in [-48, -16, 16] {
      <g transform="translate({x} -29)"><Food recipe={tray.recipe}/></g>
    }
  </g>
}

view Den(bakery: Bakery, mood: Mood) {
  <path d={den} fill="#20100c" stroke="#58291a" stroke-width="3"/>
  <path
    class="fading"
    d={den}
    fill="url(#embers)"
    opacity={if mood == :breathing { 0.9 } else { 0.22 }}
  />
  if mood == :breathing {
    for x in 80..=200 by 24 {
      <Flame x={x} y={290} size={2.9 - F64((x - 140).abs()) / 60.0}/>
    }
    for x in 110..=170 by 20 { <Flame x={x} y={194} size={1.7}/> }
  }
  <g transform="translate(140 290)">
    <Salamander age={bakery.age} mood={mood} is_crowned={bakery.is_legend}/>
  </g>
  if mood == :asleep {
    <text class="snore" x="172" y={246 - 5 * Int(bakery.age)}>"z z"</text>
  }
}
