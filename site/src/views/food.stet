import ../rules/recipes { Recipe }

pub view FoodIcon(recipe: Recipe, size: Int = 28) {
  <svg viewBox="0 0 32 32" width={size} height={size} aria-hidden="true">
    <Food recipe={recipe}/>
  </svg>
}

// Each is drawn in a square of 32 units, and rests on y = 27.
pub view Food(recipe: Recipe) {
  <g stroke="#5a2d12" stroke-width="1.2" stroke-linejoin="round" stroke-linecap="round">
    match recipe {
      :dragon_glass => {
        <path d="M8 27 3 13l8 4 3 10zM19 27l3-12 8-5-4 17z" fill="#f08a1d"/>
        <path d="m12 27-2-14 7-10 6 11-3 13z" fill="#ffbe33"/>
        <path d="m16.5 8-3 6 1 8" fill="none" stroke="#fff7d6"/>
      }
      :phoenix_cake => {
        <path d="M16 1c1 3 5 5 3 10h-6c-2-4 2-6 3-10z" fill="#ffc93c"/>
        <path d="M9 11h14v7H9zM4 18h24v9H4z" fill="#cf3b2c"/>
        <path
          d="M10 13q2 2 4 0 2 2 4 0 2 2 4 0M6 21q2.5 3 5 0 2.5 3 5 0 2.5 3 5 0 2.5 3 5 0"
          fill="none"
          stroke="#ffe6a3"
        />
      }
      :ember_naan => {
        <path d="M29 7c1 10-5 20-16 20C3 27 0 17 8 13c6-3 14-2 21-6z" fill="#f3cf8b"/>
        <path d="M9 19h2m6 3h1m3-7 2-1" stroke="#6b2d14" stroke-width="3"/>
        <path d="m14 16 2 1m-5 6 1 1m10-4 1-1" stroke="#4c8a37"/>
      }
      :flame_tart => {
        <ellipse cx="16" cy="18" rx="14" ry="9" fill="#dc9a4a"/>
        <ellipse cx="16" cy="17.5" rx="10.5" ry="6" fill="#d9482b" stroke="none"/>
        <path d="M10 17h1m5-2.5h1m4 3.5h1m-7 2.5h1" stroke="#fff0b8" stroke-width="3.2"/>
      }
      :cheesecake => {
        <path d="M3 17h26v10H3z" fill="#ffe9ad"/>
        <path d="M3 17 22 7q6 3 7 10z" fill="#8a4218"/>
        <path d="M3 24h26v3H3z" fill="#c98a45"/>
      }
      :flatbread => {
        <ellipse cx="16" cy="20.5" rx="14" ry="6.5" fill="#dba55b"/>
        <ellipse cx="16" cy="16" rx="13" ry="7" fill="#f4d292"/>
        <path d="M9 16h1.5m5-3h1.5m4 3.5h1.5m-8 2.5h1" stroke="#b06a2a" stroke-width="2"/>
      }
      :pretzels => {
        knot = "M8 25 19 14C24 4 33 12 27 21c-4 6-18 6-22 0C-1 12 8 4 13 14l11 11"
        <path d={knot} fill="none" stroke-width="5"/>
        <path d={knot} fill="none" stroke="#b9651f" stroke-width="3"/>
        <path d="M6 12h0m20 0h0M16 25.5h0M5 20h0m22 0h0" stroke="#fff" stroke-width="1.5"/>
      }
      :loaves => {
        <path d="M3 22C2 5 30 5 29 22q0 5-6 5H9q-6 0-6-5z" fill="#c4762c"/>
        <path d="m9 19 3-5m3 5 3-6m3 6 2.5-4" stroke="#fbe3b3" stroke-width="2"/>
      }
      :honey_buns => {
        <ellipse cx="16" cy="17" rx="12" ry="10" fill="#eaa93c"/>
        <path
          d="M16 17c3 0 3-4-1-4-7 0-7 9 1 9 9 0 10-11 1-12"
          fill="none"
          stroke="#96501a"
          stroke-width="1.7"
        />
      }
      :custards => {
        <path d="m3 14 4 13h18l4-13z" fill="#d79a4e"/>
        <path d="m10 20 1 6m5-6v6m6-6-1 6" stroke="#9c5f25"/>
        <ellipse cx="16" cy="14" rx="13" ry="5.5" fill="#ffd43f"/>
        <path d="M11 14h2m6-1h2" stroke="#b3591c" stroke-width="2.4"/>
      }
      :meringues => {
        <path d="M18 3c-1 5 6 6 5 12 7 4 6 12-1 12H10c-7 0-8-8-1-12 0-6 6-7 9-12z" fill="#fffaf4"/>
        <path d="M9 15q6 2 11-4M7 22q10 3 16-6" fill="none" stroke="#e58aa9"/>
      }
      :dried_fruit => {
        for (x, y) in [(21, 14), (11, 19)] key x {
          <circle cx={x} cy={y} r="8" fill="#f6dc9c" stroke="#b5321f" stroke-width="2"/>
          <circle cx={x} cy={y} r="2" fill="#8c5423" stroke="none"/>
        }
      }
    }
  </g>
}
