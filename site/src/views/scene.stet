// The bakery in its valley, at the time of day that's being shown.
import ../rules/calendar { quarters_in_day }
import ../rules/recipes { Recipe }
import ../rules/salamander { Meal }
import ../state/day
import ../state/planner
import ./cutaway { Cutaway }
import ./food { Food }

table light_at(time: Int) -> Literal {
  0..=3  => "dawn"
  4..=39 => "day"
  else   => "dusk"
}

pub view Scene() {
  bakery = planner.bakery

  <svg
    class="scene in-{bakery.season().name} at-{light_at(day.time)}"
    id="scene"
    viewBox="0 0 360 314"
    role="img"
    aria-label="The bakery in {bakery.season().name}, with your {bakery.age.label} under the oven"
  >
    <Valley/>
    <House/>
    <Cutaway
      bakery={bakery}
      phase={day.phase}
      degrees={
        if day.phase == :morning { bakery.age.glow } else { planner.preview.curve.before(day.time) }
      }
    />
    <Stall/>
    if bakery.building.cupboard > 0 {
      <path
        d="M230 292v-44h30v44zm15-44v44m-4-24v4m8-4v4"
        fill="#5d8f87"
        stroke="#27423f"
        stroke-width="1.5"
      />
    }
    if day.phase == :morning { <Woodpile meal={bakery.meal}/> }
    <rect y="292" width="360" height="22" fill="#4a2d1b"/>
    <text x="140" y="307">
      {bakery.age.label} if bakery.is_legend { ", a legend of the valley" }
    </text>
  </svg>
}

view Valley() {
  <linearGradient id="sky" x2="0" y2="1">
    <stop class="zenith" offset="0"/>
    <stop class="horizon" offset="0.55"/>
  </linearGradient>
  <rect width="360" height="314" fill="url(#sky)"/>
  <path class="night-stars" d="M22 20h0m44 22h0m30-28h0m150 6h0m40 30h0m28-32h0m28 44h0"/>
  <g transform="translate(180 230)">
    <circle class="sun" cy="-216" r="14" style.rotate="{day.time * 92 / quarters_in_day - 42}deg"/>
  </g>
  <path class="cloud" d="M268 52a9 9 0 0 1 6-16 14 14 0 0 1 26-3 10 10 0 0 1 10 19z"/>
  <path class="far-hills" d="M0 170q90-50 200-10 90-60 160-22v160H0z"/>
  <path class="hills" d="M0 210q200-10 260-28t100 4v110H0z"/>
  <path d="M330 190v-40" stroke="#5c3a22" stroke-width="5"/>
  <path class="leaves" d="M316 166a13 13 0 0 1-3-24 17 17 0 0 1 34 0 13 13 0 0 1-3 24z"/>
}

view House() {
  if day.phase != :morning {
    for puff in 0..3 {
      <circle class="smoke" cx="214" cy="24" r="7" style.animation-delay="{-puff}s"/>
    }
  }
  <path d="M203 76V34h-3v-7h28v7h-3v42z" fill="url(#bricks)" stroke="#58291a" stroke-width="1.5"/>
  <path d="M12 292V98L140 30l128 68v194z" fill="#f7e7c6"/>
  <path d="M12 98 140 30l128 68z" fill="#6b4830"/>
  <path
    d="M13 292V96h254v196M13 138l40-42m214 42-40-42"
    fill="none"
    stroke="#5c3a22"
    stroke-width="6"
  />
  <path
    d="M4 100 140 27l136 73"
    fill="none"
    stroke="#96371f"
    stroke-width="13"
    stroke-linecap="round"
    stroke-linejoin="round"
  />
  <path class="ridge" d="M2 95 140 21l138 74"/>
}

view Woodpile(meal: Meal) {
  for i in 0..meal.bundles {
    <circle
      class="bundle fuel-{meal.fuel.name}"
      cx={22 + i % 3 * 11 + i / 3 % 2 * 4}
      cy={286 - i / 3 * 10}
      r="5"
    />
  }
}

// The counter shows one of each thing that has come out fit to sell.
view Stall() {
  live goods = Recipe.all.filter(recipe => planner.preview.sales.any(sale => {
    sale.tray.recipe == recipe and sale.tray.end <= day.time and sale.coins > 0
  }))

  <Baker/>
  <path d="M353 192v100" stroke="#5c3a22" stroke-width="3"/>
  for stripe in 0..6 {
    <path
      d="M{270 + stripe * 15} 178h15v15a7.5 7 0 0 1-15 0z"
      fill={if stripe % 2 == 0 { "#c4472a" } else { "#fff3dc" }}
    />
  }
  <path d="M270 250h86v42h-86z" fill="#6b4428"/>
  <path d="M270 250h88" stroke="#b5814d" stroke-width="4"/>
  for i, recipe in @goods key recipe {
    <g class="on-sale" transform="translate({273 + i % 4 * 20} {231 + i / 4 * 20}) scale(0.64)">
      <Food recipe={recipe}/>
    </g>
  }
}

view Baker() {
  <g transform="translate(312 226)" stroke="#5a2d12" stroke-linecap="round" stroke-linejoin="round">
    <path d="M-15 24q0-16 15-16t15 16z" fill="#5a86a8"/>
    <path d="M-7 24V13H7v11z" fill="#fffaf0"/>
    <circle r="9.5" fill="#edb98d"/>
    <path d="M-8-5v-7c-8-5-1-13 4-9 2-4 6-4 8 0 5-4 12 4 4 9v7z" fill="#fffaf0"/>
    <path d="M-4 0h0m7 0h0" stroke-width="2"/>
    <path d="M-3.5 4q3 3 6 0" fill="none"/>
  </g>
}
