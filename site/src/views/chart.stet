// The heat curve. It's drawn in quarters and degrees and stretched to fit, so its labels are HTML.
import ../rules/calendar { quarters_in_day }
import ../rules/heat { Curve, Oven, in_loft }
import ../rules/plan { Tray }
import ../rules/recipes { Recipe }
import ./chart_sizes as sizes { chart_top, tenths_in_day, tenths_in_quarter }
import ./food { FoodIcon }
import ./label { Dot, label_height }
import ./marks { Mark, marks_for }

pub view Chart(oven: Oven, curve: Curve, menu: [Recipe], chosen: Recipe, selected: Tray?) {
  live top = chart_top(oven.age)
  live dots: List<Dot> = if selected is some(tray) { dots_of(tray, curve) } else { [] }
  live marks = marks_for(menu, curve, @top)

  <div
    class="chart"
    style.--least-height="{sizes.least_height_pixels}px"
    style.--label-height="{sizes.label_height_pixels}px"
    style.--label-inset="{sizes.label_inset_pixels}px"
    style.--dot-size="{sizes.dot_pixels}px"
    style.--dot-ring="{sizes.dot_ring_pixels}px"
    style.--mark-shift="{-sizes.mark_left_percent}% {-sizes.mark_lift_pixels}px"
  >
    <div class="pinned">
      for degrees in 100..@top by 100 {
        <span class="degrees" style.bottom="{up(degrees, @top)}%">"{degrees}°"</span>
      }
    </div>
    <svg
      class="plot"
      viewBox="0 {-@top} {quarters_in_day} {@top}"
      preserveAspectRatio="none"
      role="img"
      aria-label="The oven cools from {curve.before(0)}° at dawn to {curve.before(quarters_in_day)}° at dusk"
    >
      <linearGradient id="heat" gradientUnits="userSpaceOnUse" x1="0" x2="0" y1="0" y2="480">
        <stop offset="0" stop-color="#5c1f24" stop-opacity="0.4"/>
        <stop offset="0.35" stop-color="#b5341b" stop-opacity="0.75"/>
        <stop offset="0.65" stop-color="#f5821f" stop-opacity="0.9"/>
        <stop offset="1" stop-color="#ffd56b"/>
      </linearGradient>
      <g transform="scale(1 -1)">
        for degrees in 100..@top by 100 { <path class="grid" d="M0 {degrees}H{quarters_in_day}"/> }
        for time in 0..=quarters_in_day by 4 { <path class="grid" d="M{time} 0V{@top}"/> }
        <polygon fill="url(#heat)" points="0,0 {points(curve.readings)} {quarters_in_day},0"/>
        <path class="glow" d="M0 {oven.age.glow}H{quarters_in_day}"/>
        if oven.building.has(:loft) {
          <polyline class="loft-curve" points={points(curve.readings.map(in_loft))}/>
        }
        <polyline class="curve" points={points(curve.readings)}/>
      </g>
    </svg>
    <Band recipe={chosen} dots={@dots} marks={@marks} top={@top}/>
    <Notes oven={oven} curve={curve} top={@top}/>
    for mark in @marks { <Landmark mark={mark} top={@top}/> }
    if selected is some(tray) {
      <Readings recipe={tray.recipe} dots={@dots} top={@top}/>
    }
  </div>
}

// The chosen recipe's range, and its label.
view Band(recipe: Recipe, dots: [Dot], marks: [Mark], top: Int) {
  if recipe.low >= top { return }

  depth = min(recipe.high, top) - recipe.low
  label_degrees = label_height(recipe.low + depth / 2, dots, marks, top)

  <div
    class="band recipe-{recipe.name}"
    style.bottom="{up(recipe.low, top)}%"
    style.height="{up(depth, top)}%"
  >
    <span style.bottom="{up(label_degrees - recipe.low, depth)}%">
      "{recipe.label} {recipe.low}–{recipe.high}°"
    </span>
  </div>
}

// Names the glow's line and the loft's curve.
view Notes(oven: Oven, curve: Curve, top: Int) {
  <span class="note glow-note" style.bottom="{up(oven.age.glow, top)}%">
    "Its sleeping glow: never below {oven.age.glow}°"
  </span>
  if oven.building.has(:loft) {
    <span class="note loft-note" style.bottom="{up(in_loft(curve.during(0)), top)}%">"Loft"</span>
  }
}

view Landmark(mark: Mark, top: Int) {
  <span class="landmark" style.left="{along(mark.tenths)}%" style.bottom="{up(mark.degrees, top)}%">
    <FoodIcon recipe={mark.recipe} size={sizes.mark_pixels}/>
  </span>
}

// The points of the curve that a tray is judged by.
fn dots_of(tray: Tray, curve: Curve) -> List<Dot> {
  felt = curve.felt_by(tray)
  List.filled_by(felt.size, i => Dot {
    tenths: (tray.start + i) * tenths_in_quarter,
    degrees: felt[i],
  })
}

view Readings(recipe: Recipe, dots: [Dot], top: Int) {
  for dot in dots {
    <span
      class="dot"
      class.outside={not (recipe.low <= dot.degrees <= recipe.high)}
      style.left="{along(dot.tenths)}%"
      style.bottom="{up(dot.degrees, top)}%"
    ></span>
  }
}

fn along(tenths: Int) -> F64 { F64(tenths) * 100.0 / F64(tenths_in_day) }

fn up(degrees: Int, top: Int) -> F64 { F64(degrees) * 100.0 / F64(top) }

// Each time has two readings, so an opened door shows as a sheer drop.
fn points(readings: [Int]) -> Text {
  List.filled_by(readings.size, step => "{step / 2},{readings[step]}").join(" ")
}
