// The day's one falling curve of heat.
import ./building { Building, Space }
import ./calendar { Season, quarters_in_day }
import ./plan { Plan, Tray }
import ./salamander { Age, Meal }

const propped_door_loss = 120
const room_degrees = 20
pub const loft_percent = 40

// Warmth is how far the bricks are above the salamander's glow. It's kept in hundredths of a
// degree, so that small losses aren't rounded away.
const warmth_per_degree = 100

// Each quarter has two steps. First the door and the cold trays steal their share, all at once, and
// then the walls leak for the rest of it.
const steps_in_day = 2 * quarters_in_day

// All that the heat depends on, apart from the plan.
pub data Oven { building: Building, age: Age, meal: Meal, season: Season }

// The thermometer's reading in whole degrees, at dawn and after each step.
pub type Curve { pub readonly readings: List<Int> }
  claim @readings.size == steps_in_day + 1
  claim every step in 1..@readings.size { @readings[step] <= @readings[step - 1] }

// The reading just before the door opens at this time.
pub fn Curve.before(self, time: Int) -> Int { @readings[2 * time] }

// The reading once the door has shut again, which is what the trays bake at for that quarter.
pub fn Curve.during(self, time: Int) -> Int { @readings[2 * time + 1] }

pub fn in_loft(degrees: Int) -> Int { room_degrees + (degrees - room_degrees) * loft_percent / 100 }

pub fn Curve.in_space(self, space: Space, time: Int) -> Int {
  if space.is_in_loft { in_loft(@during(time)) } else { @during(time) }
}

// The temperatures that a tray passes through, one for each quarter that it's inside.
pub fn Curve.felt_by(self, tray: Tray) -> List<Int> {
  claim result.size == tray.end - tray.start
  claim every i, degrees in result { degrees == @in_space(tray.space, tray.start + i) }

  List.filled_by(tray.end - tray.start, i => @in_space(tray.space, tray.start + i))
}

// The thousandths of the warmth that are lost in a step.
fn Oven.loss(self, plan: Plan, step: Size) -> Int {
  claim 0 <= result <= 1000

  time = step / 2
  if step % 2 == 1 {
    draft = if plan.is_propped(time) { propped_door_loss } else { 0 }
    return @building.wall_loss() * @season.draft / 100 + draft
  }

  door = if plan.opens_door(time) { @building.door_loss() } else { 0 }
  chill = plan.trays.sum(tray => if tray.start == time { tray.recipe.chill } else { 0 })
  min(door + @building.tray_loss(chill), 1000)
}

pub fn Oven.curve(self, plan: Plan) -> Curve {
  claim every step, degrees in result.readings {
    degrees == @age.glow + warmth_after(self, plan, step) / warmth_per_degree
  }

  claim result.before(0) == @age.dawn_heat(@meal)
  claim every degrees in result.readings { degrees >= @age.glow }

  var readings: List<Int> = [@age.dawn_heat(@meal)]
  var warmth = (readings[0] - @age.glow) * warmth_per_degree
  for step in 0..steps_in_day {
    warmth = warmth * (1000 - @loss(plan, step)) / 1000
    readings.push(@age.glow + warmth / warmth_per_degree)
  }

  Curve { readings }
}

spec fn warmth_after(oven: Oven, plan: Plan, steps: Size) -> Int {
  claim result >= 0

  if steps == 0 {
    return (oven.age.dawn_heat(oven.meal) - oven.age.glow) * warmth_per_degree
  }

  warmth_after(oven, plan, steps - 1) * (1000 - oven.loss(plan, steps - 1)) / 1000
}

// One more tray changes nothing before it goes in, and leaves no later moment warmer.
pub proof fn a_tray_only_steals(oven: Oven, plan: Plan, tray: Tray, fuller: Plan, step: Size) {
  require fuller.trays == plan.trays + [tray] and fuller.propped == plan.propped
  require step <= steps_in_day
  claim oven.curve(fuller).readings[step] <= oven.curve(plan).readings[step]
  claim if step <= 2 * tray.start {
    oven.curve(fuller).readings[step] == oven.curve(plan).readings[step]
  }

  warmth_with_one_more(oven, plan, tray, fuller, step)
}

proof fn warmth_with_one_more(oven: Oven, plan: Plan, tray: Tray, fuller: Plan, step: Size) {
  require fuller.trays == plan.trays + [tray] and fuller.propped == plan.propped
  claim warmth_after(oven, fuller, step) <= warmth_after(oven, plan, step)
  claim if step <= 2 * tray.start {
    warmth_after(oven, fuller, step) == warmth_after(oven, plan, step)
  }

  if step > 0 { warmth_with_one_more(oven, plan, tray, fuller, step - 1) }
}
