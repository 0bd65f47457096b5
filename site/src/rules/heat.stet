// The day's one falling curve of heat.
import ./building { Building, Space }
import ./calendar { Season, Time, quarters_in_day }
import ./plan { Plan, Tray }
import ./salamander { Age, Meal }

const propped_door_loss = 120
const room_degrees = 20
pub const loft_percent = 40

// Warmth is how far the bricks are above the salamander's glow. It's kept in hundredths of a
// degree, so that small losses aren't rounded away.
const warmth_per_degree = 100

// Each quarter has two steps. First the door and the cold trays steal their share, all at once, and
// then the walls leak for the rest of it.
const steps_in_day = 2 * quarters_in_day

// All that the heat depends on, apart from the plan.
pub data Oven { building: Building, age: Age, meal: Meal, season: Season }

// The thermometer's reading in whole degrees, at dawn and after each step.
pub type Curve { pub readonly readings: List<Int> }
  claim @readings.size == steps_in_day + 1
  claim every step in 1..@readings.size { @readings[step] <= @readings[step - 1] }

// The reading just before the door opens at this time.
pub fn Curve.before(self, time: Int) -> Int { @readings[2 * time] }

// The reading once the door and the cold trays have taken their shares, which is what the trays
// bake at for that quarter.
pub fn Curve.during(self, time: Int) -> Int { @readings[2 * time + 1] }

pub fn in_loft(degrees: Int) -> Int { room_degrees + (degrees - room_degrees) * loft_percent / 100 }

pub fn Curve.in_space(self, space: Space, time: Int) -> Int {
  if space.is_in_loft { in_loft(@during(time)) } else { @during(time) }
}

// The temperatures that a tray passes through, one for each quarter that it's inside.
pub fn Curve.felt_by(self, tray: Tray) -> List<Int> {
  claim result.size == tray.end - tray.start
  claim every i, degrees in result { degrees == @in_space(tray.space, tray.start + i) }

  List.filled_by(tray.end - tray.start, i => @in_space(tray.space, tray.start + i))
}

// The thousandths of the warmth that are lost in a step.
fn Oven.loss(self, plan: Plan, step: Size) -> Int {
  claim 0 <= result <= 1000

  if step % 2 == 1 { return @building.wall_loss() * @season.draft / 100 }

  @theft(traffic_at(plan, step / 2))
}

// All that steals heat as one quarter begins. `chill` is that of all the trays that go in.
data Traffic { opens_door: Bool, is_propped: Bool, chill: Int }

fn traffic_at(plan: Plan, time: Int) -> Traffic {
  Traffic {
    opens_door: plan.opens_door(time),
    is_propped: plan.is_propped(time),
    chill: plan.trays.sum(tray => if tray.start == time { tray.recipe.chill } else { 0 }),
  }
}

fn Oven.theft(self, traffic: Traffic) -> Int {
  door = if traffic.opens_door { @building.door_loss() } else { 0 }
  draft = if traffic.is_propped { propped_door_loss } else { 0 }
  min(door + draft + @building.tray_loss(traffic.chill), 1000)
}

pub fn Oven.curve(self, plan: Plan) -> Curve {
  claim every step, degrees in result.readings {
    degrees == @age.glow + warmth_after(self, plan, step) / warmth_per_degree
  }

  claim result.before(0) == @age.dawn_heat(@meal)
  claim every degrees in result.readings { degrees >= @age.glow }

  losses = @losses(plan)
  prove every step in 0..=steps_in_day {
    warmth_through(self, losses, step) == warmth_after(self, plan, step)
  }

  @cooled_by(losses)
}

fn Oven.losses(self, plan: Plan) -> List<Int> {
  List.filled_by(steps_in_day, step => @loss(plan, step))
}

fn Oven.cooled_by(self, losses: [Int]) -> Curve {
  proved require losses.size == steps_in_day and every loss in losses { 0 <= loss <= 1000 }
  claim every step, degrees in result.readings {
    degrees == @age.glow + warmth_through(self, losses, step) / warmth_per_degree
  }

  var readings: List<Int> = [@age.dawn_heat(@meal)]
  var warmth = (readings[0] - @age.glow) * warmth_per_degree
  for step in 0..steps_in_day {
    invariant warmth >= 0 and warmth == warmth_through(self, losses, step)
    invariant readings.size == step + 1

    warmth = warmth * (1000 - losses[step]) / 1000
    readings.push(@age.glow + warmth / warmth_per_degree)
  }

  Curve { readings }
}

// A plan's losses, which are kept so that more trays can be tried without going through it again.
pub type Cooling { oven: Oven, traffic: List<Traffic>, losses: List<Int> }
  claim @losses.size == steps_in_day and every loss in @losses { 0 <= loss <= 1000 }
  claim every it in @traffic { it.chill >= 0 }

pub fn Cooling.new(oven: Oven, plan: Plan) -> Cooling {
  traffic = List.filled_by(quarters_in_day, time => traffic_at(plan, time))
  Cooling { oven, traffic, losses: oven.losses(plan) }
}

// The curve if the plan also had `count` trays like this one, in its part of the building.
pub fn Cooling.curve_with(self, tray: Tray, count: Size) -> Curve {
  var losses = copy @losses, going_in = @traffic[tray.start]
  going_in.chill += count * tray.recipe.chill
  if not tray.space.is_in_loft {
    going_in.opens_door = true
    if tray.end < quarters_in_day {
      losses[2 * tray.end] = @oven.theft(Traffic { ..@traffic[tray.end], opens_door: true })
    }
  }

  losses[2 * tray.start] = @oven.theft(going_in)
  @oven.cooled_by(losses)
}

spec fn warmth_after(oven: Oven, plan: Plan, steps: Size) -> Int {
  claim result >= 0

  if steps == 0 {
    return (oven.age.dawn_heat(oven.meal) - oven.age.glow) * warmth_per_degree
  }

  warmth_after(oven, plan, steps - 1) * (1000 - oven.loss(plan, steps - 1)) / 1000
}

spec fn warmth_through(oven: Oven, losses: [Int], steps: Size) -> Int {
  require steps <= losses.size

  if steps == 0 {
    return (oven.age.dawn_heat(oven.meal) - oven.age.glow) * warmth_per_degree
  }

  warmth_through(oven, losses, steps - 1) * (1000 - losses[steps - 1]) / 1000
}

// One more tray changes nothing before it goes in, and leaves no later moment warmer.
pub proof fn a_tray_only_steals(oven: Oven, plan: Plan, tray: Tray, fuller: Plan, step: Size) {
  require fuller.trays == plan.trays + [tray] and fuller.propped == plan.propped
  require step <= steps_in_day
  claim oven.curve(fuller).readings[step] <= oven.curve(plan).readings[step]
  claim if step <= 2 * tray.start {
    oven.curve(fuller).readings[step] == oven.curve(plan).readings[step]
  }

  warmth_with_one_more(oven, plan, tray, fuller, step)
}

proof fn warmth_with_one_more(oven: Oven, plan: Plan, tray: Tray, fuller: Plan, step: Size) {
  require fuller.trays == plan.trays + [tray] and fuller.propped == plan.propped
  claim warmth_after(oven, fuller, step) <= warmth_after(oven, plan, step)
  claim if step <= 2 * tray.start {
    warmth_after(oven, fuller, step) == warmth_after(oven, plan, step)
  }

  if step > 0 { warmth_with_one_more(oven, plan, tray, fuller, step - 1) }
}

// Whether a fall in the reading is that many thousandths of the heat above the glow. Readings are
// rounded down, so it's right to within a degree, and is never less than its whole degrees.
spec fn is_share(glow: Int, from: Int, to: Int, thousandths: Int) -> Bool {
  due = (from - glow) * thousandths / 1000
  due <= from - to <= due + 1
}

proof fn step_takes_its_loss(oven: Oven, plan: Plan, step: Size) {
  require step < steps_in_day

  spec readings = oven.curve(plan).readings
  claim is_share(oven.age.glow, readings[step], readings[step + 1], oven.loss(plan, step))

  rounding_keeps_a_share(oven.age.glow, warmth_after(oven, plan, step), oven.loss(plan, step))
}

proof fn rounding_keeps_a_share(glow: Int, warmth: Int, loss: Int) {
  require warmth >= 0 and 0 <= loss <= 1000

  spec left = warmth * (1000 - loss) / 1000
  claim is_share(glow, glow + warmth / warmth_per_degree, glow + left / warmth_per_degree, loss)
}

spec fn chill_at(trays: [Tray], time: Int) -> Int {
  trays.filter(tray => tray.start == time).sum(tray => tray.recipe.chill)
}

// As a quarter begins, each tray that goes in takes its share, and the door takes one share however
// many of the oven's trays pass through it. Propped, it takes 12% more. Nothing else is lost then.
pub proof fn trays_and_door_take_their_shares(oven: Oven, plan: Plan, time: Time) {
  require time < quarters_in_day

  spec curve = oven.curve(plan)
  spec is_opened = any tray in plan.trays {
    not tray.space.is_in_loft and (tray.start == time or tray.end == time)
  }

  spec door = if is_opened { oven.building.door_loss() } else { 0 }
  spec draft = if plan.propped.has(time) { 120 } else { 0 }
  spec trays = chill_at(plan.trays, time) / if oven.building.cupboard > 0 { 2 } else { 1 }
  spec stolen = min(door + draft + trays, 1000)
  claim is_share(oven.age.glow, curve.before(time), curve.during(time), stolen)

  step_takes_its_loss(oven, plan, 2 * time)
  prove oven.loss(plan, 2 * time) == stolen
}

// For the rest of the quarter the walls leak, and nothing else is lost.
pub proof fn walls_take_their_share(oven: Oven, plan: Plan, time: Time) {
  require time < quarters_in_day

  spec curve = oven.curve(plan)
  spec walls = oven.building.wall_loss() * oven.season.draft / 100
  claim is_share(oven.age.glow, curve.during(time), curve.before(time + 1), walls)

  step_takes_its_loss(oven, plan, 2 * time + 1)
}

// In each quarter that a tray is inside, the oven goes from one reading to the next. The tray is
// judged by the first, so all that it can miss is the walls' slow leak, which is under 5% of the
// heat above the glow. Nothing that a player does can cool it unnoticed.
pub proof fn a_tray_feels_every_theft(oven: Oven, plan: Plan, tray: Tray, time: Time) {
  require tray.start <= time < tray.end

  spec curve = oven.curve(plan)
  spec hottest = curve.readings[2 * time + 1]
  spec coolest = curve.readings[2 * time + 2]
  claim curve.felt_by(tray)[time - tray.start]
    == if tray.space is :loft | :rafters { 20 + (hottest - 20) * 2 / 5 } else { hottest }
  claim hottest - coolest <= (hottest - oven.age.glow) / 20 + 1

  step_takes_its_loss(oven, plan, 2 * time + 1)
}

// Whatever the tables say, and however good the building is, a theft from a hot oven shows on the
// thermometer.
pub proof fn no_theft_is_free(oven: Oven, plan: Plan, tray: Tray) {
  require plan.trays.has(tray)

  spec curve = oven.curve(plan)
  claim if curve.before(tray.start) >= oven.age.glow + 200 {
    curve.during(tray.start) < curve.before(tray.start)
  }

  claim if not tray.space.is_in_loft
      and tray.end < quarters_in_day
      and curve.before(tray.end) >= oven.age.glow + 100 {
    curve.during(tray.end) < curve.before(tray.end)
  }

  step_takes_its_loss(oven, plan, 2 * tray.start)
  if not tray.space.is_in_loft and tray.end < quarters_in_day {
    step_takes_its_loss(oven, plan, 2 * tray.end)
    prove oven.loss(plan, 2 * tray.end) >= 10
  }
}

// Propping the door changes nothing before that quarter, and leaves no later moment warmer.
pub proof fn a_propped_door_only_steals(
  oven: Oven,
  plan: Plan,
  time: Time,
  airier: Plan,
  step: Size,
) {
  require airier.trays == plan.trays and airier.propped == plan.propped + [time]
  require step <= steps_in_day
  claim oven.curve(airier).readings[step] <= oven.curve(plan).readings[step]
  claim if step <= 2 * time {
    oven.curve(airier).readings[step] == oven.curve(plan).readings[step]
  }

  warmth_with_door_propped(oven, plan, time, airier, step)
}

proof fn warmth_with_door_propped(oven: Oven, plan: Plan, time: Time, airier: Plan, step: Size) {
  require airier.trays == plan.trays and airier.propped == plan.propped + [time]
  claim warmth_after(oven, airier, step) <= warmth_after(oven, plan, step)
  claim if step <= 2 * time {
    warmth_after(oven, airier, step) == warmth_after(oven, plan, step)
  }

  if step > 0 { warmth_with_door_propped(oven, plan, time, airier, step - 1) }
}

// The heat doesn't depend on the order that the trays were added in.
pub proof fn same_trays_same_curve(oven: Oven, plan: Plan, shuffled: Plan) {
  require is_permutation(plan.trays, shuffled.trays) and plan.propped == shuffled.propped
  claim oven.curve(plan) == oven.curve(shuffled)

  prove every step in 0..=steps_in_day {
    warmth_after(oven, plan, step) == warmth_after(oven, shuffled, step)
  } by {
    warmth_when_shuffled(oven, plan, shuffled, step)
  }
}

proof fn warmth_when_shuffled(oven: Oven, plan: Plan, shuffled: Plan, step: Size) {
  require is_permutation(plan.trays, shuffled.trays) and plan.propped == shuffled.propped
  claim warmth_after(oven, plan, step) == warmth_after(oven, shuffled, step)

  if step > 0 {
    warmth_when_shuffled(oven, plan, shuffled, step - 1)
    prove oven.loss(plan, step - 1) == oven.loss(shuffled, step - 1)
  }
}
