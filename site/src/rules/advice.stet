// Says why a recipe is out of reach, and what to do about a flawed tray. views/inspector.stet has
// the words for each remedy.
import ./calendar { quarters_in_day }
import ./heat { Oven, in_loft }
import ./judging { Grade, Verdict, judge }
import ./plan { Plan, Tray, are_apart }
import ./recipes { Recipe }

pub type Obstacle = too_hot_to_reach | outgrown

// Says why a recipe's range is out of reach today, whatever the plan.
pub fn obstacle(oven: Oven, recipe: Recipe) -> Obstacle? {
  if oven.age.dawn_heat(oven.meal) < recipe.low { return :too_hot_to_reach }
  if oven.age.glow > recipe.high and not oven.building.has(:loft) { :outgrown } else { none }
}

// What to do about a flawed tray. The columns say which way it asks the tray's times to move.
pub table Remedy     | start: Int | end: Int {
  build_loft         | 0          | 0
  move_to_loft       | 0          | 0
  give_up            | 0          | 0
  move_to_oven       | 0          | 0
  smaller_meal       | 0          | 0
  later_and_shorter  | 1          | 0
  less_heat          | 0          | 0
  prop_door          | 0          | 0
  more_heat          | 0          | 0
  earlier_and_longer | -1         | 0
  later              | 1          | 1
  earlier            | -1         | -1
  bake_slower        | 1          | 1
  bake_faster        | -1         | -1
  shorter            | 0          | -1
  longer             | 0          | 1
}

pub fn remedy_for(oven: Oven, plan: Plan, tray: Tray, verdict: Verdict) -> Remedy? {
  claim (result is none) == (verdict.grade() == :perfect)

  // An overbaked tray is never told to go in earlier, stay longer or have a hotter dawn, which
  // would all bake it more. No other tray is told to come out sooner.
  claim if result is some(remedy) {
    if verdict.baked > 112 {
      remedy.start >= 0 and remedy.end <= remedy.start and remedy != :more_heat
    } else {
      remedy != :shorter
    }
  }

  // Advice speaks of what comes before a tray only if something can.
  claim if result is some(:less_heat | :prop_door | :earlier) { tray.start > 0 }

  out_of_reach = obstacle(oven, tray.recipe)
  loft_at_dawn = in_loft(oven.age.dawn_heat(oven.meal))
  is_fed = oven.meal.bundles > 0
  is_in_all_day = tray.start == 0 and tray.end == quarters_in_day
  match try verdict.flaw() {
    _ if out_of_reach == :outgrown => :build_loft
    _ if not tray.space.is_in_loft and oven.age.glow > tray.recipe.high => :move_to_loft
    _ if out_of_reach == :too_hot_to_reach => :give_up
    _ if tray.space.is_in_loft and loft_at_dawn < tray.recipe.low => :move_to_oven
    :scorched if is_in_all_day => if is_fed { :smaller_meal } else { :later_and_shorter }
    :scorched if tray.end == quarters_in_day => if is_fed { :less_heat } else { :prop_door }
    :chilled if verdict.baked > 100 + Grade.perfect.slack => :shorter
    :chilled if tray.start == 0 => :more_heat
    :underbaked if tray.end == quarters_in_day => :earlier_and_longer
    :scorched => :later
    :chilled => :earlier
    :overbaked if tray.end < quarters_in_day and should_bake_slower(oven, plan, tray) =>
      :bake_slower
    :underbaked if tray.start > 0 and should_bake_faster(oven, plan, tray) => :bake_faster
    :overbaked => :shorter
    :underbaked => :longer
  }
}

// One quarter can take a quick recipe from underbaked to overbaked. It then needs another heat,
// which these two ask for if that's toward the middle of its range.
fn should_bake_slower(oven: Oven, plan: Plan, tray: Tray) -> Bool {
  felt = oven.curve(plan).felt_by(tray)
  felt[felt.size - 1] > tray.recipe.middle()
    and judge(tray.recipe, felt[..felt.size - 1]).baked < 100 - Grade.perfect.slack
}

fn should_bake_faster(oven: Oven, plan: Plan, tray: Tray) -> Bool {
  // The longer tray needs a curve of its own, since the door opens for it a quarter later. It takes
  // the place of this one, and of any that's in its way.
  longer = Tray { ..tray, end: tray.end + 1 }
  var trial = plan.without(other => not are_apart(other, longer))
  _ = trial.add(longer)
  felt = oven.curve(trial).felt_by(longer)
  felt[felt.size - 2] <= tray.recipe.middle()
    and judge(tray.recipe, felt).baked > 100 + Grade.perfect.slack
}

pub proof fn advice_can_be_followed(oven: Oven, plan: Plan, tray: Tray, remedy: Remedy) {
  require remedy_for(oven, plan, tray, judge(tray.recipe, oven.curve(plan).felt_by(tray))) == remedy

  // No tray is asked to go in before dawn, or to come out after dusk.
  claim tray.start + remedy.start >= 0
  claim tray.end + remedy.end <= quarters_in_day

  // Nobody is asked for less of a meal that has no bundles.
  claim if remedy is :smaller_meal | :less_heat { oven.meal.bundles > 0 }

  // No tray is asked to change its time in a space where no time would do.
  claim if not tray.space.is_in_loft and oven.age.glow > tray.recipe.high {
    remedy.start == 0 and remedy.end == 0
  }

  claim if tray.space.is_in_loft and in_loft(oven.curve(plan).before(0)) < tray.recipe.low {
    remedy.start == 0 and remedy.end == 0
  }

  // It's sent only to a space that has been built, and whose heat isn't out of reach as well.
  claim if remedy == :move_to_loft {
    oven.building.has(:loft)
      and in_loft(oven.age.glow) <= tray.recipe.high
      and in_loft(oven.curve(plan).before(0)) >= tray.recipe.low
  }

  claim if remedy == :move_to_oven {
    oven.age.glow <= tray.recipe.high and oven.curve(plan).before(0) >= tray.recipe.low
  }
}
