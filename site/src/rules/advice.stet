// Says why a recipe is out of reach, and what to do about a flawed tray. views/inspector.stet has
// the words for each remedy.
import ./calendar { quarters_in_day }
import ./heat { Oven, in_loft }
import ./judging { Grade, Verdict, judge }
import ./plan { Plan, Tray, are_apart }
import ./recipes { Recipe }

pub type Obstacle = too_hot_to_reach | outgrown

// Says why a recipe's range is out of reach today, whatever the plan.
pub fn obstacle(oven: Oven, recipe: Recipe) -> Obstacle? {
  if oven.age.dawn_heat(oven.meal) < recipe.low { return :too_hot_to_reach }
  if oven.age.glow > recipe.high and not oven.building.has(:loft) { :outgrown } else { none }
}

// What to do about a flawed tray. The columns say which way it asks the tray's times to move.
pub table Remedy            | start: Int | end: Int {
  // Its heat is out of reach in this space, at any time.
  build_loft                | 0          | 0
  move_to_loft              | 0          | 0
  dawn_too_cool             | 0          | 0
  move_to_oven              | 0          | 0
  // It's too hot.
  later_as_too_hot          | 1          | 1
  later_and_shorter         | 1          | 0
  smaller_meal              | 0          | 0
  prop_door                 | 0          | 0
  prop_door_or_smaller_meal | 0          | 0
  // It's too cool.
  earlier_as_too_cool       | -1         | -1
  more_heat                 | 0          | 0
  // It's overbaked.
  shorter                   | 0          | -1
  later_as_overbaked        | 1          | 1
  // It's underbaked.
  longer                    | 0          | 1
  earlier_and_longer        | -1         | 0
  earlier_as_underbaked     | -1         | -1
}

pub fn remedy_for(oven: Oven, plan: Plan, tray: Tray, verdict: Verdict) -> Remedy? {
  claim (result is none) == (verdict.grade() == :perfect)

  // An overbaked tray is never told to go in earlier, stay longer or have a hotter dawn, which
  // would all bake it more. No other tray is told to come out sooner.
  claim if result is some(remedy) {
    if verdict.baked > 112 {
      remedy.start >= 0 and remedy.end <= remedy.start and remedy != :more_heat
    } else {
      remedy != :shorter
    }
  }

  // Advice speaks of what comes before a tray only if something can.
  claim if result is some(:prop_door_or_smaller_meal | :prop_door | :earlier_as_too_cool) {
    tray.start > 0
  }

  flaw = try verdict.flaw()

  // No change of time can help a tray whose heat is out of reach, so that comes before its flaw.
  if remedy_if_out_of_reach(oven, tray) is some(remedy) { return remedy }

  (is_from_dawn, is_till_dusk) = (tray.start == 0, tray.end == quarters_in_day)
  match flaw {
    :scorched => remedy_for_too_hot(is_from_dawn, is_till_dusk, oven.meal.bundles > 0)
    :chilled => remedy_for_too_cool(verdict.baked > 100 + Grade.perfect.slack, is_from_dawn)
    :overbaked => if not is_till_dusk and should_bake_slower(oven, plan, tray) {
      :later_as_overbaked
    } else {
      :shorter
    }
    :underbaked => {
      if is_till_dusk { return :earlier_and_longer }
      if not is_from_dawn and should_bake_faster(oven, plan, tray) {
        :earlier_as_underbaked
      } else {
        :longer
      }
    }
  }
}

// The order matters here. Each move is tried after the obstacle that would make it useless, so a
// tray is sent to the loft only if there is one, and to the oven only if that's hot enough at dawn.
fn remedy_if_out_of_reach(oven: Oven, tray: Tray) -> Remedy? {
  in_the_way = obstacle(oven, tray.recipe)
  if in_the_way == :outgrown { return :build_loft }
  if not tray.space.is_in_loft and oven.age.glow > tray.recipe.high { return :move_to_loft }
  if in_the_way == :too_hot_to_reach { return :dawn_too_cool }
  loft_at_dawn = in_loft(oven.age.dawn_heat(oven.meal))
  if tray.space.is_in_loft and loft_at_dawn < tray.recipe.low { :move_to_oven } else { none }
}

// A tray that comes out at dusk can't just move later, and no door can be propped before dawn. No
// two rows overlap, here or in the next table, so their order doesn't matter.
table remedy_for_too_hot(is_from_dawn: Bool, is_till_dusk: Bool, is_fed: Bool) -> Remedy {
  _     | false | _     => :later_as_too_hot
  false | true  | true  => :prop_door_or_smaller_meal
  false | true  | false => :prop_door
  true  | true  | true  => :smaller_meal
  true  | true  | false => :later_and_shorter
}

// A tray that's overbaked as well would only bake more with more heat.
table remedy_for_too_cool(is_overbaked: Bool, is_from_dawn: Bool) -> Remedy {
  true  | _     => :shorter
  false | true  => :more_heat
  false | false => :earlier_as_too_cool
}

// One quarter can take a quick recipe from underbaked to overbaked. It then needs another heat,
// which these two ask for if that's toward the middle of its range.
fn should_bake_slower(oven: Oven, plan: Plan, tray: Tray) -> Bool {
  felt = oven.curve(plan).felt_by(tray)
  felt[felt.size - 1] > tray.recipe.middle()
    and judge(tray.recipe, felt[..felt.size - 1]).baked < 100 - Grade.perfect.slack
}

fn should_bake_faster(oven: Oven, plan: Plan, tray: Tray) -> Bool {
  // The longer tray needs a curve of its own, since the door opens for it a quarter later. It takes
  // the place of this one, and of any that's in its way.
  longer = Tray { ..tray, end: tray.end + 1 }
  var trial = plan.without(other => not are_apart(other, longer))
  _ = trial.add(longer)
  felt = oven.curve(trial).felt_by(longer)
  felt[felt.size - 2] <= tray.recipe.middle()
    and judge(tray.recipe, felt).baked > 100 + Grade.perfect.slack
}

pub proof fn advice_can_be_followed(oven: Oven, plan: Plan, tray: Tray, remedy: Remedy) {
  require remedy_for(oven, plan, tray, judge(tray.recipe, oven.curve(plan).felt_by(tray))) == remedy

  // No tray is asked to go in before dawn, or to come out after dusk.
  claim tray.start + remedy.start >= 0
  claim tray.end + remedy.end <= quarters_in_day

  // Nobody is asked for less of a meal that has no bundles.
  claim if remedy is :smaller_meal | :prop_door_or_smaller_meal { oven.meal.bundles > 0 }

  // No tray is asked to change its time in a space where no time would do.
  claim if not tray.space.is_in_loft and oven.age.glow > tray.recipe.high {
    remedy.start == 0 and remedy.end == 0
  }

  claim if tray.space.is_in_loft and in_loft(oven.curve(plan).before(0)) < tray.recipe.low {
    remedy.start == 0 and remedy.end == 0
  }

  // It's sent only to a space that has been built, and whose heat isn't out of reach as well.
  claim if remedy == :move_to_loft {
    oven.building.has(:loft)
      and in_loft(oven.age.glow) <= tray.recipe.high
      and in_loft(oven.curve(plan).before(0)) >= tray.recipe.low
  }

  claim if remedy == :move_to_oven {
    oven.age.glow <= tray.recipe.high and oven.curve(plan).before(0) >= tray.recipe.low
  }
}
