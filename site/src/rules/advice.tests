import ./building { Building }
import ./forecast { forecast }
import ./helpers { first_oven, plan_of, random_day, tray }
import ./plan { tray_at }
import ./salamander { Meal }

test "a hatchling can't reach dragon glass, and a hearthling outgrows dried fruit until there's a loft" {
  expect obstacle(first_oven, :dragon_glass) == :too_hot_to_reach

  grown = Oven { ..first_oven, age: :hearthling }
  expect obstacle(grown, :dried_fruit) == :outgrown
  expect obstacle(Oven { ..grown, building: Building { loft: 1 } }, :dried_fruit) is none
}

// Meringues want 85°. One bundle gives 184° at dawn, which is just that in the loft.
test "a tray leaves the loft only if the dawn there is below its range" {
  (bundles, expected) = each((1, Remedy.earlier_as_too_cool), (0, Remedy.move_to_oven))
  meal = Meal { fuel: :brushwood, bundles }
  oven = Oven { building: Building { loft: 1 }, age: :kindler, meal, season: :spring }
  plan = plan_of([tray(:meringues, :loft, 4, 12)])
  sale = forecast(oven, plan).sales[0]
  expect remedy_for(oven, plan, sale.tray, sale.verdict) == expected
}

test "dawn and dusk change only the advice that would cross them" {
  (flawed, expected) = each(
    (tray(:loaves, :hearth, 0, 4), Remedy.later_as_too_hot),
    (tray(:flatbread, :hearth, 0, 1), Remedy.longer),
    (tray(:loaves, :hearth, 44, 48), Remedy.earlier_as_too_cool),
    (tray(:custards, :hearth, 0, 48), Remedy.smaller_meal),
    (tray(:custards, :hearth, 1, 48), Remedy.prop_door_or_smaller_meal),
    (tray(:custards, :hearth, 0, 47), Remedy.later_as_too_hot),
    (tray(:flatbread, :hearth, 0, 48), Remedy.shorter),
  )
  plan = plan_of([flawed])
  verdict = forecast(first_oven, plan).sales[0].verdict
  expect remedy_for(first_oven, plan, flawed, verdict) == expected
}

// The day with these trays put first, in place of any that are in their way.
fn with_first(trays: [Tray], plan: Plan) -> Plan {
  var made = plan_of(trays.map(it => it) + plan.trays)
  for time in plan.propped { made.toggle_door(time) }
  made
}

// The percentage that the page would show for the plan's first tray, if it came out at `end`.
fn shown_until(oven: Oven, plan: Plan, end: Int) -> Int {
  first = plan.trays[0]
  changed = tray_at(first.recipe, first.space, first.start, end) else return 0
  forecast(oven, with_first([changed], plan.without(it => it == first))).sales[0].verdict.baked
}

// How the start and the end should move, for a first tray whose only flaw is its time.
fn right_way(oven: Oven, plan: Plan) -> (Int, Int)? {
  day = forecast(oven, plan)
  (first, verdict) = (day.sales[0].tray, day.sales[0].verdict)
  ends_hot = 2 * (try day.curve.felt_by(first).last()) > first.recipe.low + first.recipe.high
  match try verdict.flaw() {
    :scorched | :chilled => none
    :overbaked if first.end < 48 and ends_hot and shown_until(oven, plan, first.end - 1) < 88 =>
      (1, 1)
    :overbaked => (0, -1)
    :underbaked if first.end == 48 => (-1, 0)
    :underbaked
      if first.start > 0 and not ends_hot and shown_until(oven, plan, first.end + 1) > 112 =>
        (-1, -1)
    :underbaked => (0, 1)
  }
}

// Each tray is at about its recipe's time, in any oven, and half of them have another right behind.
test "a tray is told to move just where a quarter more or less would take it past perfect" (
  seed: Int,
) {
  set_time_limit(120s)
  (oven, others) = random_day(seed, 6)
  curve = oven.curve(others)
  space = oven.building.spaces()[seed.floor_mod(oven.building.spaces().size)]
  for start in 0..48 {
    heat = curve.in_space(space, start)
    for recipe in Recipe.all.filter(it => it.low <= heat <= it.high + 20 and it.quarters <= 6) {
      for end in start + recipe.quarters - 1..=min(start + recipe.quarters + 1, 48) {
        var trays: List<Tray> = [tray(recipe, space, start, end)]
        if start % 2 == seed.floor_mod(2) and end < 48 {
          trays.push(tray(:custards, space, end, 48))
        }

        plan = with_first(trays, others)
        expected = right_way(oven, plan) else continue
        verdict = forecast(oven, plan).sales[0].verdict
        told = remedy_for(oven, plan, trays[0], verdict).map(it => (it.start, it.end))
        expect (trays[0], told) == (trays[0], expected)
      }
    }
  }
}
