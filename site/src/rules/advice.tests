import ./building { Building }
import ./forecast { forecast }
import ./helpers { first_oven, plan_of, tray }
import ./salamander { Meal }

test "a proposal's verdict is the one that the forecast then gives" (
  oven: Oven,
  trays: List<Tray>,
  wanted: Tray,
) {
  var plan = plan_of(trays)
  proposal = timed(oven, plan, wanted.recipe, wanted.space, wanted.start) else return
  expect plan.add(proposal.tray)
  expect forecast(oven, plan).sales.last()?.verdict == proposal.verdict
}

test "a tray is cut short by the next one, and can't begin inside it" {
  plan = plan_of([tray(:loaves, :hearth, 11, 15)])
  expect timed(first_oven, plan, :loaves, :hearth, 8)?.tray == tray(:loaves, :hearth, 8, 11)
  expect timed(first_oven, plan, :loaves, :hearth, each(11, 14)) is none
}

test "a second tray joins the first, to share the door" {
  plan = plan_of([tray(:loaves, :hearth, 9, 13)])
  expect find_place(first_oven, plan, :loaves) == tray(:loaves, :low, 9, 13)
}

test "a hatchling can't reach dragon glass, and a hearthling outgrows dried fruit until there's a loft" {
  expect find_place(first_oven, Plan(), :dragon_glass) is none
  expect obstacle(first_oven, :dragon_glass) == :too_hot_to_reach

  grown = Oven { ..first_oven, age: :hearthling }
  expect obstacle(grown, :dried_fruit) == :outgrown
  expect obstacle(Oven { ..grown, building: Building { loft: 1 } }, :dried_fruit) is none
}

// Meringues want 85°. One bundle gives 184° at dawn, which is just that in the loft.
test "a tray leaves the loft only if the dawn there is below its range" {
  (bundles, expected) = each((1, Remedy.earlier), (0, Remedy.move_to_oven))
  meal = Meal { fuel: :brushwood, bundles }
  oven = Oven { building: Building { loft: 1 }, age: :kindler, meal, season: :spring }
  sale = forecast(oven, plan_of([tray(:meringues, :loft, 4, 12)])).sales[0]
  expect remedy_for(oven, sale.tray, sale.verdict) == expected
}

test "dawn and dusk change only the advice that would cross them" {
  (flawed, expected) = each(
    (tray(:loaves, :hearth, 0, 4), Remedy.later),
    (tray(:flatbread, :hearth, 0, 1), Remedy.longer),
    (tray(:loaves, :hearth, 44, 48), Remedy.earlier),
    (tray(:custards, :hearth, 0, 48), Remedy.smaller_meal),
    (tray(:custards, :hearth, 1, 48), Remedy.less_heat),
    (tray(:custards, :hearth, 0, 47), Remedy.later),
    (tray(:flatbread, :hearth, 0, 48), Remedy.shorter),
  )
  verdict = forecast(first_oven, plan_of([flawed])).sales[0].verdict
  expect remedy_for(first_oven, flawed, verdict) == expected
}
