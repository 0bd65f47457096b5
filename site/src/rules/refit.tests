import ./building { Building }
import ./forecast { forecast }
import ./helpers { at, first_oven, on_both_shelves, plan_of, six_trays, tray }
import ./plan { Tray }
import ./salamander { Meal }

// The refitted trays, with the takings before and after.
fn outcome(oven: Oven, trays: [Tray]) -> (List<Tray>, Int, Int) {
  plan = plan_of(trays)
  fitted = refit(oven, plan)
  (fitted.trays, forecast(oven, plan).takings(), forecast(oven, fitted).takings())
}

const early_loaves = tray(:loaves, :hearth, at(8, 0), at(9, 0))

test "ruined loaves get the earliest time that makes them perfect" {
  expect outcome(first_oven, [tray(:loaves, :hearth, at(7, 30), at(10, 0))])
    == ([early_loaves], 0, 19)
}

test "the tip counts, but perfect trays aren't moved to win it" {
  expect outcome(first_oven, [early_loaves, tray(:loaves, :hearth, at(15, 0), at(16, 0))])
    == (on_both_shelves(:loaves, at(8, 0), at(9, 0)), 19, 53)

  late = on_both_shelves(:loaves, at(8, 15), at(9, 15))
  expect outcome(first_oven, late) == (late, 38, 38)
}

test "thicker walls shorten only the custards" {
  expect outcome(first_oven, six_trays) == (six_trays, 121, 121)
  expect outcome(Oven { ..first_oven, building: Building { walls: 1 } }, six_trays)
    == (six_trays[..4] + on_both_shelves(:custards, at(10, 0), at(11, 0)), 109, 121)
}

test "a kindler's six ruined trays are refitted alike, whatever order they were added in" {
  kindler = Oven { ..first_oven, age: :kindler, meal: Meal { fuel: :oak, bundles: 6 } }
  fitted = [
    tray(:flatbread, :hearth, at(7, 0), at(7, 30)),
    tray(:flatbread, :low, at(7, 15), at(7, 45)),
  ]
    + on_both_shelves(:loaves, at(8, 15), at(9, 15))
    + on_both_shelves(:custards, at(10, 45), at(11, 45))
  order = each([0, 1, 2, 3, 4, 5], [5, 4, 3, 2, 1, 0], [3, 1, 4, 0, 5, 2])
  expect outcome(kindler, order.map(i => six_trays[i])) == (order.map(i => fitted[i]), 0, 103)
}

test "outgrown fruit stays where it is until there's a loft" {
  hearthling = Oven { ..first_oven, age: :hearthling, meal: Meal { fuel: :oak, bundles: 9 } }
  fruit = [tray(:dried_fruit, :hearth, at(15, 0), at(18, 0))]
  expect outcome(hearthling, fruit) == (fruit, 0, 0)
  expect outcome(Oven { ..hearthling, building: Building { loft: 1 } }, fruit)
    == ([tray(:dried_fruit, :loft, at(13, 0), at(15, 0))], 0, 21)
}

expect refit(first_oven, Plan()) == Plan()
