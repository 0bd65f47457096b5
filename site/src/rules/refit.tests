import ./building { Building, Space }
import ./forecast { Forecast, forecast }
import ./helpers { at, first_oven, on_both_shelves, plan_of, random_day, six_trays, tray }
import ./plan { Tray }
import ./salamander { Meal }

// The refitted trays, with the takings before and after.
fn outcome(oven: Oven, trays: [Tray]) -> (List<Tray>, Int, Int) {
  plan = plan_of(trays)
  fitted = refit(oven, plan)
  (fitted.trays, forecast(oven, plan).takings(), forecast(oven, fitted).takings())
}

const early_loaves = tray(:loaves, :hearth, at(8, 0), at(9, 0))

test "ruined loaves get the earliest time that makes them perfect" {
  expect outcome(first_oven, [tray(:loaves, :hearth, at(7, 30), at(10, 0))])
    == ([early_loaves], 0, 19)
}

test "the tip counts, but perfect trays aren't moved to win it" {
  expect outcome(first_oven, [early_loaves, tray(:loaves, :hearth, at(15, 0), at(16, 0))])
    == (on_both_shelves(:loaves, at(8, 0), at(9, 0)), 19, 53)

  late = on_both_shelves(:loaves, at(8, 15), at(9, 15))
  expect outcome(first_oven, late) == (late, 38, 38)
}

test "thicker walls shorten only the custards" {
  expect outcome(first_oven, six_trays) == (six_trays, 121, 121)
  expect outcome(Oven { ..first_oven, building: Building { walls: 1 } }, six_trays)
    == (six_trays[..4] + on_both_shelves(:custards, at(10, 0), at(11, 0)), 109, 121)
}

test "a kindler's six ruined trays are refitted alike, whatever order they were added in" {
  kindler = Oven { ..first_oven, age: :kindler, meal: Meal { fuel: :oak, bundles: 6 } }
  fitted = [
    tray(:flatbread, :hearth, at(7, 0), at(7, 30)),
    tray(:flatbread, :low, at(7, 15), at(7, 45)),
  ]
    + on_both_shelves(:loaves, at(8, 15), at(9, 15))
    + on_both_shelves(:custards, at(10, 45), at(11, 45))
  order = each([0, 1, 2, 3, 4, 5], [5, 4, 3, 2, 1, 0], [3, 1, 4, 0, 5, 2])
  expect outcome(kindler, order.map(i => six_trays[i])) == (order.map(i => fitted[i]), 0, 103)
}

test "outgrown fruit stays where it is until there's a loft" {
  hearthling = Oven { ..first_oven, age: :hearthling, meal: Meal { fuel: :oak, bundles: 9 } }
  fruit = [tray(:dried_fruit, :hearth, at(15, 0), at(18, 0))]
  expect outcome(hearthling, fruit) == (fruit, 0, 0)
  expect outcome(Oven { ..hearthling, building: Building { loft: 1 } }, fruit)
    == ([tray(:dried_fruit, :loft, at(13, 0), at(15, 0))], 0, 21)
}

expect refit(first_oven, Plan()) == Plan()

test "a crowded plan loses nothing, refits alike in any order, and is then settled" {
  (oven, plan) = random_day(each(1..=20), 80)
  fitted = refit(oven, plan)
  (before, after) = (forecast(oven, plan), forecast(oven, fitted))
  expect (after.takings() > before.takings()) == (trays_moved(plan, fitted) > 0)
  expect fitted.fits(oven.building) and fitted.propped == plan.propped
  for i, sale in after.sales {
    expect sale.tray.recipe == plan.trays[i].recipe
    if before.sales[i].coins > 0 { expect sale.coins > 0 }
  }

  backward = plan.rearranged(plan.trays.reversed()) else panic("two trays clash")
  expect refit(oven, backward).trays == fitted.trays.reversed()
  expect refit(oven, fitted) == fitted
}

// The rest is a slow model of Refit as README.md describes it. It forecasts every move in every set
// of spaces.

const upward: List<Space> = [:hearth, :low, :middle, :top, :loft, :rafters]

fn height(space: Space) -> Int { upward.find(space) else panic("a space is missing") }

fn is_above(space: Space) -> Bool { height(space) >= 4 }

// Every way to choose that many spaces, all in the oven or all above it, with the lowest first.
fn sets_of_spaces(building: Building, count: Int) -> List<List<Space>> {
  sets = List.filled_by(64, bits => upward.filter(space => (bits >> height(space)) % 2 == 1))
  sets
    .filter(set => set.size == count and set.all(it => building.has(it)))
    .filter(set => set.all(it => is_above(it) == is_above(set[0])))
    .sorted_by(set => set.map(height))
}

// Returns none if two of the trays would overlap.
fn model_plan(trays: [Tray], propped: [Int]) -> Plan? {
  var plan = plan_of(trays)
  for time in propped { plan.toggle_door(time) }
  if plan.trays.size == trays.size { plan } else { none }
}

fn is_ruined_in(day: Forecast, index: Int) -> Bool { day.sales[index].verdict.grade() == :ruined }

fn model_move(oven: Oven, plan: Plan, movers: [Int]) -> Plan? {
  today = forecast(oven, plan)
  sound = List.filled_by(plan.trays.size, i => i).filter(i => not is_ruined_in(today, i))
  sets = sets_of_spaces(oven.building, movers.size)
  var best: Plan? = none, most = today.takings()
  for start in 0..48 {
    for end in start + 1..=48 {
      for spaces in sets {
        var trays = copy plan.trays
        for rank, i in movers.sorted_by(it => height(plan.trays[it].space)) {
          trays[i] = tray(trays[i].recipe, spaces[rank], start, end)
        }

        moved = model_plan(trays, plan.propped.map(it => Int(it))) else continue
        day = forecast(oven, moved)
        if day.takings() > most and not (sound + movers).any(i => is_ruined_in(day, i)) {
          best = moved
          most = day.takings()
        }
      }
    }
  }

  best
}

fn model_refit(oven: Oven, start: Plan) -> Plan {
  var plan = copy start
  all = List.filled_by(plan.trays.size, i => i)
  loop {
    var moves = 0
    turns = all.sorted_by(i => (plan.trays[i].start, height(plan.trays[i].space)))
    for turn in turns {
      if forecast(oven, plan).sales[turn].verdict.grade() == :perfect { continue }
      kinds = plan.trays.map(it => (it.start, is_above(it.space), it.recipe, it.end))
      twins = all.filter(i => kinds[i] == kinds[turn])
      var moved = if twins.size > 1 { model_move(oven, plan, twins) } else { none }
      if moved is none { moved = model_move(oven, plan, [turn]) }
      plan = moved else continue
      moves += 1
    }

    if moves == 0 { return plan }
  }
}

test "Refit agrees with the slow model" {
  set_time_limit(120s)
  (oven, plan) = random_day(each(1..=24), each(4, 12))
  expect refit(oven, plan) == model_refit(oven, plan)
}
