import random
import ./building { Building, Space }
import ./calendar { Season }
import ./heat { Oven }
import ./market { order_for }
import ./plan { Plan, Tray, tray_at }
import ./recipes { Recipe }
import ./salamander { Age, Fuel, Meal }

pub const first_oven = Oven {
  building: Building {},
  age: :hatchling,
  meal: Meal { fuel: :oak, bundles: 4 },
  season: :spring,
}

pub fn at(hour: Int, minute: Int) -> Int { (hour - 6) * 4 + minute / 15 }

pub fn tray(recipe: Recipe, space: Space, start: Int, end: Int) -> Tray {
  tray_at(recipe, space, start, end) else panic("the tray isn't within the day")
}

// Leaves out any tray that an earlier one is in the way of.
pub fn plan_of(trays: [Tray]) -> Plan {
  var made = Plan()
  for next in trays { _ = made.add(next) }
  made
}

pub fn on_both_shelves(recipe: Recipe, start: Int, end: Int) -> List<Tray> {
  [Space.hearth, :low].map(space => tray(recipe, space, start, end))
}

// These are all perfect on the first morning.
pub const six_trays = on_both_shelves(:flatbread, at(6, 15), at(6, 45))
  + on_both_shelves(:loaves, at(7, 30), at(8, 30))
  + on_both_shelves(:custards, at(10, 0), at(11, 15))

// Any oven, with up to `most` trays in any order. They're of a few recipes, one of which has been
// ordered, and they often go in together or have twins.
pub fn random_day(seed: Int, most: Int) -> (Oven, Plan) {
  var dice = random.new(seed)
  age = Age.all[dice.below(5)]
  oven = Oven {
    building: Building {
      walls: dice.below(5),
      shelves: dice.below(3),
      door: dice.below(3),
      loft: dice.below(3),
      cupboard: dice.below(2),
    },
    age,
    meal: Meal { fuel: Fuel.all[dice.below(3)], bundles: age.appetite - dice.below(4) },
    season: Season.all[dice.below(4)],
  }

  var menu: List<Recipe> = [order_for(age, oven.season).recipe], trays = List<Tray>()
  for _ in 0..dice.below(most / 2 + 1) { menu.push(Recipe.all[dice.below(12)]) }
  while trays.size < most {
    (recipe, start) = (menu[dice.below(menu.size)], dice.below(16) * 3)
    end = min(start + 1 + dice.below(recipe.quarters + 1), 48)
    for space in oven.building.spaces() {
      if dice.below(3) == 0 { trays.push(tray(recipe, space, start, end)) }
    }
  }

  dice.shuffle(edit trays)
  var plan = plan_of(trays[..most])
  for _ in 0..dice.below(4) { plan.toggle_door(dice.below(48)) }
  (oven, plan)
}
