import ./building { Building, Space }
import ./heat { Oven }
import ./plan { Plan, Tray, tray_at }
import ./recipes { Recipe }
import ./salamander { Meal }

pub const first_oven = Oven {
  building: Building {},
  age: :hatchling,
  meal: Meal { fuel: :oak, bundles: 4 },
  season: :spring,
}

pub fn at(hour: Int, minute: Int) -> Int { (hour - 6) * 4 + minute / 15 }

pub fn tray(recipe: Recipe, space: Space, start: Int, end: Int) -> Tray {
  tray_at(recipe, space, start, end) else panic("the tray isn't within the day")
}

// Leaves out any tray that an earlier one is in the way of.
pub fn plan_of(trays: [Tray]) -> Plan {
  var made = Plan()
  for next in trays { _ = made.add(next) }
  made
}

pub fn on_both_shelves(recipe: Recipe, start: Int, end: Int) -> List<Tray> {
  [Space.hearth, :low].map(space => tray(recipe, space, start, end))
}

// These are all perfect on the first morning.
pub const six_trays = on_both_shelves(:flatbread, at(6, 15), at(6, 45))
  + on_both_shelves(:loaves, at(7, 30), at(8, 30))
  + on_both_shelves(:custards, at(10, 0), at(11, 15))
