import json { Json }
import ./calendar { Season }

// `appetite` is how many bundles fill the salamander, and `blaze` is how hot the bricks get once
// it's full of oak. Asleep, it still keeps them at `glow` degrees, so the oven never gets cooler.
pub table Age | label: Str    | appetite: Int | blaze: Int | glow: Int | goal: Int {
  hatchling   | "Hatchling"   | 4             | 330        | 30        | 600
  kindler     | "Kindler"     | 6             | 390        | 55        | 1450
  hearthling  | "Hearthling"  | 9             | 450        | 100       | 2500
  firedrake   | "Firedrake"   | 13            | 510        | 130       | 3900
  old_inferno | "Old Inferno" | 18            | 570        | 165       | 5800
}

// `heat` is a percentage of what oak gives.
pub table Fuel | label: Str  | usual_price: Int | heat: Int {
  brushwood    | "Brushwood" | 2                | 75
  oak          | "Oak"       | 4                | 100
  charcoal     | "Charcoal"  | 7                | 118
}

pub type Bundles = Int where 0 <= it <= 18

pub data Meal { fuel: Fuel, bundles: Bundles }

pub Meal is Json

// Even on an empty stomach, it breathes this many degrees into the bricks above its glow.
const hungry_breath = 100

pub fn Age.next(self) -> Age? {
  claim if result is some(grown) { Int(grown) == Int(self) + 1 } else { self == :old_inferno }

  Age.all.get(Int(self) + 1)
}

pub fn Age.dawn_heat(self, meal: Meal) -> Int {
  claim result > @glow
  claim if meal.fuel == :oak and meal.bundles == @appetite { result == @blaze }

  from_oak = @blaze - @glow - hungry_breath
  @glow + hungry_breath + from_oak * meal.fuel.heat * meal.bundles / (100 * @appetite)
}

pub fn Fuel.price(self, season: Season) -> Int {
  if season == :winter { @usual_price + 1 } else { @usual_price }
}

pub fn Meal.cost(self, season: Season) -> Int { @bundles * @fuel.price(season) }

// Each time it grows, it's hungrier, and hotter both awake and asleep.
claim every age: Age {
  if age.next() is some(grown) {
    grown.appetite > age.appetite and grown.blaze > age.blaze and grown.glow > age.glow
  }
}

// A full meal of any fuel heats the oven more than any meal of that fuel did before it grew.
pub proof fn growing_heats_the_dawn(age: Age, grown: Age, meal: Meal) {
  require age.next() == grown and meal.bundles <= age.appetite
  claim grown.dawn_heat(Meal { ..meal, bundles: grown.appetite }) > age.dawn_heat(meal)
}

// No bundle is paid for in vain.
pub proof fn each_bundle_heats_the_dawn(age: Age, meal: Meal, larger: Meal) {
  require larger.fuel == meal.fuel and larger.bundles > meal.bundles
  claim age.dawn_heat(larger) > age.dawn_heat(meal)
}

// A kindler that's kept on a hatchling's breakfast is cooler than the hatchling was.
expect Age.kindler.dawn_heat(Meal { fuel: :oak, bundles: 4 }) == 311
expect Age.all.all(age => age.dawn_heat(Meal { fuel: :oak, bundles: age.appetite }) == age.blaze)
expect Age.hatchling.dawn_heat(Meal { fuel: :oak, bundles: 0 }) == 130
expect Age.hatchling.dawn_heat(Meal { fuel: :brushwood, bundles: 2 }) == 205
expect Meal { fuel: :charcoal, bundles: 3 }.cost(:winter) == 24
