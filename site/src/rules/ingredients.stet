import ./calendar { Season }

pub const measures_in_sack = 8
pub const measures_paid_for_in_sack = 6

pub table Ingredient | label: Str | usual_price: Int | cheap_in: Season | dear_in: Season {
  flour              | "Flour"    | 2                | :autumn          | :summer
  milk               | "Milk"     | 2                | :summer          | :winter
  eggs               | "Eggs"     | 2                | :spring          | :winter
  fruit              | "Fruit"    | 2                | :autumn          | :spring
  butter             | "Butter"   | 4                | :spring          | :autumn
  honey              | "Honey"    | 5                | :summer          | :spring
  cheese             | "Cheese"   | 5                | :winter          | :summer
}

// What one measure costs.
pub fn Ingredient.price(self, season: Season) -> Int {
  claim result > 0

  if season == @cheap_in { return @usual_price - 1 }
  if season == @dear_in { @usual_price + 1 } else { @usual_price }
}

pub fn Ingredient.sack_price(self, season: Season) -> Int {
  @price(season) * measures_paid_for_in_sack
}

expect Season.all.map(season => Ingredient.flour.price(season)) == [2, 3, 1, 2]
expect Ingredient.honey.sack_price(:summer) == 24
