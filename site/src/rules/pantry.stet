import json { Json }
import ./building { Building }
import ./calendar { Season }
import ./ingredients { Ingredient }
import ./plan { Plan }

// Stock is counted in whole measures, and can't be negative.
pub type Pantry { measures: Map<Ingredient, Size> }

pub Pantry is Json

pub fn Pantry.new() -> Pantry { Pantry { measures: Map() } }

pub fn Pantry.stock(self, ingredient: Ingredient) -> Size { @measures.get(ingredient) else 0 }

pub fn Pantry.add(edit self, ingredient: Ingredient, amount: Size) {
  @measures[ingredient] = @stock(ingredient) + amount
}

// How many measures have to be bought before the plan can be baked.
pub fn Pantry.shortfall(self, plan: Plan, building: Building, ingredient: Ingredient) -> Int {
  max(plan.needs(building, ingredient) - @stock(ingredient), 0)
}

pub fn Pantry.grocery_bill(self, plan: Plan, building: Building, season: Season) -> Int {
  Ingredient.all.sum(
    ingredient => @shortfall(plan, building, ingredient) * ingredient.price(season)
  )
}

// Takes in the shortfall from the grocer, and gives out all that the plan needs.
pub fn Pantry.supply(edit self, plan: Plan, building: Building) {
  claim every item: Ingredient {
    @stock(item)
      == old @stock(item) + old @shortfall(plan, building, item) - plan.needs(building, item)
  }

  for item in Ingredient.all {
    @measures[item] = @stock(item) + @shortfall(plan, building, item) - plan.needs(building, item)
  }
}
