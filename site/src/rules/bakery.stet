// The whole game. Each day has a morning, for planning and buying, and an evening after the bake.
import json { Json }
import ./building { Building, Part }
import ./calendar { Season, season_of, year_of }
import ./forecast { Forecast, forecast }
import ./heat { Oven }
import ./ingredients { Ingredient, measures_in_sack }
import ./pantry { Pantry }
import ./plan { Plan }
import ./recipes { Recipe, first_recipes }
import ./salamander { Age, Meal }

// A line in the ledger. `costs` is what was paid for fuel and groceries when the oven was lit.
pub data Entry { day: Size, takings: Size, costs: Size }

pub table Refusal | reason: Str {
  already_baked   | "Today's baking is already done."
  too_poor        | "There isn't enough in the purse."
  not_available   | "The bakery can't do that."
  out_of_date     | "The bakery has changed in another tab. Have another look."
}

pub type Bakery {
  pub readonly day: Size = 0,
  pub readonly is_baked: Bool = false,
  pub readonly coins: Size = 70,
  pub readonly age: Age = :hatchling,
  pub readonly meal: Meal = Meal { fuel: :oak, bundles: 4 },
  pub readonly building: Building = Building {},
  pub readonly recipes: List<Recipe> = first_recipes,
  pub readonly pantry: Pantry = Pantry(),
  pub readonly plan: Plan = Plan(),
  pub readonly ledger: List<Entry> = [],
  pub readonly is_legend: Bool = false,
}
  claim @plan.fits(@building)
  // allow(slow-guard): There are only twelve recipes.
  claim every tray in @plan.trays { @recipes.has(tray.recipe) }
  claim @meal.bundles <= @age.appetite
  // The ledger has no day twice, and none that's still to be baked.
  claim every i in 1..@ledger.size { @ledger[i - 1].day < @ledger[i].day }
  claim every entry in @ledger { entry.day < @day or (entry.day == @day and @is_baked) }
  // Whatever is refused changes nothing.
  claim every pub method {
    if fails { identical(self, old self) }
  }
  // Nor does anything change between a bake and bedtime.
  claim every pub method except [sleep] {
    if old @is_baked { identical(self, old self) }
  }
  // Only a night's sleep brings a new day, or makes the salamander grow.
  claim every pub method except [sleep] {
    @day == old @day and @age == old @age and @is_legend == old @is_legend
  }

  // Only a bake writes in the ledger, or takes from the pantry.
  claim every pub method except [bake] { @ledger == old @ledger }
  claim every pub method except [bake] {
    every item: Ingredient { @pantry.stock(item) >= old @pantry.stock(item) }
  }

pub Bakery is Json

pub fn Bakery.new() -> Bakery {
  claim result.coins >= Meal { fuel: :oak, bundles: result.age.appetite }.cost(result.season()) + 20

  var pantry = Pantry()
  pantry.add(:flour, measures_in_sack)
  Bakery { pantry }
}

pub fn Bakery.season(self) -> Season { season_of(@day) }

pub fn Bakery.oven(self) -> Oven {
  Oven { building: @building, age: @age, meal: @meal, season: @season() }
}

pub fn Bakery.preview(self) -> Forecast {
  claim result == forecast(
    Oven { building: @building, age: @age, meal: @meal, season: season_of(@day) },
    @plan,
  )

  forecast(@oven(), @plan)
}

pub fn Bakery.groceries(self) -> Int { @pantry.grocery_bill(@plan, @building, @season()) }

pub fn Bakery.costs(self) -> Int {
  // A day pays for its bundles and for each measure that the pantry lacks, and for nothing else.
  claim result
    == @meal.bundles * @meal.fuel.price(@season()) + Ingredient.all.sum(
      item => max(@plan.needs(@building, item) - @pantry.stock(item), 0) * item.price(@season())
    )

  @meal.cost(@season()) + @groceries()
}

// The scales never make a day cost more, or leave less in the pantry. `weighing` may already have
// more there, so this goes for each later day too. Nor do they change any heat, grade or takings.
pub proof fn scales_only_save(plain: Bakery, weighing: Bakery) {
  require plain.building.improved(:scales) == weighing.building
  require weighing.day == plain.day and weighing.age == plain.age
  require weighing.meal == plain.meal and weighing.plan == plain.plan
  require every item: Ingredient { weighing.pantry.stock(item) >= plain.pantry.stock(item) }
  claim weighing.costs() <= plain.costs()
  claim every item: Ingredient {
    weighing.plan.needs(weighing.building, item) <= plain.plan.needs(plain.building, item)
  }

  claim weighing.preview() == plain.preview()
}

// Pays for the fuel and the groceries, bakes the plan and sells what comes out.
pub fn Bakery.bake(edit self) {
  claim succeeds == (not old @is_baked and old @costs() <= old @coins)
  claim if fails { identical(self, old self) } else { @is_baked and @day == old @day }

  // The evening's results are the morning's preview, and so is the pay.
  claim @oven() == old @oven() and identical(@plan, old @plan) and @recipes == old @recipes
  claim if succeeds {
    @coins == old @coins - old @costs() + old @preview().takings()
  }

  // Apart from the fuel, it charges just the groceries that the morning showed.
  claim if succeeds {
    old @coins + old @preview().takings() - @coins == @meal.cost(@season()) + old @groceries()
  }

  // The ledger gains one line, with those same figures.
  claim if succeeds {
    @ledger
      == old @ledger + [Entry { day: @day, takings: old @preview().takings(), costs: old @costs() }]
  }

  // Every tray's ingredients go, whatever becomes of it, less what the scales save.
  claim if succeeds {
    every item: Ingredient {
      listed = @plan.trays.sum(tray => tray.recipe.measures(item))
      used = if @building.scales == 0 { listed } else { (3 * listed + 3) / 4 }
      @pantry.stock(item) == max(old @pantry.stock(item) - used, 0)
    }
  }

  entry = Entry { day: @day, takings: @preview().takings(), costs: @costs() }
  @pay(entry.costs)
  @pantry.supply(@plan, @building)
  @coins += entry.takings
  @ledger.push(entry)
  @is_baked = true
}

pub fn Bakery.year_takings(self) -> Int {
  @ledger.sum(entry => if year_of(entry.day) == year_of(@day) { entry.takings } else { 0 })
}

pub fn Bakery.ends_good_year(self) -> Bool {
  // A year ends with every fourth bake, and is good if those four days' takings reach the goal.
  spec last_four_days = @ledger.filter(entry => entry.day > @day - 4)
  claim result
    == (@is_baked and @day % 4 == 3 and last_four_days.sum(entry => entry.takings) >= @age.goal)

  @is_baked and @season() == :winter and @year_takings() >= @age.goal
}

// Goes on to the next morning, and keeps the plan. It does nothing until today's bake is done.
pub fn Bakery.sleep(edit self) {
  claim if old @is_baked {
    @day == old @day + 1 and not @is_baked
  } else {
    identical(self, old self)
  }

  claim @age == if old @ends_good_year() { (old @age).next() else old @age } else { old @age }
  claim @is_legend == (old @is_legend or (old @ends_good_year() and old @age == :old_inferno))
  claim identical(@pantry, old @pantry) and identical(@plan, old @plan)
  claim @building == old @building and @recipes == old @recipes

  // Once it has grown, it eats more of the same fuel, and the oven starts hotter than yesterday's.
  claim if @age == old @age {
    @meal == old @meal
  } else {
    @meal == Meal { fuel: old @meal.fuel, bundles: @age.appetite }
      and @meal.bundles > old @meal.bundles
      and @age.dawn_heat(@meal) > old @age.dawn_heat(@meal)
  }

  // The neighbors only make up a small purse.
  claim if old @is_baked { @coins == max(old @coins, 10 * @age.appetite) }

  // Nobody wakes up too poor to light the oven.
  claim if old @is_baked {
    @coins >= Meal { fuel: :oak, bundles: @age.appetite }.cost(@season()) + 20
  }

  if not @is_baked { return }
  if @ends_good_year() { @grow() }
  @coins = max(@coins, @least_purse())
  @day += 1
  @is_baked = false
}

// Overnight, the neighbors make a smaller purse up to this.
pub fn Bakery.least_purse(self) -> Int { 10 * @age.appetite }

fn Bakery.grow(edit self) {
  if @age.next() is some(grown) {
    @age = grown
    @meal = Meal { ..@meal, bundles: grown.appetite }
  } else {
    @is_legend = true
  }
}

pub fn Bakery.set_plan(edit self, plan: Plan) {
  claim succeeds
    == (not old @is_baked
      and every tray in plan.trays { @building.has(tray.space) and @recipes.has(tray.recipe) })
  claim if succeeds { identical(@plan, plan) }
  claim identical(self, Bakery { ..old self, plan: @plan })

  @check_is_morning()
  if not plan.fits(@building) or plan.trays.any(tray => not @recipes.has(tray.recipe)) {
    fail Refusal.not_available
  }

  @plan = plan
}

pub fn Bakery.set_meal(edit self, meal: Meal) {
  claim succeeds == (not old @is_baked and meal.bundles <= @age.appetite)
  claim if succeeds { @meal == meal }
  claim identical(self, Bakery { ..old self, meal: @meal })

  @check_is_morning()
  if meal.bundles > @age.appetite { fail Refusal.not_available }
  @meal = meal
}

pub fn Bakery.buy_sack(edit self, ingredient: Ingredient) {
  spec price = ingredient.sack_price(old @season())
  claim succeeds == (not old @is_baked and price <= old @coins)
  claim if succeeds { @coins == old @coins - price }
  claim if succeeds {
    every item: Ingredient {
      @pantry.stock(item) == old @pantry.stock(item) + if item == ingredient { 8 } else { 0 }
    }
  }

  claim identical(self, Bakery { ..old self, coins: @coins, pantry: @pantry })

  @pay(ingredient.sack_price(@season()))
  @pantry.add(ingredient, measures_in_sack)
}

pub fn Bakery.learn(edit self, recipe: Recipe) {
  claim succeeds
    == (not old @is_baked and not old @recipes.has(recipe) and recipe.fee <= old @coins)
  claim if succeeds {
    @coins == old @coins - recipe.fee and @recipes == old @recipes + [recipe]
  }

  claim identical(self, Bakery { ..old self, coins: @coins, recipes: @recipes })

  if @recipes.has(recipe) { fail Refusal.not_available }
  @pay(recipe.fee)
  @recipes.push(recipe)
}

pub fn Bakery.improve(edit self, part: Part) {
  spec offer = old @building.next_stage(part)
  claim succeeds == (not old @is_baked and offer is some(next) and next.price <= old @coins)
  claim if succeeds and offer is some(next) {
    @coins == old @coins - next.price and (old @building).improved(part) == @building
  }

  claim identical(self, Bakery { ..old self, coins: @coins, building: @building })

  stage = @building.next_stage(part) else fail Refusal.not_available
  improved = @building.improved(part) else fail Refusal.not_available
  @pay(stage.price)
  @building = improved
}

fn Bakery.pay(edit self, price: Int) {
  @check_is_morning()
  if price > @coins { fail Refusal.too_poor }
  @coins -= price
}

fn Bakery.check_is_morning(self) {
  if @is_baked { fail Refusal.already_baked }
}
