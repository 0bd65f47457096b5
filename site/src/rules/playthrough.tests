// Plays whole games, to check that the goals are in reach and that the bakery has to grow.
import ./bakery { Bakery }
import ./building { Building, Part }
import ./calendar { Season, quarters_in_day }
import ./forecast { forecast }
import ./heat { Oven }
import ./market { order_for }
import ./placing { find_place }
import ./plan { Plan }
import ./recipes { Recipe }
import ./salamander { Age, Fuel, Meal }

type Purchase = build(Part) | learn(Recipe)

const shopping_list: List<Purchase> = [
  :learn(:honey_buns), :build(:walls), :build(:door), :learn(:flame_tart), :build(:shelves),
  :learn(:meringues), :learn(:pretzels), :build(:loft), :learn(:cheesecake), :build(:walls),
  :learn(:ember_naan), :build(:cupboard), :learn(:phoenix_cake), :learn(:dragon_glass),
  :build(:loft), :build(:walls), :build(:shelves), :build(:door), :build(:walls),
]

// Plans as someone would who only presses each recipe's Add button, for as long as that pays.
fn plan_simply(edit bakery: Bakery) {
  bakery.set_plan(Plan())
  for recipe in Recipe.all.filter(it => bakery.recipes.has(it)) {
    add_while_it_pays(edit bakery, recipe)
  }
}

fn add_while_it_pays(edit bakery: Bakery, recipe: Recipe) {
  while find_place(bakery.oven(), bakery.plan, recipe) is some(tray) {
    var plan = copy bakery.plan, trial = bakery
    expect plan.add(tray)
    trial.set_plan(plan)
    if profit(trial) <= profit(bakery) + recipe.price / 4 or trial.costs() > trial.coins { return }
    bakery = trial
  }
}

// Also props the door open once the hottest recipes are out, to reach the cooler ones by dusk.
fn plan_with_door(edit bakery: Bakery) {
  bakery.set_plan(Plan())
  for recipe in Recipe.all {
    var plan = copy bakery.plan
    last_out = plan.trays.filter(it => not it.space.is_in_loft).map(it => it.end).max() else 0
    for time in last_out..quarters_in_day {
      if bakery.oven().curve(plan).before(time) <= recipe.high + 10 { break }
      if not plan.propped.has(time) { plan.toggle_door(time) }
    }

    bakery.set_plan(plan)
    add_while_it_pays(edit bakery, recipe)
  }
}

// Tries both ways of planning with each fuel.
fn best_morning(bakery: Bakery) -> Bakery {
  var best = bakery
  for fuel in Fuel.all {
    var trial = bakery
    trial.set_meal(Meal { fuel, bundles: bakery.age.appetite })
    plan_simply(edit trial)
    if profit(trial) > profit(best) { best = trial }
    plan_with_door(edit trial)
    if profit(trial) > profit(best) { best = trial }
  }

  best
}

fn profit(bakery: Bakery) -> Int { bakery.preview().takings() - bakery.costs() }

// Returns the bakery on the morning after that many days, with its plan made.
pub fn play(days: Int, purchases: [Purchase] = shopping_list) -> Bakery {
  var bakery = Bakery(), bought = 0
  plan_simply(edit bakery)
  for _ in 0..days {
    bakery.bake()
    bakery.sleep()
    while purchases.get(bought) is some(purchase) {
      var trial = bakery
      buy(edit trial, purchase) catch _ { break }
      if trial.coins < trial.costs() + 20 { break }
      bakery = trial
      bought += 1
    }

    plan_simply(edit bakery)
  }

  bakery
}

fn buy(edit bakery: Bakery, purchase: Purchase) {
  match purchase {
    :build(part) => bakery.improve(part)
    :learn(recipe) => bakery.learn(recipe)
  }
}

test "a bakery that never grows stalls in its second year" {
  expect play(12, purchases: []).age == :kindler
}

test "simple plans raise the salamander, and the last goal takes more care" {
  set_time_limit(120s)
  var simple = play(16), careful = copy simple
  expect simple.age == :old_inferno
  for _ in Season.all {
    plan_simply(edit simple)
    simple.bake()
    simple.sleep()
    careful = best_morning(careful)
    careful.bake()
    careful.sleep()
  }

  expect careful.is_legend and not simple.is_legend
}

fn fills_order(oven: Oven) -> Bool {
  order = order_for(oven.age, oven.season)
  var plan = Plan()
  for _ in 0..order.trays {
    if find_place(oven, plan, order.recipe) is some(tray) { expect plan.add(tray) }
  }

  forecast(oven, plan).tip == order.tip
}

test "every order can be filled, with the right meal and a building that has kept up" {
  (age, season) = (each(Age.all), each(Season.all))
  building = Building { walls: Int(age), shelves: (Int(age) + 1) / 2, loft: Int(age) / 2 }
  meals = List.filled_by(age.appetite, less => Meal { fuel: :oak, bundles: age.appetite - less })
  expect meals.any(meal => fills_order(Oven { building, age, meal, season }))
}
