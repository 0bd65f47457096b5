// Works out a whole day's baking and selling. The preview shows this, and the bake pays by it.
import ./calendar { Season }
import ./heat { Curve, Oven, same_trays_same_curve }
import ./judging { Grade, Verdict, judge }
import ./market { Order, demand, order_for, surplus_percent }
import ./plan { Plan, Tray }
import ./recipes { Recipe }
import ./surplus { sells_best_first }

// A tray as it comes out of the oven.
data Baked { tray: Tray, verdict: Verdict }

pub data Sale { tray: Tray, verdict: Verdict, is_surplus: Bool, coins: Size }

// `sales` has an item for each of the plan's trays, in the same order. `delivered` counts the trays
// that suit the day's order.
pub data Forecast { curve: Curve, sales: List<Sale>, delivered: Int, tip: Size }

pub fn Forecast.takings(self) -> Int {
  // The day takes what its trays earn and the tip, and nothing else.
  claim result == @sales.map(sale => sale.coins).sum() + @tip

  @sales.sum(sale => sale.coins) + @tip
}

pub fn Forecast.trays_sold(self, recipe: Recipe) -> Int {
  @sales.count(sale => sale.tray.recipe == recipe and sale.coins > 0)
}

pub fn forecast(oven: Oven, plan: Plan) -> Forecast {
  claim result.curve == oven.curve(plan)
  claim result.sales.size == plan.trays.size
  claim every i, tray in plan.trays {
    result.sales[i].tray == tray
      and result.sales[i].verdict == judge(tray.recipe, result.curve.felt_by(tray))
  }

  claim every sale in result.sales {
    sale.coins <= sale.tray.recipe.price and (sale.coins == 0) == (sale.verdict.grade() == :ruined)
  }

  claim sells_best_first(result.sales, oven.season)

  // A tray gets its grade's share of the price, and 30% of that if it's surplus.
  claim every sale in result.sales {
    hundredths = sale.tray.recipe.price * sale.verdict.grade().pay
    sale.coins == if sale.is_surplus { hundredths * 3 / 1000 } else { hundredths / 100 }
  }

  // The tip is paid just if enough perfect trays of the right recipe are out in time.
  spec wanted = order_for(oven.age, oven.season)
  spec in_time = result.sales.count(
    sale => sale.tray.recipe == wanted.recipe
      and sale.tray.end <= wanted.due
      and sale.verdict.grade() == :perfect
  )
  claim result.tip == if in_time >= wanted.trays { wanted.tip } else { 0 }

  curve = oven.curve(plan)
  sales = sell_all(judge_all(plan.trays, curve), oven.season)

  order = order_for(oven.age, oven.season)
  delivered = sales.count(sale => suits(order, sale.tray, sale.verdict.grade()))
  Forecast { curve, sales, delivered, tip: if delivered >= order.trays { order.tip } else { 0 } }
}

fn judge_all(trays: [Tray], curve: Curve) -> List<Baked> {
  trays.map(tray => Baked { tray, verdict: judge(tray.recipe, curve.felt_by(tray)) })
}

fn sell_all(baked: [Baked], season: Season) -> List<Sale> {
  claim sells_best_first(result, season)

  baked.map(it => sell(it.tray, it.verdict, it.is_beyond_demand(baked, season)))
}

// A ruined tray isn't for sale, and ranks behind every tray that is, so it uses up no demand.
fn Baked.is_beyond_demand(self, all: [Baked], season: Season) -> Bool {
  @verdict.grade() != :ruined
    and all.count(other => other.tray.recipe == @tray.recipe and other.rank() < @rank())
      >= demand(@tray.recipe, season)
}

// The village buys the best trays first, then the sooner out, and then from the hearth upward. Two
// trays can't leave one space together, so there are no ties.
fn Baked.rank(self) -> (Int, Int, Int) {
  (-@verdict.grade().stars, @tray.end, @tray.space.above_hearth)
}

fn sell(tray: Tray, verdict: Verdict, is_surplus: Bool) -> Sale {
  Sale { tray, verdict, is_surplus, coins: coins_for(tray.recipe, verdict.grade(), is_surplus) }
}

pub fn coins_for(recipe: Recipe, grade: Grade, is_surplus: Bool) -> Int {
  percent = if is_surplus { surplus_percent } else { 100 }
  recipe.price * grade.pay * percent / 10_000
}

pub fn suits(order: Order, tray: Tray, grade: Grade) -> Bool {
  tray.recipe == order.recipe and tray.end <= order.due and grade == :perfect
}

// The same trays earn the same, one by one and in all, whatever order they were added in.
pub proof fn the_order_of_adding_never_matters(oven: Oven, plan: Plan, shuffled: Plan) {
  require is_permutation(plan.trays, shuffled.trays) and plan.propped == shuffled.propped

  spec day = forecast(oven, plan)
  spec shuffled_day = forecast(oven, shuffled)
  claim every sale in day.sales {
    every other in shuffled_day.sales {
      if sale.tray == other.tray { sale == other }
    }
  }

  claim day.takings() == shuffled_day.takings()

  same_trays_same_curve(oven, plan, shuffled)
  same_trays_same_sales(
    judge_all(plan.trays, day.curve),
    judge_all(shuffled.trays, day.curve),
    oven.season,
  )
  prove is_permutation(day.sales, shuffled_day.sales)
}

proof fn same_trays_same_sales(baked: [Baked], shuffled: [Baked], season: Season) {
  require is_permutation(baked, shuffled)
  claim is_permutation(sell_all(baked, season), sell_all(shuffled, season))

  map_same(
    shuffled,
    it => sell(it.tray, it.verdict, it.is_beyond_demand(baked, season)),
    it => sell(it.tray, it.verdict, it.is_beyond_demand(shuffled, season)),
  )
}
