// Says which trays are surplus, as the forecast claims of its sales, and proves what follows.
import ./building { Space }
import ./calendar { Season }
import ./forecast { Sale, forecast }
import ./heat { Oven }
import ./market { demand }
import ./plan { Plan }
import ./recipes { Recipe }

// A tray is surplus just if it's fit to sell, and the trays that go before it meet the demand.
pub spec fn sells_best_first(sales: [Sale], season: Season) -> Bool {
  every sale in sales {
    recipe = sale.tray.recipe
    ahead = sales.count(other => is_offered(other, recipe) and goes_before(other, sale))
    sale.is_surplus == (is_offered(sale, recipe) and ahead >= demand(recipe, season))
  }
}

spec fn is_offered(sale: Sale, recipe: Recipe) -> Bool {
  sale.tray.recipe == recipe and sale.verdict.grade() != :ruined
}

spec fn goes_before(a: Sale, b: Sale) -> Bool {
  if a.verdict.grade() != b.verdict.grade() { return a.verdict.grade().pay > b.verdict.grade().pay }
  if a.tray.end != b.tray.end { return a.tray.end < b.tray.end }
  height(a.tray.space) < height(b.tray.space)
}

spec fn height(space: Space) -> Int {
  match space {
    :hearth => 0
    :low => 1
    :middle => 2
    :top => 3
    :loft => 4
    :rafters => 5
  }
}

// Of a recipe's unruined trays, exactly those beyond its demand are surplus, and none of them is
// better than one that isn't.
pub proof fn only_the_worst_are_surplus(oven: Oven, plan: Plan, sales: [Sale], recipe: Recipe) {
  require sales == forecast(oven, plan).sales

  spec offered = sales.filter(sale => is_offered(sale, recipe))
  claim offered.count(sale => sale.is_surplus) == max(offered.size - demand(recipe, oven.season), 0)
  claim every spare in offered {
    every bought in offered {
      if spare.is_surplus and not bought.is_surplus {
        spare.verdict.grade().pay <= bought.verdict.grade().pay
      }
    }
  }

  spec wanted = demand(recipe, oven.season)
  no_two_trays_tie(plan, sales)
  prove every sale in offered {
    sale.is_surplus == (ahead_of(offered, place, place(sale)) >= wanted)
  } by {
    surplus_goes_by_place(sales, oven.season, recipe, sale)
  }

  count_same(
    offered,
    sale => sale.is_surplus,
    sale => place(sale) < place_limit and ahead_of(offered, place, place(sale)) >= wanted,
  )
  all_but_the_first_wait(offered, place, wanted, place_limit)
  prove ahead_of(offered, place, place_limit) == offered.size
  prove every a in offered {
    every b in offered {
      if place(a) <= place(b) {
        ahead_of(offered, place, place(a)) <= ahead_of(offered, place, place(b))
      }
    }
  }
}

const place_limit = 4000

// Numbers the places in the queue, so that a proof can go through them in turn.
spec fn place(sale: Sale) -> Int {
  claim 0 <= result < place_limit

  Int(sale.verdict.grade()) * 1000 + sale.tray.end * 10 + height(sale.tray.space)
}

proof fn no_two_trays_tie(plan: Plan, sales: [Sale]) {
  require sales.size == plan.trays.size and every i, tray in plan.trays { sales[i].tray == tray }
  claim sales.all_distinct(place)
}

proof fn surplus_goes_by_place(sales: [Sale], season: Season, recipe: Recipe, sale: Sale) {
  require sells_best_first(sales, season) and sales.has(sale) and is_offered(sale, recipe)

  spec offered = sales.filter(other => is_offered(other, recipe))
  claim sale.is_surplus == (ahead_of(offered, place, place(sale)) >= demand(recipe, season))

  count_same(
    sales,
    other => is_offered(other, recipe) and goes_before(other, sale),
    other => is_offered(other, recipe) and place(other) < place(sale),
  )
}

spec fn ahead_of<T: Exact>(queue: [T], key: fn(T) -> Int, limit: Int) -> Int {
  queue.count(it => key(it) < limit)
}

// In a queue with no ties, all but the first `wanted` have that many ahead of them. This shows it
// of the places below `limit`.
proof fn all_but_the_first_wait<T: Exact>(queue: [T], key: fn(T) -> Int, wanted: Int, limit: Size) {
  require queue.all_distinct(key) and wanted >= 0 and every it in queue { key(it) >= 0 }
  claim queue.count(it => key(it) < limit and ahead_of(queue, key, key(it)) >= wanted)
    == max(ahead_of(queue, key, limit) - wanted, 0)

  if limit > 0 {
    spec last = limit - 1
    spec there = queue.count(it => key(it) == last)
    all_but_the_first_wait(queue, key, wanted, last)

    // Each place adds one more to the queue, or nobody.
    prove there <= 1
    prove ahead_of(queue, key, limit) == ahead_of(queue, key, last) + there
  }
}
