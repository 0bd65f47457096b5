// What one save may do to the bakery, whichever handler makes it. app.stet claims this of the page.
import ./bakery { Bakery, Refusal }
import ./building { Part }
import ./ingredients { Ingredient }
import ./recipes { Recipe }

pub spec fn is_fair_turn(was: Bakery, now: Bakery) -> Bool {
  match (was.is_baked, now.is_baked) {
    (false, false) => is_same_day(was, now) and bakes_nothing(was, now)
    (false, true) => is_same_day(was, now) and bakes_once(was, now)
    (true, true) => now == was
    (true, false) => is_next_day(was, now) and bakes_nothing(was, now)
  }
}

spec fn is_same_day(was: Bakery, now: Bakery) -> Bool { now.day == was.day and now.age == was.age }

spec fn is_next_day(was: Bakery, now: Bakery) -> Bool {
  now.day == was.day + 1
    and now.age == if was.ends_good_year() { was.age.next() else was.age } else { was.age }
}

spec fn bakes_nothing(was: Bakery, now: Bakery) -> Bool {
  now.ledger == was.ledger
    and every item: Ingredient { now.pantry.stock(item) >= was.pantry.stock(item) }
}

spec fn bakes_once(was: Bakery, now: Bakery) -> Bool {
  line = now.ledger.last() else return false
  now.plan == was.plan
    and now.oven() == was.oven()
    and now.ledger == was.ledger + [line]
    and line.day == was.day
    and line.takings == was.preview().takings()
    and line.costs == was.costs()
    and now.coins == was.coins + line.takings - line.costs
    and every item: Ingredient {
      now.pantry.stock(item) == max(was.pantry.stock(item) - was.plan.needs(was.building, item), 0)
    }
}

// No recipe, stage of building or legend is ever lost.
pub spec fn keeps_what_was_won(was: Bakery, now: Bakery) -> Bool {
  (now.is_legend or not was.is_legend)
    and every recipe: Recipe { now.recipes.has(recipe) or not was.recipes.has(recipe) }
    and every part: Part { now.building.level(part) >= was.building.level(part) }
}

// Coins come only from a bake, or overnight from the neighbors.
pub spec fn mints_nothing(was: Bakery, now: Bakery) -> Bool {
  match (was.is_baked, now.is_baked) {
    (false, true) => now.coins <= was.coins + was.preview().takings()
    (true, false) => now.coins <= max(was.coins, 10 * now.age.appetite)
    else => now.coins <= was.coins
  }
}

pub fn replace_if_unchanged(edit newest: Bakery, seen: Bakery, changed: Bakery) {
  claim succeeds == (old newest == seen)
  claim if succeeds { identical(newest, changed) } else { identical(newest, old newest) }

  if newest != seen { fail Refusal.out_of_date }
  newest = changed
}
