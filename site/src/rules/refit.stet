// Refit moves a plan's trays to suit today's heat, in rounds that give each tray a turn.
import ./batch { are_one_batch }
import ./forecast { Forecast, forecast }
import ./heat { Oven }
import ./moves { after_best_move, grade_of }
import ./plan { Plan, Tray, same_trays_same_order }

// Each round works on a sorted copy, so nothing in it can depend on the order of adding. Each tray
// keeps its position in the plan's own list.
pub fn refit(oven: Oven, plan: Plan) -> Plan {
  claim result == plan or is_better(forecast(oven, plan), forecast(oven, result))
  claim result.propped == plan.propped

  // It's the plan after some number of rounds, and one more would move nothing.
  claim any rounds: Rounds {
    after_rounds(oven, plan.in_order(), rounds.count) == result.in_order()
  }

  claim after_round(oven, result.in_order()) is none
  claim if after_round(oven, plan.in_order()) is none { result == plan }

  var fitted = copy plan, day = forecast(oven, plan)
  spec first_day = day
  spec var rounds = Rounds { count: 0 }
  loop {
    invariant fitted.propped == plan.propped and day == forecast(oven, fitted)
    invariant (fitted == plan and day == first_day) or is_better(first_day, day)
    invariant if after_round(oven, plan.in_order()) is none { fitted == plan }
    invariant rounds.count >= 0
      and after_rounds(oven, plan.in_order(), rounds.count) == fitted.in_order()

    queue = fitted.in_order()
    moved = after_round(oven, queue) else return fitted
    fitted = following(fitted, queue, moved)
    next_day = forecast(oven, fitted)
    check_is_better(day, next_day)
    day = next_day
    proof same_trays_same_order(fitted, moved)
    spec rounds = Rounds { count: rounds.count + 1 }
  }
}

// The search doesn't use the forecast, so a slip in it is stopped here, before it costs anything.
fn check_is_better(was: Forecast, now: Forecast) {
  require now.sales.size == was.sales.size
  claim is_better(was, now)

  if now.takings() <= was.takings() { panic("a round doesn't raise the takings") }
  for i, sale in now.sales {
    before = was.sales[i]
    if sale.tray.recipe != before.tray.recipe { panic("a round changes a recipe") }
    if sale.verdict.grade() == :ruined and before.verdict.grade() != :ruined {
      panic("a round ruins a tray")
    }
  }
}

// The day takes more from the same trays, and any that's ruined was ruined already.
spec fn is_better(was: Forecast, now: Forecast) -> Bool {
  now.sales.sum(sale => sale.coins) + now.tip > was.sales.sum(sale => sale.coins) + was.tip
    and now.sales.size == was.sales.size
    and every i, sale in now.sales {
      sale.tray.recipe == was.sales[i].tray.recipe
        and if sale.verdict.grade() == :ruined { was.sales[i].verdict.grade() == :ruined }
    }
}

// Returns none if nothing moves.
fn after_round(oven: Oven, queue: Plan) -> Plan? {
  claim if result is some(moved) { moved.propped == queue.propped }

  var fitted = copy queue
  for index in 0..queue.trays.size {
    if take_turn(oven, fitted, index) is some(moved) { fitted = moved }
  }

  if fitted == queue { none } else { fitted }
}

// Puts each of the plan's trays where its copy in the queue has moved to.
fn following(plan: Plan, queue: Plan, moved: Plan) -> Plan {
  proved require is_permutation(queue.trays, plan.trays)
  require moved.trays.size == queue.trays.size
  claim is_permutation(result.trays, moved.trays) and result.propped == plan.propped

  trays = plan.trays.map(tray => new_place(tray, queue, moved))
  prove queue.trays.map(tray => new_place(tray, queue, moved)) == moved.trays
  plan.rearranged(trays) else panic("two trays share a space")
}

fn new_place(tray: Tray, queue: Plan, moved: Plan) -> Tray {
  moved.trays[queue.trays.find(tray) else panic("a tray is lost")]
}

// Returns none if nothing moves.
fn take_turn(oven: Oven, plan: Plan, index: Size) -> Plan? {
  claim if result is some(moved) { moved.propped == plan.propped }

  tray = plan.trays[index]
  if grade_of(tray, oven.curve(plan)) == :perfect { return none }

  twins = plan.trays.filter(
    it => are_one_batch(it, tray) and it.recipe == tray.recipe and it.end == tray.end
  )
  if twins.size > 1 and after_best_move(oven, plan, twins) is some(moved) { return moved }
  after_best_move(oven, plan, [tray])
}

// A tray that has moved and come back isn't counted.
pub fn trays_moved(was: Plan, now: Plan) -> Int {
  require now.trays.size == was.trays.size
  claim (result == 0) == (now.trays == was.trays)

  var moved = 0
  for i, tray in was.trays {
    if now.trays[i] != tray { moved += 1 }
  }

  moved
}

spec data Rounds { count: Int }

// The sorted plan after that many rounds, of which the last few may move nothing.
spec fn after_rounds(oven: Oven, queue: Plan, count: Int) -> Plan {
  if count <= 0 { return queue }
  before = after_rounds(oven, queue, count - 1)
  if after_round(oven, before) is some(moved) { moved.in_order() } else { before }
}

pub proof fn a_second_refit_changes_nothing(oven: Oven, plan: Plan) {
  claim if refit(oven, plan) returns fitted {
    if refit(oven, fitted) returns again { again == fitted }
  }
}

pub proof fn the_same_trays_refit_alike(oven: Oven, plan: Plan, shuffled: Plan) {
  require is_permutation(plan.trays, shuffled.trays) and plan.propped == shuffled.propped
  claim if refit(oven, plan) returns fitted {
    if refit(oven, shuffled) returns other { fitted.in_order() == other.in_order() }
  }

  same_trays_same_order(plan, shuffled)
  spec queue = plan.in_order()
  prove every a: Rounds {
    every b: Rounds {
      if is_settled(oven, queue, a.count) and is_settled(oven, queue, b.count) {
        after_rounds(oven, queue, a.count) == after_rounds(oven, queue, b.count)
      }
    }
  } by {
    once_settled_it_stays(oven, queue, min(a.count, b.count), max(a.count, b.count))
  }
}

spec fn is_settled(oven: Oven, queue: Plan, count: Int) -> Bool {
  after_round(oven, after_rounds(oven, queue, count)) is none
}

proof fn once_settled_it_stays(oven: Oven, queue: Plan, count: Int, more: Int) {
  require count <= more and is_settled(oven, queue, count)
  claim after_rounds(oven, queue, more) == after_rounds(oven, queue, count)
  decreases more - count

  if more > count { once_settled_it_stays(oven, queue, count, more - 1) }
}
