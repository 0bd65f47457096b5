// Refit moves a plan's trays to suit today's heat, in rounds that give each tray a turn.
import ./batch { are_one_batch }
import ./heat { Oven }
import ./moves { after_best_move, grade_of }
import ./plan { Plan }

// Each tray keeps its position in the plan's list.
pub fn refit(oven: Oven, plan: Plan) -> Plan {
  var fitted = copy plan
  loop {
    next = after_round(oven, fitted)
    if next == fitted { return fitted }
    fitted = next
  }
}

// The turns are taken on a sorted copy, so nothing in them can depend on the order of adding.
fn after_round(oven: Oven, plan: Plan) -> Plan {
  queue = plan.in_order()
  var fitted = copy queue
  for index in 0..queue.trays.size {
    if take_turn(oven, fitted, index) is some(moved) { fitted = moved }
  }

  trays = plan.trays.map(tray => fitted.trays[queue.trays.find(tray) else panic("a tray is lost")])
  plan.rearranged(trays) else panic("two trays share a space")
}

// Returns none if nothing moves.
fn take_turn(oven: Oven, plan: Plan, index: Size) -> Plan? {
  tray = plan.trays[index]
  if grade_of(tray, oven.curve(plan)) == :perfect { return none }

  twins = plan.trays.filter(
    it => are_one_batch(it, tray) and it.recipe == tray.recipe and it.end == tray.end
  )
  if twins.size > 1 and after_best_move(oven, plan, twins) is some(moved) { return moved }
  after_best_move(oven, plan, [tray])
}

// A tray that has moved and come back isn't counted.
pub fn trays_moved(was: Plan, now: Plan) -> Int {
  require now.trays.size == was.trays.size
  claim (result == 0) == (now.trays == was.trays)

  var moved = 0
  for i, tray in was.trays {
    if now.trays[i] != tray { moved += 1 }
  }

  moved
}
