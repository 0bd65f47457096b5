// Finds Refit's best move for one tray, or for a set of twins.
import ./building { Space }
import ./calendar { Time, quarters_in_day }
import ./forecast { Forecast, forecast }
import ./heat { Oven }
import ./plan { Plan, Tray }

// `spaces` has one for each tray that moves, from the lowest up.
data Move { start: Time, end: Time, spaces: List<Space> } where start < end

// Returns the plan after the move with the highest takings, or none if no move raises them.
pub fn after_best_move(oven: Oven, plan: Plan, twins: [Tray]) -> Plan? {
  movers = twins.sorted_by(tray => -Int(tray.space))
  others = plan.trays.filter(tray => not movers.has(tray))
  today = forecast(oven, plan)
  var best: Plan? = none, most = today.takings()
  for start in 0..quarters_in_day {
    for end in start + 1..=quarters_in_day {
      for is_in_loft in [false, true] {
        // Spaces in one part of the building all earn the same, so only the lowest are tried.
        free = oven.building.spaces().reversed().filter(space => space.is_in_loft == is_in_loft
          and others.all(it => it.space != space or it.end <= start or end <= it.start))
        if free.size < movers.size { continue }
        moved = after_move(plan, movers, Move { start, end, spaces: free[..movers.size] })
        day = forecast(oven, moved)
        if day.takings() > most and not ruins_any(today, day, movers) {
          best = moved
          most = day.takings()
        }
      }
    }
  }

  best
}

fn after_move(plan: Plan, movers: [Tray], move: Move) -> Plan {
  trays = plan.trays.map(tray => match movers.find(tray) {
    some(i) => Tray { ..tray, space: move.spaces[i], start: move.start, end: move.end }
    none => tray
  })

  plan.rearranged(trays) else panic("a move's space isn't free")
}

fn ruins_any(before: Forecast, after: Forecast, movers: [Tray]) -> Bool {
  for i, was in before.sales {
    if was.verdict.grade() == :ruined and not movers.has(was.tray) { continue }
    if after.sales[i].verdict.grade() == :ruined { return true }
  }

  false
}
