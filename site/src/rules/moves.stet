// Finds Refit's best move for one tray, or for a set of twins. There are too many moves to forecast
// each one, so this tallies only those that leave the moved trays unruined.
import ./building { Space }
import ./calendar { quarters_in_day }
import ./forecast { forecast }
import ./heat { Cooling, Curve, Oven }
import ./judging { Grade, judge }
import ./plan { Plan, Tray, are_apart }
import ./recipes { Recipe }
import ./tally { Tally }

// `trays` has the new place of each tray that moves, from the lowest up.
data Move { trays: List<Tray>, takings: Int }

// Returns the plan after the move with the highest takings, or none if no move raises them.
pub fn after_best_move(oven: Oven, plan: Plan, twins: [Tray]) -> Plan? {
  movers = twins.sorted_by(tray => tray.space.above_hearth)
  move = try Search(oven, plan, movers).best_move()
  if move.takings <= forecast(oven, plan).takings() { return none }

  trays = plan.trays.map(tray => match movers.find(tray) {
    some(i) => move.trays[i]
    none => tray
  })

  plan.rearranged(trays) else panic("a move's space isn't free")
}

// A tray that isn't moving.
data Bystander { tray: Tray, was_ruined: Bool }

// The day without the trays that are moving, which are `count` trays of `recipe`.
type Search { oven: Oven, recipe: Recipe, count: Size, cooling: Cooling, others: List<Bystander> }

fn Search.new(oven: Oven, plan: Plan, movers: [Tray]) -> Search {
  rest = plan.without(tray => movers.has(tray))
  curve = oven.curve(plan)
  Search {
    oven,
    recipe: movers[0].recipe,
    count: movers.size,
    cooling: Cooling(oven, rest),
    others: rest.trays.map(tray => Bystander {
      tray,
      was_ruined: grade_of(tray, curve) == :ruined,
    }),
  }
}

pub fn grade_of(tray: Tray, curve: Curve) -> Grade {
  judge(tray.recipe, curve.felt_by(tray)).grade()
}

// Returns none if every move would ruin a tray.
fn Search.best_move(self) -> Move? {
  var moves = List<Move>()
  for is_in_loft in [false, true] {
    spaces = @oven.building.spaces_upward().filter(space => space.is_in_loft == is_in_loft)
    if spaces.size < @count { continue }
    for start in 0..quarters_in_day { moves.append(@moves_from(start, spaces)) }
  }

  moves.min_by(
    it => (-it.takings, it.trays[0].start, it.trays[0].end, it.trays[0].space.above_hearth)
  )
}

// The moves that ruin nothing and go in at `start`. The `spaces` are all in the oven or all above
// it, so any of them would earn the same, and each move has just the lowest that are free.
fn Search.moves_from(self, start: Int, spaces: [Space]) -> List<Move> {
  var moves = List<Move>()
  till_dusk = Tray { recipe: @recipe, space: spaces[0], start, end: quarters_in_day }

  // Taking a tray out can't change the heat that it has already felt, so one curve judges every
  // end.
  felt = @cooling.curve_with(till_dusk, @count).felt_by(till_dusk)
  for end in start + 1..=quarters_in_day {
    verdict = judge(@recipe, felt[..end - start])
    if verdict.is_past_saving() { break }
    if verdict.grade() == :ruined { continue }
    free = spaces
      .map(space => Tray { ..till_dusk, space, end })
      .filter(tray => @others.all(it => are_apart(it.tray, tray)))
    if free.size < @count { break }
    trays = free[..@count]
    if @takings_with(trays, verdict.grade()) is some(takings) {
      moves.push(Move { trays, takings })
    }
  }

  moves
}

// Returns none if these trays would ruin one that wasn't ruined already.
fn Search.takings_with(self, trays: [Tray], grade: Grade) -> Int? {
  curve = @cooling.curve_with(trays[0], @count)
  var tally = Tally(@oven)
  for tray in trays { tally.add(tray, grade) }
  for other in @others {
    other_grade = grade_of(other.tray, curve)
    if other_grade == :ruined and not other.was_ruined { return none }
    tally.add(other.tray, other_grade)
  }

  tally.takings()
}
