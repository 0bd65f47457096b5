// A plan says which trays go where and when, and when the door is propped open.
import json { Json }
import ./building { Building, Space }
import ./calendar { Time, quarters_in_day }
import ./ingredients { Ingredient }
import ./recipes { Recipe }

// A tray goes in at `start`, and comes out at `end`, when another can take its place.
pub data Tray { recipe: Recipe, space: Space, start: Time, end: Time } where start < end

// Returns none unless the tray would spend some time in the oven, all of it between dawn and dusk.
pub fn tray_at(recipe: Recipe, space: Space, start: Int, end: Int) -> Tray? {
  claim (result is not none) == (0 <= start < end <= quarters_in_day)
  claim if result is some(tray) {
    tray.recipe == recipe and tray.space == space and tray.start == start and tray.end == end
  }

  if start >= end { return none }
  Tray { recipe, space, start: try Time.of(start), end: try Time.of(end) }
}

pub fn Tray.is_inside(self, time: Int) -> Bool { @start <= time < @end }

pub fn are_apart(a: Tray, b: Tray) -> Bool {
  // Two trays clash just if they share a space, and both are in it once the later one has gone in.
  spec later = max(a.start, b.start)
  claim result != (a.space == b.space and a.is_inside(later) and b.is_inside(later))

  a.space != b.space or a.end <= b.start or b.end <= a.start
}

pub type Plan { pub readonly trays: List<Tray>, pub readonly propped: List<Time> }
  // allow(slow-guard): A day has room for only a few hundred trays.
  claim every i, a in @trays {
    every j, b in @trays { i == j or are_apart(a, b) }
  }

pub Plan is Json

pub fn Plan.new() -> Plan { Plan { trays: [], propped: [] } }

// Returns false if another tray is in the way.
pub fn Plan.add(edit self, tray: Tray) -> Bool {
  claim result == every other in old @trays { are_apart(other, tray) }
  claim if result { @trays == old @trays + [tray] } else { identical(self, old self) }
  claim @propped == old @propped

  if not @trays.all(other => are_apart(other, tray)) { return false }
  @trays.push(tray)
  true
}

// Puts `tray` in place of the one at `index`. Returns false if another tray is in the way.
pub fn Plan.move(edit self, index: Size, tray: Tray) -> Bool {
  require index < @trays.size
  claim result == every i, other in old @trays { i == index or are_apart(other, tray) }
  claim @trays.size == old @trays.size and @propped == old @propped
  claim if result { @trays[index] == tray } else { identical(self, old self) }
  claim every i, other in old @trays { i == index or @trays[i] == other }

  for i, other in @trays {
    if i != index and not are_apart(other, tray) { return false }
  }

  @trays[index] = tray
  true
}

// Moves several trays at once. `trays` has an item for each of the plan's own, whether or not it
// moves. Returns none if any two would be in each other's way.
pub fn Plan.rearranged(self, trays: [Tray]) -> Plan? {
  require trays.size == @trays.size
  claim (result is not none) == every i, a in trays {
    every j, b in trays { i == j or are_apart(a, b) }
  }

  claim if result is some(plan) { plan.trays == trays and plan.propped == @propped }

  for i, tray in trays {
    invariant every done in 0..i {
      trays[done] == @trays[done]
        or every j, other in trays { done == j or are_apart(trays[done], other) }
    }

    if tray == @trays[i] { continue }
    for j, other in trays {
      if i != j and not are_apart(tray, other) { return none }
    }
  }

  Plan { trays, propped: copy @propped }
}

// The same plan, with its trays listed as they go in, and then from the hearth upward.
pub fn Plan.in_order(self) -> Plan {
  claim is_permutation(result.trays, @trays) and result.propped == @propped

  Plan { trays: @trays.sorted_by(tray => (tray.start, tray.space.above_hearth)), propped: @propped }
}

// No two trays go into one space together, so there's only one such order.
pub proof fn same_trays_same_order(plan: Plan, shuffled: Plan) {
  require is_permutation(plan.trays, shuffled.trays) and plan.propped == shuffled.propped
  claim plan.in_order() == shuffled.in_order()

  permutation_sorted(
    plan.in_order().trays,
    shuffled.in_order().trays,
    (a, b) => (a.start, a.space.above_hearth) < (b.start, b.space.above_hearth),
  )
}

pub fn Plan.remove(edit self, index: Size) {
  require index < @trays.size
  claim @trays == (old @trays)[..index] + (old @trays)[index + 1..]
  claim @propped == old @propped

  _ = @trays.remove(index)
}

pub fn Plan.without(self, is_removed: pure fn(Tray) -> Bool) -> Plan {
  claim result.trays == @trays.filter(tray => not is_removed(tray)) and result.propped == @propped

  Plan { trays: @trays.filter(tray => not is_removed(tray)), propped: copy @propped }
}

pub fn Plan.is_propped(self, time: Int) -> Bool { @propped.any(it => it == time) }

// Props the door open for the quarter that begins at `time`, or shuts it again.
pub fn Plan.toggle_door(edit self, time: Time) {
  claim @is_propped(time) != old @is_propped(time)
  claim every other: Time {
    other == time or @is_propped(other) == old @is_propped(other)
  }

  claim @trays == old @trays

  if @propped.has(time) { @propped.retain(other => other != time) } else { @propped.push(time) }
}

// All the trays that go in or come out at one time share a single opening of the door. The loft has
// a ladder of its own.
pub fn Plan.opens_door(self, time: Int) -> Bool {
  @trays.any(tray => not tray.space.is_in_loft and (tray.start == time or tray.end == time))
}

pub fn Plan.needs(self, building: Building, ingredient: Ingredient) -> Int {
  // It's what the trays' recipes add up to, or with the scales three quarters of that, rounded up.
  spec listed = @trays.sum(tray => tray.recipe.measures(ingredient))
  claim if building.scales == 0 { result == listed } else { 0 <= 4 * result - 3 * listed < 4 }

  // No tray is ever baked without one of its ingredients.
  claim every tray in @trays {
    if tray.recipe.measures(ingredient) > 0 { result > 0 }
  }

  building.measures_needed(@trays.sum(tray => tray.recipe.measures(ingredient)))
}

pub fn Plan.fits(self, building: Building) -> Bool { @trays.all(tray => building.has(tray.space)) }

// At no moment are there more trays inside than the building has spaces.
pub proof fn trays_never_exceed_spaces(plan: Plan, building: Building, time: Int) {
  require plan.fits(building)
  claim plan.trays.count(tray => tray.is_inside(time)) <= 2 + building.shelves + building.loft

  one_tray_to_a_space(plan.trays, time)
}

spec fn taken(trays: [Tray], space: Space, time: Int) -> Int {
  if trays.any(tray => tray.space == space and tray.is_inside(time)) { 1 } else { 0 }
}

proof fn one_tray_to_a_space(trays: [Tray], time: Int) {
  require every i, a in trays {
    every j, b in trays { i == j or are_apart(a, b) }
  }

  claim trays.count(tray => tray.is_inside(time))
    <= taken(trays, :rafters, time)
      + taken(trays, :loft, time)
      + taken(trays, :top, time)
      + taken(trays, :middle, time)
      + taken(trays, :low, time)
      + taken(trays, :hearth, time)

  if trays.size > 0 { one_tray_to_a_space(trays[..trays.size - 1], time) }
}
