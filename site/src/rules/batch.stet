// A batch is the trays that go in together. Each function here acts on the batch that `member` is
// in.
import ./calendar { quarters_in_day }
import ./plan { Plan, Tray, tray_at }

// The loft and the rafters make their own batches, apart from the oven's.
pub fn are_one_batch(a: Tray, b: Tray) -> Bool {
  claim result
    == (a.start == b.start and (a.space is :loft | :rafters) == (b.space is :loft | :rafters))

  a.start == b.start and a.space.is_in_loft == b.space.is_in_loft
}

// Adds `start` and `end` quarters to the times of each of its trays. Returns none unless all fit.
pub fn with_batch_shifted(plan: Plan, member: Tray, start: Int, end: Int) -> Plan? {
  claim (result is not none) == can_shift(plan, member, start, end)
  claim if result is some(shifted) { is_shifted(plan, shifted, member, start, end) }

  var trays = List<Tray>()
  for tray in plan.trays {
    if are_one_batch(tray, member) {
      trays.push(try tray_at(tray.recipe, tray.space, tray.start + start, tray.end + end))
    } else {
      trays.push(tray)
    }
  }

  plan.rearranged(trays)
}

// Repeats a shift as few times as will fit, so that the batch hops over any trays in its way.
pub fn with_batch_nudged(plan: Plan, member: Tray, start: Int, end: Int) -> Plan? {
  claim match result {
    some(nudged) => any steps in 1..=quarters_in_day {
      is_shifted(plan, nudged, member, start * steps, end * steps)
        and every fewer in 1..steps { not can_shift(plan, member, start * fewer, end * fewer) }
    }
    none => every steps in 1..=quarters_in_day {
      not can_shift(plan, member, start * steps, end * steps)
    }
  }

  for steps in 1..=quarters_in_day {
    if with_batch_shifted(plan, member, start * steps, end * steps) is some(nudged) {
      return nudged
    }
  }

  none
}

// The batch follows as `member` is slid or stretched to the times of `wanted`. Like a single tray,
// it stops at dusk and at a quarter's length. Returns none if another tray is in the way.
pub fn with_batch_dragged(plan: Plan, member: Tray, wanted: Tray) -> Plan? {
  claim if result is some(dragged) {
    any end in -quarters_in_day..=quarters_in_day {
      is_shifted(plan, dragged, member, if wanted.start == member.start { 0 } else { end }, end)
    }
  }

  ends = plan.trays.filter(tray => are_one_batch(tray, member)).map(tray => Int(tray.end))
  shift = min(wanted.end - member.end, quarters_in_day - try ends.max())
  if wanted.start != member.start { return with_batch_shifted(plan, member, shift, shift) }
  with_batch_shifted(plan, member, 0, max(shift, member.start + 1 - try ends.min()))
}

pub fn without_batch(plan: Plan, member: Tray) -> Plan {
  claim result.trays == plan.trays.filter(tray => not are_one_batch(tray, member))
  claim result.propped == plan.propped

  plan.without(tray => are_one_batch(tray, member))
}

// Each of the batch's trays would stay within the day, last a quarter or more, and meet no other.
spec fn can_shift(plan: Plan, member: Tray, start: Int, end: Int) -> Bool {
  every tray in plan.trays {
    if are_one_batch(tray, member) {
      0 <= tray.start + start < tray.end + end <= quarters_in_day and every other in plan.trays {
        if other.space == tray.space and not are_one_batch(other, member) {
          other.end <= tray.start + start or tray.end + end <= other.start
        }
      }
    }
  }
}

// The whole batch has shifted alike, each tray in its own space, and nothing else has changed.
spec fn is_shifted(was: Plan, now: Plan, member: Tray, start: Int, end: Int) -> Bool {
  now.propped == was.propped and now.trays.size == was.trays.size and every i, tray in was.trays {
    if are_one_batch(tray, member) {
      now.trays[i].recipe == tray.recipe
        and now.trays[i].space == tray.space
        and now.trays[i].start == tray.start + start
        and now.trays[i].end == tray.end + end
    } else {
      now.trays[i] == tray
    }
  }
}
