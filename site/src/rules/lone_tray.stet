// How far a tray can be moved by itself. batch.stet has the same limits for a whole batch.
import ./building { Building, Space }
import ./calendar { quarters_in_day }
import ./plan { Plan, Tray, tray_at }

// Each column says how far the nudge shifts that part of a tray. Rows are counted from the top.
pub table Nudge | label: Str     | start: Int | end: Int | row: Int {
  earlier       | "Earlier"      | -1         | -1       | 0
  later         | "Later"        | 1          | 1        | 0
  up            | "Up a shelf"   | 0          | 0        | -1
  down          | "Down a shelf" | 0          | 0        | 1
  shorter       | "Shorter"      | 0          | -1       | 0
  longer        | "Longer"       | 0          | 1        | 0
}

// Puts `tray` in place of the one at `index`. Returns none if another is in the way.
pub fn with_tray_at(plan: Plan, index: Size, tray: Tray) -> Plan? {
  var moved = plan
  if moved.move(index, tray) { moved } else { none }
}

// A tray hops over any that are in its way, so that the keys can reach every free place.
pub fn with_tray_nudged(plan: Plan, building: Building, index: Size, nudge: Nudge) -> Plan? {
  tray = try plan.trays.get(index)
  spaces = building.spaces()
  row = try spaces.find(tray.space)
  for steps in 1..=quarters_in_day {
    space = try spaces.get(row + nudge.row * steps)
    (start, end) = (tray.start + nudge.start * steps, tray.end + nudge.end * steps)
    hopped = try tray_at(tray.recipe, space, start, end)
    if with_tray_at(plan, index, hopped) is some(nudged) { return nudged }
  }

  none
}

// A tray that's dragged by its body keeps its length, and stops at dawn and at dusk.
pub fn slid(tray: Tray, quarters: Int, space: Space) -> Tray {
  shift = quarters.clamp(-tray.start, quarters_in_day - tray.end)
  Tray { ..tray, space, start: tray.start + shift, end: tray.end + shift }
}

// One that's dragged by its end stops at dusk, and at a quarter's length.
pub fn stretched(tray: Tray, quarters: Int) -> Tray {
  Tray { ..tray, end: (tray.end + quarters).clamp(tray.start + 1, quarters_in_day) }
}
