// A drag, from the press on a tray until the pointer is lifted. `drop` is the only end that changes
// the plan. `call_off` and `reset` both leave it as it was.
import ../rules/building { Space }
import ../rules/lone_tray { slid, stretched }
import ../rules/plan { Plan, Tray }
import ./game
import ./planner

// A tray as it was when a pointer took hold of it, by its body or by its end. `x` and `y` are where
// the pointer was in the window, and `depth` is how far that was below the top of the shelves.
pub data Grip { index: Size, tray: Tray, pointer: Int, x: F64, y: F64, depth: F64, is_by_end: Bool }

type Drag =
  | idle
  // The draft is the plan that dropping the tray would make.
  | moving(grip: Grip, draft: Plan)
  // The pointer is still down, but it no longer moves anything.
  | called_off(grip: Grip)
  // The pointer has been lifted, and the tray isn't where it was pressed.
  | moved_away

var drag = Drag.idle

pub live draft: Plan? = if @drag is :moving(_, plan) { plan } else { none }
pub live has_moved_away = @drag is :moved_away

// A drag only moves trays, and never adds one, loses one or turns it into another.
tested claim if @draft is some(plan) {
  plan.trays.map(it => it.recipe) == game.bakery.plan.trays.map(it => it.recipe)
}

// Returns none unless this pointer is down on a tray.
pub fn grip_of(pointer: Int) -> Grip? {
  match @drag {
    :moving(grip, _) | :called_off(grip) if grip.pointer == pointer => grip
    else => none
  }
}

pub fn begin(grip: Grip) { @drag = :moving(grip, game.bakery.plan) }

// `quarters` is how far the pointer is from where it was pressed. Where another tray is in the way,
// the dragged tray or batch waits in the last place that it fitted.
pub fn move(quarters: Int, space: Space) {
  :moving(grip, _) = @drag else return
  if planner.selected != grip.index { return }
  wanted = if grip.is_by_end {
    stretched(grip.tray, quarters)
  } else {
    slid(grip.tray, quarters, space)
  }

  if planner.dragged(wanted) is some(plan) { @drag = :moving(grip, plan) }
}

pub fn drop() {
  if @draft is some(plan) { planner.commit(plan) }
}

// The pointer has been lifted.
pub fn let_go(pointer: Int) {
  grip = grip_of(pointer) else return
  drop()
  @drag = if game.bakery.plan.trays.get(grip.index) == grip.tray { :idle } else { :moved_away }
}

// The planner does this whenever the plan or the Whole batch switch changes, since the draft was
// made from them as they were.
pub fn call_off() {
  if @drag is :moving(grip, _) { @drag = :called_off(grip) }
}

// This forgets the pointer too, so lifting it does nothing.
pub fn reset() { @drag = :idle }
