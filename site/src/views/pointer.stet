// Turns a mouse's or a finger's pixels into a drag's quarters and shelves.
import page
import ../rules/calendar { quarters_in_day }
import ../rules/plan { Tray }
import ../state/drag { Grip }
import ../state/planner
import ./axis { row_pixels }

// Any button selects the tray, but only the left one or a finger drags it.
pub fn take_hold(index: Size, tray: Tray, row: Int, event: PointerEvent) {
  drag.reset()
  planner.select(index)
  if event.button != 0 or planner.bakery.is_baked { return }
  is_by_end = event.x > event.width - min(10.0, event.width / 3.0)

  // A finger that lands just outside a tray is given to it, and counts as being at its edge.
  margin = (F64(row_pixels) - event.height) / 2.0
  depth = F64(row * row_pixels) + margin + event.y.clamp(0.0, event.height)
  (x, y) = (event.client_x, event.client_y)
  drag.begin(Grip { index, tray, pointer: event.id, x, y, depth, is_by_end })
}

// A tray goes by how far the pointer has moved, so that scrolling the page doesn't move it.
pub fn follow(event: PointerEvent) {
  grip = drag.grip_of(event.id) else return
  box = page.rect("#shelves") else return
  quarters = ((event.client_x - grip.x) / box.width * F64(quarters_in_day)).round()
  spaces = planner.bakery.building.spaces()
  depth = grip.depth + event.client_y - grip.y
  row = (depth / F64(row_pixels)).to_int_clamped(0, spaces.size - 1)
  drag.move(quarters.to_int_clamped(-quarters_in_day, quarters_in_day), spaces[row])
}
