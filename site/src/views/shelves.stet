// The plan, as a row of trays for each space in the building.
import page
import ../rules/advice { timed }
import ../rules/building { Space }
import ../rules/calendar { clock, quarters_in_day }
import ../rules/forecast { Sale }
import ../rules/judging { Grade }
import ../rules/lone_tray { Nudge, slid, stretched }
import ../rules/plan { Tray }
import ../state/planner
import ./axis { across }
import ./food { FoodIcon }
import ./keys { is_for_browser }
import ./stars { Stars }

const row_pixels = 44

// A tray as it was when a pointer took hold of it, by its body or by its end. `x` and `y` are where
// the pointer was in the window, and `depth` is how far that was below the top of the shelves.
data Grip { index: Size, tray: Tray, pointer: Int, x: F64, y: F64, depth: F64, is_by_end: Bool }

var grip: Grip? = none

// A browser takes a finger's short slide for a tap, and would click on what the tray has uncovered.
var has_slid = false

pub view Shelves() {
  live spaces = planner.bakery.building.spaces()

  <div class="shelves" id="shelves" tabindex="-1" class.locked={planner.bakery.is_baked}>
    for space in @spaces { <Lane space={space}/> }
    for index, sale in planner.preview.sales key index {
      <TrayButton
        index={index}
        sale={sale}
        row={@spaces.find(sale.tray.space) else panic("a tray is in an unbuilt space")}
      />
    }
  </div>
}

fn time_under(event: PointerEvent) -> Int {
  (event.x / event.width * F64(quarters_in_day)).to_int_clamped(0, quarters_in_day - 1)
}

// Clicking a shelf is a shortcut. Its label and the arrow keys reach the same places.
view Lane(space: Space) {
  var aimed_at: Int? = none

  <div
    class="lane lane-{space.name}"
    role="presentation"
    class.in-loft={space.is_in_loft}
    style.height="{row_pixels}px"
    on.pointermove={
      @aimed_at = if event.target_is_self and not event.touch { time_under(event) } else { none }
    }
    on.pointerleave={@aimed_at = none}
    on.click={planner.add_at(space, time_under(event))}
  >
    <div class="pinned"><LaneLabel space={space}/></div>
    if not planner.bakery.is_baked {
      <RightHeat space={space}/>
      if @aimed_at is some(start) { <Ghost space={space} start={start}/> }
    }
  </div>
}

view LaneLabel(space: Space) {
  <button
    class="plain row-label"
    aria-label="{space.label}: put in {planner.chosen.label.lower_ascii()}"
    disabled={planner.bakery.is_baked}
    on.click={
      event.stop_propagation()
      planner.add_in(space)
    }
  >
    {space.label}
  </button>
}

// Lights the stretch of a shelf that's within the chosen recipe's range. The curve only falls, so
// there's at most one.
view RightHeat(space: Space) {
  temperatures =
    List.filled_by(quarters_in_day, time => planner.preview.curve.in_space(space, time))
  start = temperatures.count(degrees => degrees > planner.chosen.high)
  end = temperatures.count(degrees => degrees >= planner.chosen.low)

  <span
    class="right-heat recipe-{planner.chosen.name}"
    style.left="{across(start)}%"
    style.width="{across(end - start)}%"
  ></span>
}

// The tray that a click would put in.
view Ghost(space: Space, start: Int) {
  proposal =
    timed(planner.bakery.oven(), planner.bakery.plan, planner.chosen, space, start) else return

  <span
    class="proposal recipe-{planner.chosen.name}"
    style.left="{across(start)}%"
    style.width="{across(proposal.tray.end - start)}%"
  >
    <TrayFace tray={proposal.tray} grade={proposal.verdict.grade()}/>
  </span>
}

view TrayButton(index: Size, sale: Sale, row: Int) {
  (tray, grade) = (sale.tray, sale.verdict.grade())

  <button
    class="plain tray recipe-{tray.recipe.name} grade-{grade.name}"
    id="tray-{index}"
    class.in-batch={planner.is_in_batch(index)}
    class.surplus={sale.is_surplus}
    aria-label="{tray.recipe.label}, {tray.space.label}, {clock(tray.start)} to {clock(tray.end)}, {grade.label}"
    aria-pressed={planner.selected == index}
    style.top="{row * row_pixels}px"
    style.left="{across(tray.start)}%"
    style.width="{across(tray.end - tray.start)}%"
    on.focus={planner.select(index)}
    on.click={planner.select(index)}
    on.keydown={press_key(index, event)}
    on.pointerdown={take_hold(index, tray, row, event)}
    on.pointermove={follow(event)}
    on.pointerup={let_go(event)}
    on.pointercancel={cancel_drag()}
    on.touchend={if @has_slid { event.prevent_default() }}
  >
    <TrayFace tray={tray} grade={grade}/>
  </button>
}

fn take_hold(index: Size, tray: Tray, row: Int, event: PointerEvent) {
  cancel_drag()
  @has_slid = false
  planner.select(index)
  if event.button != 0 or planner.bakery.is_baked { return }
  is_by_end = event.x > event.width - min(10.0, event.width / 3.0)

  // A finger that lands just outside a tray is given to it, and counts as being at its edge.
  margin = (F64(row_pixels) - event.height) / 2.0
  depth = F64(row * row_pixels) + margin + event.y.clamp(0.0, event.height)
  @grip = Grip {
    index,
    tray,
    pointer: event.id,
    x: event.client_x,
    y: event.client_y,
    depth,
    is_by_end,
  }

  planner.begin_drag()
}

// A tray goes by how far the pointer has moved, so that scrolling the page doesn't move it.
fn follow(event: PointerEvent) {
  held = @grip else return
  if held.pointer != event.id or planner.selected != held.index { return }
  box = page.rect("#shelves") else return
  share = (event.client_x - held.x) / box.width
  quarters = (share * F64(quarters_in_day)).round().to_int_clamped(-quarters_in_day, quarters_in_day)
  spaces = planner.bakery.building.spaces()
  depth = held.depth + event.client_y - held.y
  row = (depth / F64(row_pixels)).to_int_clamped(0, spaces.size - 1)
  planner.drag_to(
    if held.is_by_end {
      stretched(held.tray, quarters)
    } else {
      slid(held.tray, quarters, spaces[row])
    }
  )
}

fn let_go(event: PointerEvent) {
  held = @grip else return
  if held.pointer != event.id { return }
  planner.drop()
  @has_slid = planner.bakery.plan.trays.get(held.index) != held.tray
  @grip = none
}

fn cancel_drag() {
  @grip = none
  planner.cancel_drag()
}

table nudge_for(key: Str, shift: Bool) -> Nudge? {
  "ArrowLeft"  | false => :earlier
  "ArrowRight" | false => :later
  "ArrowLeft"  | true  => :shorter
  "ArrowRight" | true  => :longer
  "ArrowUp"    | _     => :up
  "ArrowDown"  | _     => :down
  _            | _     => none
}

// Any key, such as Escape, ends a drag.
fn press_key(index: Size, event: KeyEvent) {
  cancel_drag()
  if is_for_browser(event) { return }
  planner.select(index)
  if nudge_for(event.key, event.shift) is some(nudge) {
    event.prevent_default()
    planner.nudge_selected(nudge)
    Window.scroll_into_view("tray-{index}")
  } else if event.key is "Delete" | "Backspace" {
    planner.remove_selected()
    Window.focus("shelves")
  }
}

view TrayFace(tray: Tray, grade: Grade) {
  <span class="face" class.stacked={tray.end - tray.start < 5}>
    <FoodIcon recipe={tray.recipe} size={22}/>
    <Stars grade={grade}/>
  </span>
}
