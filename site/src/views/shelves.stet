// The plan, as a row of trays for each space in the building.
import ../rules/building { Space }
import ../rules/calendar { clock, quarters_in_day }
import ../rules/forecast { Sale }
import ../rules/judging { Grade }
import ../rules/placing { timed }
import ../rules/plan { Tray }
import ../state/drag
import ../state/planner
import ./axis { across, row_pixels }
import ./food { FoodIcon }
import ./keys { press_on_tray }
import ./pointer
import ./stars { Stars }

pub view Shelves() {
  live spaces = planner.bakery.building.spaces()

  <div class="shelves" id="shelves" tabindex="-1" class.locked={planner.bakery.is_baked}>
    for space in @spaces { <Lane space={space}/> }
    for index, sale in planner.preview.sales key index {
      <TrayButton
        index={index}
        sale={sale}
        row={@spaces.find(sale.tray.space) else panic("a tray is in an unbuilt space")}
      />
    }
  </div>
}

fn time_under(event: PointerEvent) -> Int {
  (event.x / event.width * F64(quarters_in_day)).to_int_clamped(0, quarters_in_day - 1)
}

// Clicking a shelf is a shortcut. Its label and the arrow keys reach the same places.
view Lane(space: Space) {
  var aimed_at: Int? = none

  <div
    class="lane lane-{space.name}"
    role="presentation"
    class.in-loft={space.is_in_loft}
    style.height="{row_pixels}px"
    on.pointermove={
      @aimed_at = if event.target_is_self and not event.touch { time_under(event) } else { none }
    }
    on.pointerleave={@aimed_at = none}
    on.click={planner.add_at(space, time_under(event))}
  >
    <div class="pinned"><LaneLabel space={space}/></div>
    if not planner.bakery.is_baked {
      <RightHeat space={space}/>
      if @aimed_at is some(start) { <Ghost space={space} start={start}/> }
    }
  </div>
}

view LaneLabel(space: Space) {
  <button
    class="plain row-label"
    aria-label="{space.label}: put in {planner.chosen.label.lower_ascii()}"
    disabled={planner.bakery.is_baked}
    on.click={
      event.stop_propagation()
      planner.add_in(space)
    }
  >
    {space.label}
  </button>
}

// Lights the stretch of a shelf that's within the chosen recipe's range. The curve only falls, so
// there's at most one.
view RightHeat(space: Space) {
  temperatures =
    List.filled_by(quarters_in_day, time => planner.preview.curve.in_space(space, time))
  start = temperatures.count(degrees => degrees > planner.chosen.high)
  end = temperatures.count(degrees => degrees >= planner.chosen.low)

  <span
    class="right-heat recipe-{planner.chosen.name}"
    style.left="{across(start)}%"
    style.width="{across(end - start)}%"
  ></span>
}

// The tray that a click would put in.
view Ghost(space: Space, start: Int) {
  proposal =
    timed(planner.bakery.oven(), planner.bakery.plan, planner.chosen, space, start) else return

  <span
    class="proposal recipe-{planner.chosen.name}"
    style.left="{across(start)}%"
    style.width="{across(proposal.tray.end - start)}%"
  >
    <TrayFace tray={proposal.tray} grade={proposal.verdict.grade()}/>
  </span>
}

view TrayButton(index: Size, sale: Sale, row: Int) {
  (tray, grade) = (sale.tray, sale.verdict.grade())

  <button
    class="plain tray recipe-{tray.recipe.name} grade-{grade.name}"
    id="tray-{index}"
    class.in-batch={planner.is_in_batch(index)}
    class.surplus={sale.is_surplus}
    aria-label="{tray.recipe.label}, {tray.space.label}, {clock(tray.start)} to {clock(tray.end)}, {grade.label}"
    aria-pressed={planner.selected == index}
    style.top="{row * row_pixels}px"
    style.left="{across(tray.start)}%"
    style.width="{across(tray.end - tray.start)}%"
    on.focus={planner.select(index)}
    on.click={planner.select(index)}
    on.keydown={press_on_tray(index, event)}
    on.pointerdown={pointer.take_hold(index, tray, row, event)}
    on.pointermove={pointer.follow(event)}
    on.pointerup={drag.let_go(event.id)}
    on.pointercancel={drag.reset()}
    // A browser takes a finger's short slide for a tap, and would click on what the tray uncovered.
    on.touchend={if drag.has_moved_away { event.prevent_default() }}
  >
    <TrayFace tray={tray} grade={grade}/>
  </button>
}

view TrayFace(tray: Tray, grade: Grade) {
  <span class="face" class.stacked={tray.end - tray.start < 5}>
    <FoodIcon recipe={tray.recipe} size={22}/>
    <Stars grade={grade}/>
  </span>
}
