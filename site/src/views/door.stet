// The door's row shows what each opening costs, and lets the player prop the door open.
import ../rules/calendar { clock, quarters_in_day }
import ../state/planner
import ./axis { across }
import ./keys { is_for_browser }

pub view DoorRow() {
  // The Tab key stops at only one of the row's buttons, and the arrow keys reach the others.
  var tab_stop = 0

  <div class="door-row" role="toolbar" aria-label="Door">
    <div class="pinned"><span class="row-label">"Door"</span></div>
    for time in 0..quarters_in_day {
      <button
        class="plain"
        id="door-{time}"
        aria-label="Prop the door open at {clock(time)}"
        aria-pressed={planner.bakery.plan.is_propped(time)}
        data-tip="Prop the door open at {clock(time)}, to let heat out"
        tabindex={if time == @tab_stop { 0 } else { -1 }}
        disabled={planner.bakery.is_baked}
        on.focus={@tab_stop = time}
        on.keydown.left={move_focus(time - 1, event)}
        on.keydown.right={move_focus(time + 1, event)}
        on.click={planner.toggle_door(time)}
      ></button>
    }
    for time in 0..quarters_in_day {
      stolen = planner.preview.curve.before(time) - planner.preview.curve.during(time)
      if stolen > 0 {
        <span class="stolen" class.lower={time % 2 == 1} style.left="{across(time)}%">
          "−{stolen}"
        </span>
      }
    }
  </div>
}

fn move_focus(time: Int, event: KeyEvent) {
  if is_for_browser(event) { return }
  event.prevent_default()
  Window.focus("door-{time.clamp(0, quarters_in_day - 1)}")
}
