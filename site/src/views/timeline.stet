import icons { Icon }
import ../rules/plan { Plan }
import ../state/day
import ../state/planner
import ./axis { Hours, across }
import ./chart { Chart }
import ./door { DoorRow }
import ./shelves { Shelves }

pub view Timeline() {
  <header class="planner-heading dark">
    <h2>"The cooling day"</h2>
    <p>{planner.bakery.season().weather}</p>
    <button class="ghost small" disabled={not planner.can_undo} on.click={planner.undo_last()}>
      <Icon name={icons.undo_2}/>"Undo"
    </button>
    <button
      class="ghost small"
      disabled={planner.bakery.is_baked or planner.bakery.plan == Plan()}
      on.click={planner.clear()}
    >
      <Icon name={icons.eraser}/>"Clear"
    </button>
  </header>
  <div class="timeline-scroller">
    <div class="timeline">
      <Chart
        oven={planner.bakery.oven()}
        curve={planner.preview.curve}
        menu={planner.bakery.recipes}
        chosen={planner.chosen}
        selected={planner.selected_sale?.tray}
      />
      <Hours/>
      <Shelves/>
      <DoorRow/>
      if day.phase is :firing | :baking(_) {
        <div class="playhead" style.left="{across(day.time)}%"></div>
      }
    </div>
  </div>
}
