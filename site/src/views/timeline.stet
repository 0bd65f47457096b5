import ../state/planner
import ./axis { Hours }
import ./chart { Chart }
import ./door { DoorRow }
import ./shelves { Shelves }

pub view Timeline() {
  <div class="timeline-scroller">
    <div class="timeline">
      <Chart
        oven={planner.bakery.oven()}
        curve={planner.preview.curve}
        menu={planner.bakery.recipes}
        chosen={planner.chosen}
      />
      <Hours/>
      <Shelves/>
      <DoorRow/>
    </div>
  </div>
}
