import icons { Icon }
import ../rules/plan { Plan }
import ../rules/market { demand }
import ../rules/recipes { Recipe }
import ../state/day
import ../state/planner
import ./axis { Hours, across }
import ./chart { Chart }
import ./chart_sizes { least_width_pixels }
import ./door { DoorRow }
import ./food { FoodIcon }
import ./shelves { Shelves }

pub view Timeline() {
  <header class="planner-heading dark">
    <h2>"The cooling day"</h2>
    <p>{planner.bakery.season().weather}</p>
    <Palette/>
    <p class="narrow-only">"Swipe for the afternoon →"</p>
    <Tools/>
  </header>
  <div class="timeline-scroller">
    <div class="timeline" style.--least-width="{least_width_pixels}px">
      <Chart
        oven={planner.bakery.oven()}
        curve={planner.preview.curve}
        menu={planner.bakery.recipes}
        chosen={planner.chosen}
        selected={planner.selected_sale?.tray}
      />
      <Hours/>
      <Shelves/>
      <DoorRow/>
      if day.phase is :firing | :baking(_) {
        <div class="playhead" style.left="{across(day.time)}%"></div>
      }
    </div>
  </div>
}

view Tools() {
  <div class="tools">
    <button
      class="ghost small"
      disabled={planner.bakery.is_baked or planner.bakery.plan.trays.is_empty()}
      on.click={planner.refit_plan()}
    >
      <Icon name={icons.wand_sparkles}/>"Refit"
    </button>
    <button class="ghost small" disabled={not planner.can_undo} on.click={planner.undo_last()}>
      <Icon name={icons.undo_2}/>"Undo"
    </button>
    <button
      class="ghost small"
      disabled={planner.bakery.is_baked or planner.bakery.plan == Plan()}
      on.click={planner.clear()}
    >
      <Icon name={icons.eraser}/>"Clear"
    </button>
  </div>
}

// A long menu runs off the screen, so its recipes can also be chosen here, beside the shelves.
view Palette() {
  <div class="palette" role="group" aria-label="What a click on a shelf puts in">
    for recipe in Recipe.all.filter(it => planner.bakery.recipes.has(it)) {
      unmet = max(demand(recipe, planner.bakery.season()) - planner.preview.trays_sold(recipe), 0)
      <button
        class="plain"
        aria-label="{recipe.label}: {unmet} more wanted"
        data-tip="{recipe.label}: {unmet} more wanted"
        aria-pressed={planner.chosen == recipe}
        on.click={planner.choose(recipe)}
      >
        <FoodIcon recipe={recipe} size={24}/>
        if unmet > 0 { <span>"{unmet}"</span> }
      </button>
    }
  </div>
}
