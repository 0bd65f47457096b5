// What the player is doing to the plan.
import widgets/toasts
import ../rules/advice { find_place, timed }
import ../rules/building { Space }
import ../rules/calendar { Time }
import ../rules/plan { Plan, Tray }
import ../rules/recipes { Recipe }
import ./game

// This is the recipe that a click on a shelf puts in.
pub var chosen = Recipe.flatbread

// This is an index into the plan's trays.
pub var selected: Size? = none

pub live bakery = game.bakery
pub live preview = @bakery.preview()

fn commit(plan: Plan) { game.change(it => it.set_plan(plan)) }

pub fn choose(recipe: Recipe) {
  @chosen = recipe
  @selected = none
}

pub fn select(index: Size) {
  tray = game.bakery.plan.trays.get(index) else return
  @chosen = tray.recipe
  @selected = index
}

fn add(tray: Tray) {
  var plan = copy game.bakery.plan
  if not plan.add(tray) { return }
  commit(plan)
  select(plan.trays.size - 1)
}

pub fn add_at(space: Space, start: Int) {
  proposal = timed(game.bakery.oven(), game.bakery.plan, @chosen, space, start) else return
  add(proposal.tray)
}

pub fn add_anywhere(recipe: Recipe) {
  choose(recipe)
  if find_place(game.bakery.oven(), game.bakery.plan, recipe) is some(tray) {
    add(tray)
  } else {
    toasts.show("No free shelf has the right heat for {recipe.label.lower_ascii()}.")
  }
}

pub fn toggle_door(time: Time) {
  var plan = copy game.bakery.plan
  plan.toggle_door(time)
  commit(plan)
}
