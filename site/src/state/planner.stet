// What the player is doing to the plan.
import extra/undo
import widgets/toasts
import ../rules/bakery { Bakery }
import ../rules/batch { are_one_batch, with_batch_dragged, with_batch_nudged, without_batch }
import ../rules/building { Space }
import ../rules/calendar { Time }
import ../rules/lone_tray { Nudge, with_tray_at, with_tray_nudged }
import ../rules/placing { best_in, find_place, timed }
import ../rules/plan { Plan, Tray }
import ../rules/recipes { Recipe }
import ../rules/refit { refit, trays_moved }
import ./drag
import ./game

// This is the recipe that a click on a shelf puts in.
pub var chosen = Recipe.flatbread

// This is an index into the plan's trays.
pub var selected: Size? = none

// While this is on, most changes to the selected tray are made to its whole batch.
pub var is_whole_batch = false

var history = undo.History<Plan>.new()

pub live bakery = with_draft(game.bakery, drag.draft)
pub live can_undo = @history.can_undo() and not game.bakery.is_baked
pub live preview = @bakery.preview()
pub live selected_sale = if @selected is some(index) { @preview.sales.get(index) } else { none }

// The selected tray, if its whole batch goes with it. This ignores the draft, so that a dragged
// batch picks up no trays on the way.
live batch_leader: Tray? = if @is_whole_batch
    and not game.bakery.is_baked
    and @selected is some(index) {
  game.bakery.plan.trays.get(index)
} else {
  none
}

// Once the oven is lit, by this tab or another, there's nothing left to undo or to drop.
tested claim if game.bakery.is_baked { not @history.can_undo() and drag.draft is none }
tested claim if @selected is some(index) { index < game.bakery.plan.trays.size }

fn with_draft(take bakery: Bakery, draft: Plan?) -> Bakery {
  // A draft can be refused only if another tab has just changed the game, and is then ignored.
  if draft is some(plan) {
    bakery.set_plan(plan) catch _ {}
  }

  bakery
}

// Undo mustn't bring back a plan from another day, or erase another tab's work.
task forget_when_the_game_moves_on {
  restart on game.outside_changes, game.bakery.day

  forget()
}

pub fn forget() {
  @history.clear()
  drag.call_off()
  @selected = none
  if not game.bakery.recipes.has(@chosen) { @chosen = :flatbread }
}

// Saves the plan as one step of Undo, and returns whether it was changed.
pub fn commit(plan: Plan) -> ignorable Bool {
  drag.call_off()
  before = copy game.bakery.plan
  if plan == before or not game.change(it => it.set_plan(plan)) { return false }
  @history.record(before)
  true
}

pub fn undo_last() {
  var plan = copy game.bakery.plan
  if not @can_undo { return }
  @history.undo(edit plan)
  game.change(it => it.set_plan(plan))
  drag.call_off()
  @selected = none
}

pub fn choose(recipe: Recipe) {
  @chosen = recipe
  @selected = none
}

pub fn select(index: Size) {
  tray = game.bakery.plan.trays.get(index) else return
  @chosen = tray.recipe
  @selected = index
}

pub fn toggle_whole_batch() {
  @is_whole_batch = not @is_whole_batch
  drag.call_off()
}

pub fn is_in_batch(index: Size) -> Bool {
  leader = @batch_leader else return false
  game.bakery.plan.trays.get(index) is some(tray) and are_one_batch(tray, leader)
}

fn add(tray: Tray) {
  var plan = copy game.bakery.plan
  if not plan.add(tray) { return }
  commit(plan)
  select(plan.trays.size - 1)
}

pub fn add_at(space: Space, start: Int) {
  proposal = timed(game.bakery.oven(), game.bakery.plan, @chosen, space, start) else return
  add(proposal.tray)
}

pub fn add_in(space: Space) {
  if best_in(game.bakery.oven(), game.bakery.plan, @chosen, [space]) is some(proposal) {
    add(proposal.tray)
  } else {
    toasts.show("There’s no room left there.")
  }
}

pub fn add_anywhere(recipe: Recipe) {
  choose(recipe)
  if find_place(game.bakery.oven(), game.bakery.plan, recipe) is some(tray) {
    add(tray)
  } else {
    toasts.show("No free shelf has the right heat for {recipe.label.lower_ascii()}.")
  }
}

pub fn toggle_door(time: Time) {
  var plan = copy game.bakery.plan
  plan.toggle_door(time)
  commit(plan)
}

pub fn refit_plan() {
  before = copy game.bakery
  fitted = refit(before.oven(), before.plan)
  moved = trays_moved(before.plan, fitted)
  if commit(fitted) {
    (was, now) =
      (before.preview().takings().with_commas(), game.bakery.preview().takings().with_commas())
    toasts.show("Refit moved {moved.with_noun("tray", "trays")}. Takings went from {was} to {now}.")
  } else if moved == 0 {
    toasts.show("Refit found nothing better.")
  }
}

pub fn clear() {
  commit(Plan())
  @selected = none
}

pub fn remove_selected() {
  index = @selected else return
  var plan = copy game.bakery.plan
  if @batch_leader is some(leader) {
    plan = without_batch(plan, leader)
  } else {
    plan.remove(index)
  }

  commit(plan)
  @selected = none
}

// The plan that a nudge would make, or none if there's no room for it.
pub fn nudged(nudge: Nudge) -> Plan? {
  if nudge.row == 0 and @batch_leader is some(leader) {
    return with_batch_nudged(game.bakery.plan, leader, nudge.start, nudge.end)
  }

  with_tray_nudged(game.bakery.plan, game.bakery.building, try @selected, nudge)
}

pub fn nudge_selected(nudge: Nudge) {
  if nudged(nudge) is some(plan) { commit(plan) }
}

// The plan with the selected tray dragged to `wanted`, or none if another is in the way.
pub fn dragged(wanted: Tray) -> Plan? {
  if @batch_leader is some(leader) { return with_batch_dragged(game.bakery.plan, leader, wanted) }
  with_tray_at(game.bakery.plan, try @selected, wanted)
}
