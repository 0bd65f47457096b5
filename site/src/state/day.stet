// Plays out a baking day. The bake itself is settled and saved as the oven is lit, so all the rest
// is only a show, which can be skipped or interrupted at no cost.
import widgets/dialog
import widgets/toasts
import ../rules/calendar { quarters_in_day }
import ./drag
import ./game
import ./planner

const firing_time = 1800ms
const quarter_time = 170ms

pub type Phase = morning | firing | baking(time: Int) | evening

var showing = Phase.evening

pub live phase: Phase = if game.bakery.is_baked { @showing } else { :morning }

pub live time = match @phase {
  :morning | :firing => 0
  :baking(now) => now
  :evening => quarters_in_day
}

// These takings are already in the purse, but the show hasn't reached them yet.
pub live unsold = match @phase {
  :morning | :evening => 0
  :firing | :baking(_) => planner.preview.tip
    + planner.preview.sales.sum(sale => if sale.tray.end > @time { sale.coins } else { 0 })
}

// The show never holds back more than the bake has paid.
tested claim 0 <= @unsold <= (game.bakery.ledger.last()?.takings else 0)

pub action light_oven() {
  skip if running

  // A finger may still be holding a tray, which is baked where the preview shows it.
  seen = copy planner.bakery
  drag.drop()
  if seen.plan.trays.is_empty() {
    detail = "The day will pass, and you’ll have nothing to sell."
    if not await dialog.confirm(
      "The shelves are empty.",
      detail: detail,
      accept: "Light it anyway",
    ) {
      return
    }
  }

  if not game.change_as_seen(seen, it => it.bake()) { return }
  planner.forget()
  Window.scroll_into_view("scene")
  play()
}

action play() {
  restart if running

  @showing = :firing
  await sleep(firing_time)
  for now in 0..quarters_in_day {
    @showing = :baking(now)
    await sleep(quarter_time)
  }

  @showing = :evening
}

// The show is of this tab's own bake, and mustn't go on with one from another tab.
task end_the_show_when_the_game_moves_on {
  restart on game.outside_changes

  skip_to_dusk()
}

pub fn skip_to_dusk() {
  play.stop()
  @showing = :evening
}

pub fn go_to_bed() {
  purse = game.bakery.coins
  if not game.change(it => it.sleep()) { return }
  if game.bakery.coins > purse {
    toasts.show("The neighbors miss your bread. They’ve made your purse up to {game.bakery.coins}.")
  }
}
