import widgets/dialog
import widgets/toasts
import widgets/tooltips
import ./rules/bakery { Bakery }
import ./rules/turn { is_fair_turn, keeps_what_was_won, mints_nothing, replace_if_unchanged }
import ./state/day
import ./state/game
import ./views/evening { Receipt }
import ./views/inspector { Inspector }
import ./views/keys { press_shortcut }
import ./views/masthead { Masthead }
import ./views/morning { Estimate, Feeding, OrderNote }
import ./views/scene { Scene }
import ./views/shops { Shops }
import ./views/still_page { BelowTimeline, OnTimeline, StillMain }
import ./views/timeline { Timeline }

// These cover every handler, action and task, including those that are added later.
claim before game.save(was, now) { is_fair_turn(was, now) }
claim before game.save(was, now) { keeps_what_was_won(was, now) }
claim before game.save(was, now) { mints_nothing(was, now) }
claim before game.start_over(_) { dialog.confirm returned true }
claim before Storage.set { replace_if_unchanged returned _ }
claim never uses Storage.set except [game.save, game.start_over]
claim never uses Bakery.bake except [day.light_oven]

view Page() {
  <div class="game light" on.keydown={press_shortcut(event)}>
    <Masthead bakery={game.bakery} unsold={day.unsold}/>
    if game.is_unreadable {
      <p class="alert warning">"Your saved bakery couldn’t be read, so this is a new one."</p>
    }
    <StillMain>
      <div class="bakehouse" tabindex="-1">
        <Scene/>
        if game.bakery.is_baked {
          <Receipt/>
        } else {
          <Feeding/>
          <OrderNote/>
          <Estimate/>
        }
      </div>
      <div class="workbench">
        <section class="planner" aria-label="The day’s plan">
          <OnTimeline><Timeline/></OnTimeline>
          <BelowTimeline><Inspector/></BelowTimeline>
        </section>
        <BelowTimeline class="shops"><Shops/></BelowTimeline>
      </div>
    </StillMain>
    <dialog.ConfirmDialog/>
    <toasts.ToastList/>
    <tooltips.Tooltips/>
  </div>
}
