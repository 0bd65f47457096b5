import widgets/toasts
import widgets/tooltips
import ./state/game
import ./views/inspector { Inspector }
import ./views/masthead { Masthead }
import ./views/shops { Shops }
import ./views/timeline { Timeline }

view Page() {
  <div class="game light">
    <Masthead bakery={game.bakery}/>
    <main>
      <div class="workbench">
        <section class="planner" aria-label="The day’s plan">
          <Timeline/>
          <Inspector/>
        </section>
        <Shops/>
      </div>
    </main>
    <toasts.ToastList/>
    <tooltips.Tooltips/>
  </div>
}
