import ./state/game
import ./views/axis { Hours }
import ./views/chart { Chart }
import ./views/masthead { Masthead }

view Page() {
  <div class="game light">
    <Masthead bakery={game.bakery}/>
    <main>
      <section class="planner" aria-label="The day’s plan">
        <div class="timeline-scroller">
          <div class="timeline">
            <Chart
              oven={game.bakery.oven()}
              curve={game.bakery.preview().curve}
              menu={game.bakery.recipes}
            />
            <Hours/>
          </div>
        </div>
      </section>
    </main>
  </div>
}
