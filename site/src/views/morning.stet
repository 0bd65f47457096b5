// The morning's business: feeding the salamander, and what the plan should earn.
import icons { Icon }
import ../rules/calendar { clock }
import ../rules/market { order_for }
import ../rules/salamander { Fuel, Meal }
import ../state/day
import ../state/game
import ../state/planner
import ./coins { Coins }
import ./food { FoodIcon }

fn feed(meal: Meal) { game.change(it => it.set_meal(meal)) }

pub view Feeding() {
  live meal = game.bakery.meal

  <section class="sheet feeding" aria-label="The salamander’s breakfast">
    <header>
      <h2>"Its breakfast"</h2>
      <span>
        <strong class="dawn-heat">"{game.bakery.age.dawn_heat(@meal)}°"</strong>" at dawn"
      </span>
    </header>
    <div class="segmented" role="group" aria-label="Fuel">
      for fuel in Fuel.all {
        <button
          aria-label={fuel.label}
          aria-pressed={fuel == @meal.fuel}
          data-tip="{fuel.price(game.bakery.season())} coins a bundle, for {fuel.heat}% heat"
          on.click={feed(Meal { ..@meal, fuel })}
        >
          {fuel.label} <Coins amount={fuel.price(game.bakery.season())}/>
        </button>
      }
    </div>
    <div class="bundles">
      <input
        type="range"
        aria-label="Bundles"
        min="0"
        max={game.bakery.age.appetite}
        value={@meal.bundles}
        on.input={feed(Meal { ..@meal, bundles: value })}
      />
      <span>"{@meal.bundles} of {game.bakery.age.appetite} bundles"</span>
    </div>
  </section>
}

pub view OrderNote() {
  order = order_for(game.bakery.age, game.bakery.season())

  <section class="sheet order" class.filled={planner.preview.tip > 0} aria-label="Today’s order">
    <FoodIcon recipe={order.recipe} size={34}/>
    <p>
      "{order.customer} will tip " <Coins amount={order.tip}/>
      " for {order.trays} perfect trays of {order.recipe.label.lower_ascii()} by {clock(order.due)}."
      if not game.bakery.recipes.has(order.recipe) { " You’d need the recipe." }
    </p>
    <strong>"{min(planner.preview.delivered, order.trays)}/{order.trays}"</strong>
  </section>
}

pub view Estimate() {
  bakery = planner.bakery
  missing = bakery.costs() - bakery.coins

  <section class="sheet estimate" aria-label="What the plan will earn">
    <dl class="sums">
      <div><dt>"Takings"</dt><dd>{planner.preview.takings().with_commas()}</dd></div>
      <div><dt>"Fuel"</dt><dd>"{-bakery.meal.cost(bakery.season())}"</dd></div>
      <div><dt>"Groceries"</dt><dd>"{-bakery.groceries()}"</dd></div>
      <div>
        <dt>"Profit"</dt><dd><Coins amount={planner.preview.takings() - bakery.costs()}/></dd>
      </div>
    </dl>
    if missing > 0 {
      <p class="short" role="status">
        "You’re {missing.with_noun("coin", "coins")} short. Use less fuel, or bake fewer trays."
      </p>
    }
    <button class="primary next-step" disabled={missing > 0} on.click={day.light_oven()}>
      <Icon name={icons.flame}/>"Light the oven"
    </button>
  </section>
}
