import ../rules/ingredients { Ingredient, measures_in_sack, measures_paid_for_in_sack }
import ../state/game
import ./coins { Coins }
import ./purchase { BuyButton }

const most_jars_drawn = 30

pub view Grocer() {
  <p class="terms">
    "Whatever the plan lacks is bought when you light the oven. "
    "A sack holds {measures_in_sack} measures for the price of {measures_paid_for_in_sack}, and never spoils."
  </p>
  <ul class="cards">
    for ingredient in Ingredient.all { <Stock ingredient={ingredient}/> }
  </ul>
}

view Stock(ingredient: Ingredient) {
  bakery = game.bakery
  season = bakery.season()
  stock = bakery.pantry.stock(ingredient)
  needed = if bakery.is_baked { 0 } else { bakery.plan.needs(bakery.building, ingredient) }

  <li class="sheet stock-{ingredient.name}">
    <header>
      <h3>{ingredient.label}</h3>
      if season == ingredient.cheap_in { <span class="badge success">"Cheap"</span> }
      if season == ingredient.dear_in { <span class="badge danger">"Dear"</span> }
      <Coins amount={ingredient.price(season)}/>
    </header>
    <div class="jars" aria-hidden="true">
      for jar in 0..min(max(stock, needed), most_jars_drawn) {
        <i class.full={jar < stock} class.needed={jar < needed}></i>
      }
    </div>
    <footer>
      <small>"Have {stock}, need {needed}"</small>
      <BuyButton
        verb="Sack"
        item="of {ingredient.name}"
        price={ingredient.sack_price(season)}
        is_repeatable={true}
        on.buy={game.change(it => it.buy_sack(ingredient))}
      />
    </footer>
  </li>
}
