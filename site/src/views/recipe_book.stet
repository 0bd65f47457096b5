import widgets/toasts
import ../rules/advice { obstacle }
import ../rules/ingredients { Ingredient }
import ../rules/calendar { duration }
import ../rules/market { demand }
import ../rules/recipes { Recipe }
import ../state/game
import ../state/planner
import ./coins { Coins }
import ./food { FoodIcon }
import ./purchase { BuyButton }

// The recipes that the bakery knows.
pub view Menu() {
  <ul class="cards">
    for recipe in Recipe.all.filter(it => game.bakery.recipes.has(it)) {
      <MenuCard recipe={recipe}/>
    }
  </ul>
}

view MenuCard(recipe: Recipe) {
  live wanted = demand(recipe, game.bakery.season())
  live planned = planner.preview.trays_sold(recipe)

  <li class="sheet recipe recipe-{recipe.name}" class.chosen={planner.chosen == recipe}>
    <button
      class="plain choose"
      aria-label="Choose {recipe.label}"
      aria-pressed={planner.chosen == recipe}
      on.click={planner.choose(recipe)}
    ></button>
    <Summary recipe={recipe}/>
    <footer>
      <span class="demand" class.met={@planned >= @wanted}>"{@planned} of {@wanted} wanted"</span>
      <button
        class="small"
        aria-label="Add {recipe.label}"
        disabled={game.bakery.is_baked}
        on.click={planner.add_anywhere(recipe)}
      >
        "+ Add"
      </button>
    </footer>
  </li>
}

// The recipes that are still for sale.
pub view NewRecipes() {
  live unknown = Recipe.all.filter(it => not game.bakery.recipes.has(it)).sorted_by(it => it.fee)

  if @unknown.is_empty() { <p class="sheet">"You know every recipe in the valley."</p> }
  <ul class="cards" tabindex="-1">
    for recipe in @unknown {
      <li class="sheet recipe recipe-{recipe.name}">
        <Summary recipe={recipe}/>
        <footer>
          <span class="demand">"{demand(recipe, game.bakery.season())} wanted"</span>
          <BuyButton verb="Learn" item={recipe.label} price={recipe.fee} on.buy={learn(recipe)}/>
        </footer>
      </li>
    }
  </ul>
}

fn learn(recipe: Recipe) {
  if not game.change(it => it.learn(recipe)) { return }
  planner.choose(recipe)
  toasts.show("Your menu now has {recipe.label.lower_ascii()}.")
}

view Summary(recipe: Recipe) {
  <header>
    <span class="plate"><FoodIcon recipe={recipe} size={34}/></span>
    <div>
      <h3>{recipe.label} <Coins amount={recipe.price}/></h3>
      <p>"{recipe.low}–{recipe.high}° for {duration(recipe.quarters)}"</p>
    </div>
  </header>
  <small class="ingredients">{ingredient_list(recipe)}</small>
  match obstacle(game.bakery.oven(), recipe) {
    some(:too_hot_to_reach) => <p class="obstacle">"Today’s oven is never this hot."</p>
    some(:outgrown) => <p class="obstacle">"Outgrown! It needs a loft now."</p>
    none => {}
  }
}

fn ingredient_list(recipe: Recipe) -> Text {
  used = Ingredient.all.filter(item => recipe.measures(item) > 0)
  used.map(item => "{recipe.measures(item)} {item.name}").join(", ")
}
