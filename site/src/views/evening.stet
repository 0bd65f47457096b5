// The day's sales as they come in, and the receipt at dusk.
import ../rules/calendar { clock, season_of }
import ../rules/recipes { Recipe }
import ../state/day
import ../state/game
import ../state/planner
import ./coins { Coins }
import ./food { FoodIcon }
import ./year_end { YearEnd }

pub view Receipt() {
  <section class="sheet receipt" aria-label="The day’s sales">
    <h2>
      match day.phase {
        :morning | :firing => "The bricks begin to glow…"
        :baking(time) => "{clock(time)}, and {planner.preview.curve.during(time)}° in the oven"
        :evening => "The shutters close"
      }
    </h2>
    <ul>
      for recipe in Recipe.all { <Line recipe={recipe}/> }
      if day.phase == :evening and planner.preview.tip > 0 {
        <li><span>"A tip for the order"</span><Coins amount={planner.preview.tip}/></li>
      }
    </ul>
    if day.phase == :evening {
      <Closing key={game.bakery.day}/>
    } else {
      <button class="next-step" on.click={day.skip_to_dusk()}>"Skip to dusk"</button>
    }
  </section>
}

view Line(recipe: Recipe) {
  sales =
    planner.preview.sales.filter(sale => sale.tray.recipe == recipe and sale.tray.end <= day.time)

  if sales.is_empty() { return }

  ruined = sales.count(sale => sale.verdict.grade() == :ruined)

  <li>
    <FoodIcon recipe={recipe} size={22}/>
    <span>
      "{recipe.label} × {sales.size}" if ruined > 0 { <em>" ({ruined} ruined)"</em> }
    </span>
    <Coins amount={sales.sum(sale => sale.coins)}/>
  </li>
}

view Closing() {
  var is_ending_year = false

  if game.bakery.ledger.last() is some(entry) {
    <dl class="sums">
      <div><dt>"Takings"</dt><dd>{entry.takings.with_commas()}</dd></div>
      <div><dt>"Costs"</dt><dd>"{-entry.costs}"</dd></div>
      <div><dt>"Profit"</dt><dd><Coins amount={entry.takings - entry.costs}/></dd></div>
    </dl>
    if entry.takings != planner.preview.takings() {
      <small>
        "This day keeps what it was paid under older rules. Its trays show what they’d earn now."
      </small>
    }
  }
  if game.bakery.season() == :winter {
    <button class="primary next-step" on.click={@is_ending_year = true}>"Close the year"</button>
  } else {
    <button class="primary next-step" on.click={day.go_to_bed()}>
      "On to {season_of(game.bakery.day + 1).name}"
    </button>
  }
  if @is_ending_year {
    <YearEnd bakery={game.bakery} on.close={@is_ending_year = false} on.go_on={day.go_to_bed()}/>
  }
}
