import ../rules/calendar { Season, year_of }
import ../rules/bakery { Bakery }
import ./coins { Coins }
import ./help { Help }

// `unsold` is left out of the totals, so that they rise as the day plays out.
pub view Masthead(bakery: Bakery, unsold: Int) {
  takings = bakery.year_takings() - unsold

  <header class="masthead">
    <h1>"The Baker’s " <em>"Salamander"</em></h1>
    <div class="calendar">
      <strong>"Year {year_of(bakery.day)}"</strong>
      <ol>
        for season in Season.all {
          <li aria-current={if season == bakery.season() { "date" } else { "false" }}>
            {season.label}
          </li>
        }
      </ol>
    </div>
    <label class="goal">
      <span>
        "A good year: "
        <strong>"{takings.with_commas()} of {bakery.age.goal.with_commas()}"</strong>
      </span>
      <progress max={bakery.age.goal} value={takings}></progress>
    </label>
    <p class="purse">
      <span class="sr-only">"Purse: "</span><Coins amount={bakery.coins - unsold}/>
    </p>
    <Help/>
  </header>
}
