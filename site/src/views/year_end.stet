import widgets/dialog
import ../rules/bakery { Bakery }
import ../rules/calendar { year_of }
import ../rules/salamander { Age }
import ./creature { Salamander }

table news_of(age: Age) -> Str {
  :hatchling   => "It fits in a mixing bowl."
  :kindler     => "It has sprouted a crest, and its first hour is too fierce for flatbread. Flame tarts would love it."
  :hearthling  => "Even asleep, it’s now too warm for dried fruit. A loft above the oven would be gentle enough."
  :firedrake   => "Those are horns. Meringues now belong in the loft, but the dawn is hot enough for dragon glass."
  :old_inferno => "It has wings, and snores too hotly for custards. One more good year, and it will be a legend."
}

pub view YearEnd(bakery: Bakery, on.close, on.go_on) {
  year = year_of(bakery.day)

  <dialog.Dialog aria-label="The year’s end" on.close={on.close()}>
    <div class="year-end">
      <Portrait bakery={bakery}/>
      <small>
        "Year {year} took {bakery.year_takings().with_commas()}, and a good year needs {bakery.age.goal.with_commas()}."
      </small>
      if not bakery.ends_good_year() {
        <h2>"A lean year"</h2>
        <p>
          "The salamander stays as it is. New recipes, more shelves and thicker walls all get more from its heat."
        </p>
      } else if bakery.age.next() is some(grown) {
        <Growth age={bakery.age} grown={grown}/>
      } else {
        <h2>"A legend of the valley"</h2>
        <p>
          "In {year} years, your bakery has taken {bakery.ledger.sum(it => it.takings).with_commas()} coins. "
          "The salamander could fly anywhere now. It yawns, turns round twice, and stays."
        </p>
      }
      <button class="primary next-step" on.click={on.go_on()}>"Begin year {year + 1}"</button>
    </div>
  </dialog.Dialog>
}

fn next_morning(take bakery: Bakery) -> Bakery {
  bakery.sleep()
  bakery
}

view Portrait(bakery: Bakery) {
  tomorrow = next_morning(bakery)

  <svg class="portrait" viewBox="-120 -94 240 104" aria-hidden="true">
    <Salamander
      age={tomorrow.age}
      mood={if bakery.ends_good_year() { :awake } else { :asleep }}
      is_crowned={tomorrow.is_legend}
    />
  </svg>
}

view Growth(age: Age, grown: Age) {
  <h2>"A good year! Meet your {grown.label}"</h2>
  <p>{news_of(grown)}</p>
  <dl class="sums">
    <div><dt>"Dawn, on oak"</dt><dd>"{age.blaze}° → {grown.blaze}°"</dd></div>
    <div><dt>"Sleeping glow"</dt><dd>"{age.glow}° → {grown.glow}°"</dd></div>
    <div><dt>"Bundles"</dt><dd>"{age.appetite} → {grown.appetite}"</dd></div>
  </dl>
}
