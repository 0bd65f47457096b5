// Adds up a day's takings from how many trays got each grade. It's much quicker than a forecast,
// since it needn't say which of them are surplus.
import ./calendar { Season }
import ./forecast { coins_for, suits }
import ./heat { Oven }
import ./judging { Grade }
import ./market { Order, demand, order_for }
import ./plan { Tray }
import ./recipes { Recipe }

const best_first: List<Grade> = [:perfect, :good, :fair]

// `counts` has a place for each recipe at each grade.
pub type Tally { season: Season, order: Order, counts: List<Int>, delivered: Int = 0 }

pub fn Tally.new(oven: Oven) -> Tally {
  Tally {
    season: oven.season,
    order: order_for(oven.age, oven.season),
    counts: List.filled(Recipe.all.size * Grade.all.size, 0),
  }
}

fn place(recipe: Recipe, grade: Grade) -> Int { Int(recipe) * Grade.all.size + Int(grade) }

pub fn Tally.add(edit self, tray: Tray, grade: Grade) {
  @counts[place(tray.recipe, grade)] += 1
  if suits(@order, tray, grade) { @delivered += 1 }
}

pub fn Tally.takings(self) -> Int {
  var takings = if @delivered >= @order.trays { @order.tip } else { 0 }
  for recipe in Recipe.all {
    var wanted = demand(recipe, @season)
    for grade in best_first {
      count = @counts[place(recipe, grade)]
      bought = min(count, wanted)
      wanted -= bought
      takings += bought * coins_for(recipe, grade, false)
      takings += (count - bought) * coins_for(recipe, grade, true)
    }
  }

  takings
}
