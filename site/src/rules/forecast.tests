import ./building { Building, Space }
import ./helpers { first_oven, plan_of, tray }
import ./judging { Grade }

test "earlier trays steal the heat that a later one needed" {
  flatbread = tray(:flatbread, :hearth, 3, 5)
  alone = forecast(first_oven, plan_of([flatbread]))
  expect alone.sales[0].coins == 11

  thieves = [0, 1, 2].map(start => tray(:custards, :low, start, start + 1))
  robbed = forecast(first_oven, plan_of([flatbread] + thieves))
  expect robbed.sales[0].verdict.flaw() == :chilled
  expect robbed.takings() == 4
}

test "a door that's propped in a tray's last quarter spoils it" {
  var plan = plan_of([tray(:flatbread, :hearth, 4, 6)])
  expect forecast(first_oven, plan).sales[0].verdict.grade() == :perfect

  // Flatbread wants 245°, and the oven falls well below that before the tray comes out.
  plan.toggle_door(5)
  propped = forecast(first_oven, plan)
  expect propped.curve.before(6) < 230
  expect propped.sales[0].verdict.flaw() == :chilled
}

test "the miller tips for two perfect trays of loaves, and not for one" {
  loaves = [tray(:loaves, :hearth, 8, 12), tray(:loaves, :low, 8, 12)]
  expect forecast(first_oven, plan_of(loaves)).takings() == 19 + 19 + 15
  expect forecast(first_oven, plan_of(loaves[..1])).takings() == 19
}

test "an order isn't filled by trays that are late or less than perfect" {
  (start, takings) = each((9, 19 + 19), (6, 14 + 14))
  loaves = [tray(:loaves, :hearth, start, start + 4), tray(:loaves, :low, start, start + 4)]
  expect forecast(first_oven, plan_of(loaves)).takings() == takings
}

test "the last tray out is the surplus one, and a ruined tray uses up no demand" {
  oven = Oven { ..first_oven, building: Building { shelves: 1 } }
  trays = [
    tray(:loaves, :middle, 7, 11), tray(:loaves, :hearth, 0, 1), tray(:loaves, :hearth, 6, 10),
    tray(:loaves, :low, 6, 10),
  ]
  sales = forecast(oven, plan_of(trays)).sales
  expect sales.map(sale => sale.is_surplus) == [true, false, false, false]
}

expect sell(tray(:loaves, :low, 0, 4), Verdict { baked: 100, too_hot: 0, too_cool: 0 }, true).coins
  == 5

const from_hearth_upward: List<Space> = [:hearth, :low, :middle, :top, :loft, :rafters]

// Serves the trays one at a time, and returns those that nobody wanted.
fn left_on_the_counter(sales: [Sale], season: Season) -> List<Tray> {
  var served = List<Recipe>(), left = List<Tray>()
  for grade in [Grade.perfect, :good, :fair] {
    for time in 0..=48 {
      for space in from_hearth_upward {
        sale = sales.first_where(it => it.tray.end == time and it.tray.space == space) else continue
        if sale.verdict.grade() != grade { continue }
        recipe = sale.tray.recipe
        if served.count(it => it == recipe) < demand(recipe, season) {
          served.push(recipe)
        } else {
          left.push(sale.tray)
        }
      }
    }
  }

  left
}

// With few recipes and times, trays often tie, and often outnumber what the village wants.
type Early = Int where 5 <= it <= 12
data EarlyTray { is_loaves: Bool, space: Space, start: Early, is_short: Bool }

test "the surplus is what a shopkeeper would find, serving the best trays first" (
  drawn: [EarlyTray; 12],
  season: Season,
) {
  oven = Oven { ..first_oven, building: Building { shelves: 2, loft: 2 }, season }
  trays = drawn.map(it => {
    recipe: Recipe = if it.is_loaves { :loaves } else { :pretzels }
    tray(recipe, it.space, it.start, it.start + if it.is_short { 3 } else { 4 })
  })

  sales = forecast(oven, plan_of(trays)).sales
  left = left_on_the_counter(sales, season)
  expect sales.map(sale => sale.is_surplus) == sales.map(sale => left.has(sale.tray))
}
