import ./forecast { forecast }
import ./helpers { random_day }
import ./refit { refit }

// Few trays of a random plan are fit to sell, so this also tries it once it's refitted.
test "a tally takes what the forecast does" {
  (oven, plan) = random_day(each(1..=40), 12)
  for day in [forecast(oven, plan), forecast(oven, refit(oven, plan))] {
    var tally = Tally(oven)
    for sale in day.sales { tally.add(sale.tray, sale.verdict.grade()) }
    expect tally.takings() == day.takings()
  }
}
