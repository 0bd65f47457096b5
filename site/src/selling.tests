import test_tabs { BrowserTab, css }
import ./helpers { open_bakery }
import ./rules/bakery { Bakery }
import ./rules/helpers as samples { at, plan_of, tray }
import ./rules/plan { Tray }

with test_tabs

// The village wants two trays of loaves on the first day.
fn first_morning(trays: [Tray]) -> BrowserTab {
  var bakery = Bakery()
  bakery.set_plan(plan_of(trays))
  open_bakery(bakery)
}

// Selects each tray in the order that they were added, and reads what the page says of it.
fn shown_sales(tab: BrowserTab) -> List<Text> {
  List.filled_by(tab.count(css(".tray")), index => {
    tab.focus(css("#tray-{index}"))
    stripes = if tab.count(css("#tray-{index}.surplus")) == 1 { " striped" } else { "" }
    tab.texts(css(".judgment .grade, .judgment .coins")).join(" ") + stripes
  })
}

fn estimated_takings(tab: BrowserTab) -> Text { tab.texts(css(".estimate dd"))[0] }

test "the same three trays earn the same in all six orders of adding" {
  trays = [
    tray(:loaves, :hearth, at(7, 15), at(8, 15)),
    tray(:loaves, :hearth, at(8, 15), at(9, 0)),
    tray(:loaves, :low, at(8, 0), at(9, 0)),
  ]
  sales: List<Text> = ["★☆☆ Fair 8", "★☆☆ Fair 2 striped", "★★★ Perfect 19"]
  order = each([0, 1, 2], [0, 2, 1], [1, 0, 2], [1, 2, 0], [2, 0, 1], [2, 1, 0])
  tab = first_morning(order.map(i => trays[i]))
  expect shown_sales(tab) == order.map(i => sales[i])
  expect estimated_takings(tab) == "29"
}
