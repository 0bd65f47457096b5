// Which trays the village buys. On the first day, it wants two trays of loaves.
import test_tabs { BrowserTab, css, wait }
import ./helpers { Save, new_game, open_game, purse, stock, takings }
import ./rules/building { Building }
import ./rules/helpers as samples { at, tray }

with test_tabs

// Selects each tray in the order that they were added, and reads what the page says of it.
fn shown_sales(tab: BrowserTab) -> List<Text> {
  List.filled_by(tab.count(css(".tray")), index => {
    tab.focus(css("#tray-{index}"))
    stripes = if tab.count(css("#tray-{index}.surplus")) == 1 { " striped" } else { "" }
    tab.texts(css(".judgment .grade, .judgment .coins")).join(" ") + stripes
  })
}

test "the same three trays earn the same in all six orders of adding" {
  trays = [
    tray(:loaves, :hearth, at(7, 15), at(8, 15)),
    tray(:loaves, :hearth, at(8, 15), at(9, 0)),
    tray(:loaves, :low, at(8, 0), at(9, 0)),
  ]
  sales: List<Text> = ["★☆☆ Fair 8", "★☆☆ Fair 2 striped", "★★★ Perfect 19"]
  order = each([0, 1, 2], [0, 2, 1], [1, 0, 2], [1, 2, 0], [2, 0, 1], [2, 1, 0])
  tab = open_game(Save { ..new_game, trays: order.map(i => trays[i]) })
  expect shown_sales(tab) == order.map(i => sales[i])
  expect takings(tab) == "29"
}

test "a fair tray is surplus though it's first out, in the preview, the show and the receipt" {
  trays = [
    tray(:loaves, :hearth, at(7, 15), at(8, 0)),
    tray(:loaves, :hearth, at(8, 0), at(9, 0)),
    tray(:loaves, :low, at(8, 0), at(9, 0)),
  ]
  tab = open_game(Save { ..new_game, trays })
  expect shown_sales(tab) == ["★☆☆ Fair 2 striped", "★★★ Perfect 19", "★★★ Perfect 19"]
  expect takings(tab) == "55"

  tab.click("Light the oven")
  wait(3400ms)
  expect tab.texts(css(".receipt li .coins")) == ["2"] and purse(tab) == "56"
  tab.click("Skip to dusk")
  expect tab.texts(css(".receipt li .coins")) == ["40", "15"]
  expect tab.texts(css(".receipt dd")) == ["55", "-16", "39"] and purse(tab) == "109"
  expect not tab.has_text(css(".receipt"), "older rules")
  tab.click("Pantry")
  expect stock(tab, "flour") == "Have 2, need 0"
}

test "within a grade, the sooner tray sells first, and then the one on the hearth" {
  trays = [
    tray(:loaves, :hearth, at(7, 30), at(8, 15)),
    tray(:loaves, :low, at(8, 15), at(9, 15)),
    tray(:loaves, :hearth, at(8, 15), at(9, 15)),
  ]
  tab = open_game(Save { ..new_game, trays })
  expect shown_sales(tab) == ["★★☆ Good 14", "★★☆ Good 4 striped", "★★☆ Good 14"]
}

test "a ruined tray earns nothing, uses up no demand and isn't surplus" {
  trays = [
    tray(:loaves, :hearth, at(7, 0), at(7, 45)),
    tray(:loaves, :hearth, at(7, 45), at(8, 45)),
    tray(:loaves, :low, at(7, 45), at(8, 45)),
  ]
  tab = open_game(Save { ..new_game, trays })
  expect shown_sales(tab) == ["✕ Ruined 0", "★★★ Perfect 19", "★★★ Perfect 19"]
  expect takings(tab) == "53"
}

test "How to play says which trays sell first" {
  tab = open_game(new_game)
  tab.click("How to play")
  expect tab.has_text(css(".help"), "The village buys a recipe’s best trays first")
}

test "a tray that the village doesn't want is striped, and sells for less" {
  tab = open_game(Save { building: Building { shelves: 1 } })
  for _ in 0..3 { tab.click("Add Loaves") }
  expect tab.count(css(".tray.surplus")) == 1
  expect tab.texts(css(".judgment .coins")) == ["5"]
  expect tab.is_visible("The village has had enough of these, so it sells for 30%.")
}
