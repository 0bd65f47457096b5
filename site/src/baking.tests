// Feeding the salamander, lighting the oven, and the end of the day and the year.
import test_tabs { BrowserTab, becomes_true, css, open_tab, wait }
import ./helpers { Save, curve_points, estimate, new_game, open_game, purse }
import ./rules/bakery { Entry }
import ./rules/salamander { Age }

with test_tabs

// The trays sell for 11 + 19 + 19 + 23 and fill the miller's order, and the custards' groceries
// are 4.
fn planned_morning() -> BrowserTab {
  tab = open_tab("/")
  for recipe in ["Flatbread", "Loaves", "Loaves", "Custards"] { tab.click("Add {recipe}") }
  tab
}

fn winter_evening(age: Age, takings: Int) -> BrowserTab {
  open_game(Save { day: 3, is_baked: true, age, ledger: [Entry { day: 3, takings, costs: 0 }] })
}

test "the first day goes as README.md shows it" {
  tab = open_tab("/")
  for recipe in ["Flatbread", "Loaves", "Custards"] {
    for _ in 0..2 { tab.click("Add {recipe}") }
  }

  expect tab.count(css(".tray")) == 6 and tab.count(css(".tray.grade-perfect")) == 6
  expect tab.has_text(css(".order"), "The miller") and tab.texts(css(".order > strong")) == ["2/2"]
  expect estimate(tab) == ["121", "-16", "-8", "97"]
  tab.click("Light the oven")
  tab.click("Skip to dusk")
  expect purse(tab) == "167" and tab.is_visible("On to summer")
}

test "the day pays what the estimate promised, as each tray comes out" {
  tab = planned_morning()
  expect estimate(tab) == ["87", "-16", "-4", "67"]
  expect tab.texts(css(".order.filled strong")) == ["2/2"]
  tab.click("Light the oven")
  expect purse(tab) == "50" and tab.is_disabled("Add Loaves")
  wait(2600ms)
  expect purse(tab) == "61" and tab.texts(css(".receipt li .coins")) == ["11"]
  wait(10s)
  expect tab.texts(css(".receipt li .coins")) == ["11", "38", "23", "15"]
  expect tab.texts(css(".receipt dd")) == ["87", "-20", "67"]
  expect purse(tab) == "137" and tab.texts(css(".goal strong")) == ["87 of 600"]
  tab.click("On to summer")
  expect tab.texts(css("[aria-current=date]")) == ["Summer"] and tab.count(css(".tray")) == 4
}

test "skipping the day or reloading during it pays just the same" {
  tab = planned_morning()
  tab.click("Light the oven")
  wait(3s)
  if each(true, false) { tab.reload() } else { tab.click("Skip to dusk") }
  wait(1s)
  expect purse(tab) == "137" and tab.is_visible("On to summer")
}

test "a second tab can't bake the same day again" {
  tab = planned_morning()
  other = open_tab("/")
  expect other.is_visible("Light the oven")
  tab.click("Light the oven")
  expect becomes_true(1s, () => not other.is_visible("Light the oven"))
  expect purse(other) == "137"
}

test "the meal sets the dawn's heat and the fuel bill" {
  tab = open_tab("/")
  tab.click("Charcoal")
  tab.type("Bundles", "3")
  expect tab.texts(css(".dawn-heat")) == ["307°"]
  expect curve_points(tab).starts_with("0,307 ")
  expect estimate(tab) == ["0", "-21", "0", "-21"]
}

test "an empty purse stops the fire but not the game" {
  tab = open_game(Save { coins: 3 })
  expect tab.is_disabled("Light the oven")
  expect tab.is_visible("You’re 13 coins short. Use less fuel, or bake fewer trays.")
  tab.type("Bundles", "0")
  tab.click("Light the oven")
  tab.click("Cancel")
  tab.click("Light the oven")
  tab.click("Light it anyway")
  wait(12s)
  tab.click("On to summer")
  expect purse(tab) == "40"
}

test "the neighbors speak up only if they add to the purse" {
  (coins, is_gift) = each((55, true), (56, false))
  tab = open_game(Save { ..new_game, coins })
  for button in ["Light the oven", "Light it anyway", "Skip to dusk", "On to summer"] {
    tab.click(button)
  }

  expect purse(tab) == "40"
  expect tab.is_visible("The neighbors miss your bread. They’ve made your purse up to 40.")
    == is_gift
}

test "a good year grows the salamander, and a lean one doesn't" {
  (takings, heading, heat) =
    each((600, "A good year! Meet your Kindler", "390°"), (599, "A lean year", "330°"))
  tab = winter_evening(:hatchling, takings)
  tab.click("Close the year")
  expect tab.is_visible(heading)
  tab.click("Begin year 2")
  expect tab.texts(css(".dawn-heat")) == [heat]
}

test "the last good year makes a legend, and the bakery goes on" {
  tab = winter_evening(:old_inferno, 5800)
  tab.click("Close the year")
  expect tab.is_visible("A legend of the valley")
  tab.click("Begin year 2")
  expect tab.is_visible("Light the oven")
}

test "the picture follows the day, from the woodpile to the counter" {
  tab = planned_morning()
  expect tab.count(css(".bundle")) == 4 and tab.count(css(".mood-awake")) == 1
  tab.click("Light the oven")
  expect tab.count(css(".bundle")) == 0 and tab.count(css(".mood-breathing")) == 1
  wait(3200ms)
  expect tab.has_text(css(".receipt h2"), "8:00") and tab.count(css(".mood-asleep")) == 1
  expect tab.count(css(".inside")) == 2 and tab.count(css(".inside-loaves")) == 2
  expect tab.count(css(".on-sale")) == 1
}

test "the order says what's wanted, and by when" {
  tab = open_game(Save { day: 3 })
  expect tab.texts(css(".order p")) == [
    "The choirmaster will tip 35 for 2 perfect trays of honey buns by 10:00. You’d need the recipe.",
  ]
}

test "a good year's end says how the salamander has changed" {
  tab = winter_evening(:hatchling, 640)
  tab.click("Close the year")
  expect tab.is_visible("Year 1 took 640, and a good year needs 600.")
  expect tab.texts(css(".year-end dd")) == ["330° → 390°", "30° → 55°", "4 → 6"]
}
