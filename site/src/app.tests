import test_tabs { css, open_tab }
import ./helpers { Save, curve_points, new_game, open_game, open_text, purse, saved, takings }
import ./rules/building { Building }
import ./rules/helpers as samples { six_trays, tray }
import ./rules/salamander { Meal }

with test_tabs

test "the first morning shows the purse, the goal and an empty oven's curve" {
  tab = open_tab("/")
  expect purse(tab) == "70"
  expect tab.texts(css(".goal strong")) == ["0 of 600"]
  expect tab.texts(css("[aria-current=date]")) == ["Spring"]
  points = curve_points(tab)
  expect points.starts_with("0,330 0,330 1,318 1,318 2,306") and points.ends_with(" 48,72")
  expect tab.count(css(".landmark")) == 4
}

test "starting over asks first" {
  tab = open_game(Save { coins: 900 })
  tab.click("Add Loaves")
  for (answer, coins) in [("Cancel", "900"), ("Start over", "70")] {
    tab.click("How to play")
    tab.click("New bakery…")
    tab.click(answer)
    expect purse(tab) == coins
  }

  expect tab.count(css(".tray")) == 0 and tab.is_disabled("Undo")
}

test "a damaged save is reported" {
  tab = open_game(Save { coins: -5 })
  expect tab.is_visible("Your saved bakery couldn’t be read, so this is a new one.")
  expect purse(tab) == "70"
}

test "a saved plan with a recipe that hasn't been learned is reported, and isn't forecast" {
  tab = open_game(Save { trays: [tray(:pretzels, :low, 4, 7)] })
  expect tab.is_visible("Your saved bakery couldn’t be read, so this is a new one.")
  expect tab.count(css(".tray")) == 0 and takings(tab) == "0"
}

test "random play never panics" {
  set_time_limit(120s)
  tab = open_game(Save { coins: 5000 })
  for recipe in ["Flatbread", "Loaves", "Custards"] { tab.click("Add {recipe}") }
  tab.run_random_steps(80)
}

test "every tab fits a phone" {
  tab = open_tab("/")
  tab.resize(390, 800)
  tab.click("Add Dried fruit")
  for name in ["New recipes", "Builder", "Pantry", "Ledger", "Menu"] {
    tab.click(name)
    expect not tab.overflows_horizontally(css("html"))
  }
}

test "a save with a huge purse is reported, and its text is kept" {
  coins = each(72_057_594_037_927_916, 1_000_000_000_001)
  save = Save { ..new_game, coins, trays: six_trays }
  tab = open_game(save)
  expect tab.is_visible("Your saved bakery couldn’t be read, so this is a new one.")
  expect purse(tab) == "70" and tab.count(css(".tray")) == 0
  tab.click("Add Loaves")
  expect tab.stored(:local, "bakery.unread") == save.text()
}

test "a purse of a million opens, and can be baked" {
  tab = open_game(Save { ..new_game, coins: 1_000_000, trays: six_trays })
  tab.click("Light the oven")
  tab.reload()
  expect purse(tab) == "1,000,097"
}

// These are all of a save's numbers that no rule of the game bounds, and one that it doesn't know.
const saves_with_a_hole = [
  `{"coins": ?}`,
  `{"day": ?}`,
  `{"pantry": {"measures": [["flour", 1], ["cheese", ?]]}}`,
  `{"day": 1, "ledger": [{"day": 0, "takings": ?, "costs": 0}]}`,
  `{"day": 1, "ledger": [{"day": 0, "takings": 0, "costs": ?}]}`,
  `{"building": {"cellar": [?]}}`,
]

test "a save is read just if no number in it is over a trillion, and can then be baked" {
  number = each(999_999_999_999, 1_000_000_000_000, 1_000_000_000_001, 72_057_594_037_927_916)
  tab = open_text(each(saves_with_a_hole).replace("?", "{number}"))
  expect tab.count(css(".alert.warning")) == if number > 1_000_000_000_000 { 1 } else { 0 }
  tab.click("Add Loaves")
  tab.click("Light the oven")
  expect tab.is_visible("Skip to dusk")
}

test "a save may leave out any field, or any part of the building" {
  (text, whole) = each(
    (`{}`, Save {}),
    (`{"coins": 900}`, Save { coins: 900 }),
    (`{"day": 3, "age": "kindler"}`, Save { day: 3, age: :kindler }),
    (`{"building": {"loft": 1}}`, Save { building: Building { loft: 1 } }),
  )
  tab = open_text(text)
  expect tab.count(css(".alert.warning")) == 0
  tab.click("Charcoal")
  expect saved(tab) == Save { ..whole, meal: Meal { fuel: :charcoal, bundles: 4 } }.bakery()
}
