// Which saves can be read: damaged ones, huge ones and those of older versions.
import test_tabs { css }
import ./helpers {
  Save, estimate, new_game, open_game, open_text, places, purse, saved, stock, takings,
}
import ./rules/building { Building }
import ./rules/helpers as samples { six_trays, tray }
import ./rules/salamander { Meal }

with test_tabs

test "a save may leave out any field, or any part of the building" {
  (text, whole) = each(
    (`{}`, Save {}),
    (`{"coins": 900}`, Save { coins: 900 }),
    (`{"day": 3, "age": "kindler"}`, Save { day: 3, age: :kindler }),
    (`{"building": {"loft": 1}}`, Save { building: Building { loft: 1 } }),
  )
  tab = open_text(text)
  expect tab.count(css(".alert.warning")) == 0
  tab.click("Charcoal")
  expect saved(tab) == Save { ..whole, meal: Meal { fuel: :charcoal, bundles: 4 } }.bakery()
}

test "a damaged save is reported" {
  tab = open_game(Save { coins: -5 })
  expect tab.is_visible("Your saved bakery couldn’t be read, so this is a new one.")
  expect purse(tab) == "70"
}

test "a saved plan with a recipe that hasn't been learned is reported, and isn't forecast" {
  tab = open_game(Save { trays: [tray(:pretzels, :low, 4, 7)] })
  expect tab.is_visible("Your saved bakery couldn’t be read, so this is a new one.")
  expect tab.count(css(".tray")) == 0 and takings(tab) == "0"
}

test "a save with a huge purse is reported, and its text is kept" {
  coins = each(72_057_594_037_927_916, 1_000_000_000_001)
  save = Save { ..new_game, coins, trays: six_trays }
  tab = open_game(save)
  expect tab.is_visible("Your saved bakery couldn’t be read, so this is a new one.")
  expect purse(tab) == "70" and tab.count(css(".tray")) == 0
  tab.click("Add Loaves")
  expect tab.stored(:local, "bakery.unread") == save.text()
}

test "a purse of a million opens, and can be baked" {
  tab = open_game(Save { ..new_game, coins: 1_000_000, trays: six_trays })
  tab.click("Light the oven")
  tab.reload()
  expect purse(tab) == "1,000,097"
}

// These are all of a save's numbers that no rule of the game bounds, and one that it doesn't know.
const saves_with_a_hole = [
  `{"coins": ?}`,
  `{"day": ?}`,
  `{"pantry": {"measures": [["flour", 1], ["cheese", ?]]}}`,
  `{"day": 1, "ledger": [{"day": 0, "takings": ?, "costs": 0}]}`,
  `{"day": 1, "ledger": [{"day": 0, "takings": 0, "costs": ?}]}`,
  `{"building": {"cellar": [?]}}`,
]

test "a save is read just if no number in it is over a trillion, and can then be baked" {
  number = each(999_999_999_999, 1_000_000_000_000, 1_000_000_000_001, 72_057_594_037_927_916)
  tab = open_text(each(saves_with_a_hole).replace("?", "{number}"))
  expect tab.count(css(".alert.warning")) == if number > 1_000_000_000_000 { 1 } else { 0 }
  tab.click("Add Loaves")
  tab.click("Light the oven")
  expect tab.is_visible("Skip to dusk")
}

test "the text of a save that couldn't be read outlasts starting over and playing on" {
  tab = open_text("damaged")
  for button in ["How to play", "New bakery…", "Start over"] { tab.click(button) }
  tab.click("Add Loaves")
  expect saved(tab).plan.trays.size == 1 and tab.stored(:local, "bakery.unread") == "damaged"
}

// The game saved this when trays still sold as they came out. The same trays now take 55.
const older_evening =
  `{"day":0,"is_baked":true,"coins":101,"age":"hatchling","meal":{"fuel":"oak","bundles":4},`
    + `"building":{"walls":0,"shelves":0,"door":0,"loft":0,"cupboard":0},`
    + `"recipes":["flatbread","loaves","custards","dried_fruit"],"pantry":{"measures":[`
    + `["flour",2],["milk",0],["eggs",0],["fruit",0],["butter",0],["honey",0],["cheese",0]]},`
    + `"plan":{"trays":[{"recipe":"loaves","space":"hearth","start":5,"end":8},`
    + `{"recipe":"loaves","space":"hearth","start":8,"end":12},`
    + `{"recipe":"loaves","space":"low","start":8,"end":12}],"propped":[]},`
    + `"ledger":[{"day":0,"takings":47,"costs":16}],"is_legend":false}`

test "an evening that was saved under the old order of selling keeps its pay, and says so" {
  tab = open_text(older_evening)
  expect tab.texts(css(".receipt dd")) == ["47", "-16", "31"] and purse(tab) == "101"
  expect tab.has_text(css(".receipt"), "This day keeps what it was paid under older rules.")
  tab.click("On to summer")
  expect purse(tab) == "101" and tab.texts(css(".goal strong")) == ["47 of 600"]
}

// The game saved this before there were scales.
const older_morning =
  `{"day":0,"is_baked":false,"coins":360,"age":"hatchling","meal":{"fuel":"oak","bundles":4},`
    + `"building":{"walls":0,"shelves":0,"door":0,"loft":0,"cupboard":1},`
    + `"recipes":["flatbread","loaves","custards","dried_fruit"],`
    + `"pantry":{"measures":[["flour",8]]},"plan":{"trays":[`
    + `{"recipe":"custards","space":"hearth","start":17,"end":21},`
    + `{"recipe":"custards","space":"low","start":17,"end":21},`
    + `{"recipe":"custards","space":"hearth","start":21,"end":27},`
    + `{"recipe":"custards","space":"low","start":21,"end":27},`
    + `{"recipe":"dried_fruit","space":"hearth","start":28,"end":40},`
    + `{"recipe":"dried_fruit","space":"low","start":28,"end":40}],"propped":[]},`
    + `"ledger":[],"is_legend":false}`

test "a game that was saved before there were scales opens as it was, and has them for sale" {
  tab = open_text(older_morning)
  expect purse(tab) == "360" and estimate(tab)[2] == "-28"
  expect places(tab) == [
    "Custards, Hearth, 10:15 to 11:15",
    "Custards, Low shelf, 10:15 to 11:15",
    "Custards, Hearth, 11:15 to 12:45",
    "Custards, Low shelf, 11:15 to 12:45",
    "Dried fruit, Hearth, 13:00 to 16:00",
    "Dried fruit, Low shelf, 13:00 to 16:00",
  ]
  tab.click("Pantry")
  expect stock(tab, "flour") == "Have 8, need 0" and stock(tab, "eggs") == "Have 0, need 8"
  tab.click("Builder")
  expect tab.is_visible("Warming cupboard ✓") and tab.is_enabled("Build Baker's scales for 250")
}
