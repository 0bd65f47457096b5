// New recipes, the Builder, the Pantry and the Ledger.
import test_tabs { css, open_tab, wait }
import ./helpers {
  Pointer, Save, curve_points, estimate, new_game, open_game, press_at, purse, stock,
}
import ./rules/bakery { Entry }
import ./rules/helpers as samples { at, tray }

with test_tabs

test "thicker walls flatten the curve, and show in the picture" {
  tab = open_game(Save { coins: 500 })
  tab.click("Builder")
  expect tab.has_text(
    css(".part-walls"),
    "leak 3.2% of the warmth each quarter hour, down from 4.0%",
  )
  tab.double_click("Build Double brick for 110")
  expect purse(tab) == "390" and tab.count(css(".wall")) == 2
  expect curve_points(tab).starts_with("0,330 0,330 1,320")
}

test "each of the door's stages says what it saves, until the mason can do no better" {
  tab = open_game(Save { ..new_game, coins: 600 })
  tab.click("Builder")
  for (button, benefit) in [
    ("Build Iron door for 70", "Each opening steals 2.2% of the warmth, down from 3.6%."),
    ("Build Brass hatch for 450", "Each opening steals 1.0% of the warmth, down from 2.2%."),
  ] {
    expect tab.texts(css(".part-door .benefit")) == [benefit]
    tab.click(button)
  }

  expect tab.texts(css(".part-door > *")) == ["Brass hatch ✓", "The mason can do no better."]
  expect tab.count(css(".part-door button")) == 0 and purse(tab) == "80"
}

test "a shelf and a loft each add a row to the plan" {
  tab = open_game(Save { coins: 500 })
  tab.click("Builder")
  tab.click("Build Three shelves for 160")
  tab.click("Build Drying loft for 200")
  expect tab.texts(css(".lane .row-label")) == ["Loft", "Mid shelf", "Low shelf", "Hearth"]
  expect tab.count(css(".shelf")) == 4 and tab.is_disabled("Build Four shelves for 700")
  expect (tab.attribute(css(".loft-curve"), "points") else "").starts_with("0,144 0,144 1,139")
}

test "a ruined tray's flour leaves the pantry once, however the day is interrupted" {
  tab = open_tab("/")
  tab.click("Add Loaves")
  for _ in 0..4 { tab.click("Longer") }
  tab.click("Pantry")
  tab.click("Sack of flour for 12")
  expect stock(tab, "flour") == "Have 16, need 2"
  tab.click("Light the oven")
  wait(3s)
  tab.reload()
  expect tab.has_text(css(".receipt li"), "Loaves × 1 (1 ruined)")
  tab.click("On to summer")
  tab.click("Pantry")
  expect stock(tab, "flour") == "Have 14, need 2" and purse(tab) == "42"
}

test "milk and eggs are dear in winter, and cheese is cheap" {
  tab = open_game(Save {
    ..new_game,
    day: 3,
    trays: [tray(:custards, :hearth, at(10, 0), at(11, 15))],
  })

  expect estimate(tab) == ["17", "-20", "-9", "-12"]
  tab.click("Pantry")
  expect tab.count(css(".cards .badge")) == 3
  for (name, badge, price) in [
    ("milk", "Dear", 18), ("eggs", "Dear", 18), ("cheese", "Cheap", 24),
  ] {
    expect tab.texts(css(".stock-{name} .badge")) == [badge]
    expect tab.is_visible("Sack of {name} for {price}")
  }
}

test "a double click buys two sacks, or one if the purse covers no more" {
  tab = open_tab("/")
  tab.click("Pantry")
  tab.double_click("Sack of flour for 12")
  expect stock(tab, "flour") == "Have 24, need 0" and purse(tab) == "46"
  tab.double_click("Sack of cheese for 30")
  expect stock(tab, "cheese") == "Have 8, need 0" and purse(tab) == "16"
}

// The pointer rests near the button's top, so it misses if a purchase moves the button at all. The
// purse loses a digit on the way, and the stock gains two.
test "every quick click on one spot buys a sack, however full the pantry gets" {
  set_time_limit(120s)
  tab = open_game(Save { coins: 1020 })
  tab.resize(each(1280, 1021, 390), 800)
  tab.click("Pantry")
  name = each("flour", "cheese")
  tab.point_at(css(".stock-{name} button"), 40.0, 2.0)
  for sacks in 1..=13 {
    tab.pointer_down()
    tab.pointer_up()
    expect stock(tab, name) == "Have {8 * sacks}, need 0"
  }
}

test "the ledger lists the days, with the latest first" {
  tab = open_tab("/")
  tab.click("Ledger")
  expect tab.is_visible("Nothing has been baked yet.")
  ledger = [Entry { day: 3, takings: 90, costs: 20 }, Entry { day: 4, takings: 45, costs: 40 }]
  tab.store(:local, "bakery", Save { day: 5, ledger }.text())
  wait(1s)
  expect tab.texts(css("tbody td"))
    == ["Spring, year 2", "45", "40", "5", "Winter, year 1", "90", "20", "70"]
}

test "five presses on one spot buy five sacks, though the third leaves the purse short" {
  set_time_limit(120s)
  (width, pointer) = each((390, Pointer.mouse), (1000, Pointer.mouse), (360, Pointer.finger))
  tab = open_tab("/")
  tab.resize(width, 844)
  for recipe in ["Custards", "Custards", "Custards", "Dried fruit", "Dried fruit"] {
    wait(1s)
    tab.click("Add {recipe}")
  }

  tab.click("Pantry")
  sack = "Sack of flour for 12"
  tab.scroll_by("Pantry", 0.0, tab.bounding_box(sack).y - 422.0)
  spot = tab.bounding_box(sack)
  for _ in 0..5 {
    press_at(tab, pointer, :window(spot.x + 40.0, spot.y + 13.0))
  }

  expect stock(tab, "flour") == "Have 48, need 0" and purse(tab) == "10"
  expect tab.is_visible("You’re 30 coins short. Use less fuel, or bake fewer trays.")
}

// The plan costs 112, of which 48 is for eggs. Flour leaves the purse short, and eggs make that up.
// The tall window can't scroll, and the others show only the foot of the takings if they can.
test "no sack moves the pantry's buttons, as the purse falls short and recovers" {
  set_time_limit(120s)
  (width, height) = each((320, 640), (390, 844), (1020, 2400), (1021, 420), (1280, 800))
  trays = List.filled_by(24, time => tray(:custards, :hearth, time, time + 1))
  tab = open_game(Save { coins: 120, trays })
  tab.resize(width, height)
  tab.click("Pantry")
  tab.scroll_by("Pantry", 0.0, tab.bounding_box("Light the oven").y)
  for (ingredient, warnings) in [("flour", 1), ("eggs", 1), ("eggs", 0), ("fruit", 1)] {
    sack = css(".stock-{ingredient} button")
    tab.hover(sack)
    cards = tab.bounding_boxes(css(".cards footer"))
    tab.click(sack)
    expect tab.count(css(".short")) == warnings
    expect tab.bounding_boxes(css(".cards footer")) == cards
  }
}

test "a recipe is paid for once, even on a double click, and joins the menu" {
  tab = open_game(Save { coins: 300 })
  tab.click("New recipes")
  expect tab.is_disabled("Learn Ember naan for 420")
  tab.double_click("Learn Honey buns for 90")
  expect purse(tab) == "210"
  tab.click("Menu")
  expect tab.texts(css(".recipe-honey_buns .ingredients")) == ["1 flour, 1 honey"]
}

test "the shops are shut in the evening, but the Menu and the Ledger aren't shops" {
  tab = open_game(Save { ..new_game, coins: 500 })
  for button in ["Add Loaves", "Light the oven", "Skip to dusk"] { tab.click(button) }
  expect tab.texts(css(".hint"))
    == ["Select a tray to see the temperatures that it passed through."]
  for name in ["New recipes", "Builder", "Pantry", "Menu", "Ledger"] {
    tab.click(name)
    is_shop = name is not "Menu" | "Ledger"
    expect tab.is_visible("The shops open again in the morning.") == is_shop
    if is_shop {
      expect tab.count(css(".cards button:disabled")) == tab.count(css(".cards button")) > 0
    }
  }
}
