// The baker's scales, and all that follows from needing less.
import test_tabs { BrowserTab, css }
import ./helpers { Save, estimate, new_game, open_game, purse, saved, stock }
import ./rules/helpers as samples { at, on_both_shelves, tray }
import ./rules/plan { Tray }

with test_tabs

const build_label = "Build Baker's scales for 250"

const bread = on_both_shelves(:flatbread, at(6, 15), at(6, 45))
  + on_both_shelves(:flatbread, at(6, 45), at(7, 15))
  + on_both_shelves(:loaves, at(7, 45), at(8, 45))

const sweets = on_both_shelves(:custards, at(10, 15), at(11, 15))
  + on_both_shelves(:custards, at(11, 15), at(12, 45))
  + on_both_shelves(:dried_fruit, at(13, 0), at(16, 0))

// A new game on the Pantry's tab, with `coins` left once the scales have been bought.
fn with_scales(trays: [Tray], coins: Int) -> BrowserTab {
  tab = open_game(Save { ..new_game, coins: coins + 250, trays })
  build_scales(tab)
  tab
}

fn build_scales(tab: BrowserTab) {
  tab.click("Builder")
  tab.click(build_label)
  tab.click("Pantry")
}

fn bake(tab: BrowserTab) {
  tab.click("Light the oven")
  tab.click("Skip to dusk")
}

test "the scales are the Builder's last card, and can't be built with 249 coins" {
  tab = open_game(Save { ..new_game, coins: 249 })
  tab.click("Builder")
  expect tab.texts(css(".cards h3"))[4..] == ["Warming cupboard", "Baker's scales"]
  expect tab.texts(css(".part-scales .benefit"))
    == ["Nothing is spilled, so a day's baking needs a quarter less of each ingredient."]
  expect tab.has_text(css(".part-scales"), "Stage 1 of 1") and tab.is_disabled(build_label)
}

test "the scales cost 250, and are still built after a reload and the next morning" {
  tab = open_game(Save { ..new_game, coins: 300, trays: bread })
  tab.click("Builder")
  tab.click(build_label)
  expect purse(tab) == "50" and tab.is_visible("Baker's scales ✓")
  expect tab.count(css(".part-scales button")) == 0
  tab.reload()
  tab.click("Builder")
  expect purse(tab) == "50" and tab.is_visible("Baker's scales ✓")
  bake(tab)
  tab.click("On to summer")
  expect tab.is_visible("Baker's scales ✓")
}

test "the scales cut the flour that's needed at once, and what's saved is there in the summer" {
  tab = open_game(Save { ..new_game, coins: 320, trays: bread })
  tab.click("Pantry")
  expect stock(tab, "flour") == "Have 8, need 8" and estimate(tab) == ["66", "-16", "0", "50"]
  build_scales(tab)
  expect stock(tab, "flour") == "Have 8, need 6" and estimate(tab) == ["66", "-16", "0", "50"]
  expect tab.count(css(".stock-flour .full")) == 8 and tab.count(css(".stock-flour .needed")) == 6
  bake(tab)
  expect stock(tab, "flour") == "Have 2, need 0" and purse(tab) == "120"
  tab.click("On to summer")
  expect stock(tab, "flour") == "Have 2, need 6" and estimate(tab)[2] == "-12"
}

test "the scales cut the groceries in the estimate, the receipt and the ledger, but no recipe" {
  set_time_limit(120s)
  tab = open_game(Save { ..new_game, coins: 320, trays: sweets })
  tab.click("Pantry")
  expect estimate(tab) == ["74", "-16", "-28", "30"]
  build_scales(tab)
  expect estimate(tab) == ["74", "-16", "-21", "37"]
  expect ["milk", "eggs", "fruit"].map(name => stock(tab, name))
    == ["Have 0, need 3", "Have 0, need 6", "Have 0, need 3"]
  tab.click("Menu")
  expect tab.texts(css(".recipe-custards .ingredients")) == ["1 milk, 2 eggs"]
  bake(tab)
  expect purse(tab) == "107" and tab.texts(css(".receipt dd")) == ["74", "-37", "37"]
  tab.click("Ledger")
  expect tab.texts(css("tbody td")) == ["Spring, year 1", "74", "37", "37"]
}

test "with the scales, the oven can be lit with 37 coins" {
  tab = with_scales(sweets, 37)
  bake(tab)
  expect purse(tab) == "74"
}

test "with the scales, the oven can't be lit with 36 coins" {
  tab = with_scales(sweets, 36)
  expect tab.is_disabled("Light the oven")
  expect tab.has_text(css(".short"), "You’re 1 coin short.")
}

test "a sack still holds eight measures, and what the scales save of it stays in the pantry" {
  tab = with_scales(sweets, 70)
  tab.click("Sack of eggs for 6")
  expect stock(tab, "eggs") == "Have 8, need 6" and estimate(tab)[2] == "-15"
  bake(tab)
  expect saved(tab).pantry.stock(:eggs) == 2 and purse(tab) == "107"
}

// The recipes add up to 1 flour, 3 milk and 6 eggs. Tray by tray, nothing would be saved.
test "the day's need is rounded up to whole measures, so a lone flatbread still takes its flour" {
  tab = with_scales(sweets[..3] + [tray(:flatbread, :hearth, at(6, 15), at(6, 45))], 70)
  expect ["flour", "milk", "eggs"].map(name => stock(tab, name))
    == ["Have 8, need 1", "Have 0, need 3", "Have 0, need 5"]
  expect estimate(tab)[2] == "-11"
  bake(tab)
  expect saved(tab).pantry.stock(:flour) == 7 and tab.texts(css(".receipt dd"))[1] == "-27"
}
