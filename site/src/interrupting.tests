// Undo, reloads and other tabs, where they meet a bake.
import json
import test_tabs { BrowserTab, css, open_tab, wait }
import ./helpers { open_saved, purse }
import ./rules/bakery { Bakery }
import ./rules/helpers as samples { plan_of, tray }

with test_tabs

fn saved(tab: BrowserTab) -> Bakery {
  json.decode<Bakery>(tab.stored(:local, "bakery") else panic("nothing is saved"))
}

// Saves as another tab would while this one is frozen, so that it doesn't hear.
fn save_unheard(tab: BrowserTab, bakery: Bakery) {
  tab.store(:local, "bakery", json.encode(bakery), is_heard: false)
}

test "a tab that missed a bake can't bake that day again, or the next one unseen" {
  tab = open_tab("/")
  tab.click("Add Loaves")
  var newest = saved(tab)
  newest.bake()
  if each(false, true) { newest.sleep() }
  save_unheard(tab, newest)
  tab.click("Light the oven")
  expect saved(tab) == newest and purse(tab) == "73"
}

test "Undo in a tab that missed a bake doesn't touch the plan" {
  tab = open_tab("/")
  tab.click("Add Loaves")
  var newest = saved(tab)
  newest.bake()
  if each(false, true) { newest.sleep() }
  save_unheard(tab, newest)
  tab.click("Undo")
  expect saved(tab) == newest and tab.is_disabled("Undo")
}

test "a tab that missed a purchase doesn't buy the next stage at a price that it never showed" {
  tab = open_saved(`{"coins": 500}`)
  tab.click("Builder")
  var newest = saved(tab)
  newest.improve(:walls)
  save_unheard(tab, newest)
  tab.click("Build Double brick for 110")
  expect saved(tab) == newest and purse(tab) == "390"
  wait(1s)
  tab.click("Build Clay jacket for 320")
  expect purse(tab) == "70"
}

test "agreeing to light empty shelves doesn't bake what another tab has put there since" {
  (tab, other) = (open_tab("/"), open_tab("/"))
  tab.click("Light the oven")
  other.click("Add Loaves")
  wait(1s)
  tab.click("Light it anyway")
  expect tab.is_visible("The bakery has changed in another tab. Have another look.")
  expect not saved(tab).is_baked and saved(tab).pantry.stock(:flour) == 8
  tab.click("Light the oven")
  expect saved(tab).is_baked and saved(tab).pantry.stock(:flour) == 6
}

// The loaves would be ruined where they were, and are perfect where the finger holds them.
fn holding_loaves() -> BrowserTab {
  tab = open_saved(json.fill(`{"plan": ?}`, plan_of([tray(:loaves, :hearth, 0, 4)])))
  quarter = tab.bounding_box(css("#shelves")).width / 48.0
  tab.finger_down(css("#shelves"), 1.0 * quarter, 66.0)
  tab.finger_move(css("#shelves"), 9.0 * quarter, 66.0)
  expect tab.texts(css(".estimate dd")).first() == "19"
  tab
}

test "lighting the oven in the middle of a drag bakes the plan that's previewed" {
  tab = holding_loaves()
  tab.click("Light the oven")
  tab.finger_up()
  expect saved(tab).ledger.map(entry => entry.takings) == [19]
}

test "a drag that's refused doesn't leave some other plan to be baked" {
  tab = holding_loaves()
  var newest = saved(tab)
  newest.buy_sack(:milk)
  save_unheard(tab, newest)
  tab.click("Light the oven")
  tab.finger_up()
  expect saved(tab) == newest
}

// An erased save is a new bakery, which refuses the first click. A damaged one is written over.
test "a tab goes on playing if its save is erased or damaged unheard" {
  (text, coins, trays) = each((some("damaged"), "500", 2), (none, "70", 1))
  tab = open_saved(`{"coins": 500}`)
  tab.store(:local, "bakery", text, is_heard: false)
  for _ in 0..2 { tab.click("Add Loaves") }
  expect purse(tab) == coins and saved(tab).plan.trays.size == trays
}

test "a bake that can't be saved still takes its flour once" {
  tab = open_tab("/")
  tab.click("Add Loaves")
  tab.set_storage_full(true)
  tab.click("Light the oven")
  tab.click("Skip to dusk")
  if each(false, true) { tab.set_storage_full(false) }
  tab.click("On to summer")
  tab.set_storage_full(false)
  tab.click("Charcoal")
  expect saved(tab).day == 1 and saved(tab).ledger.size == 1
  expect saved(tab).pantry.stock(:flour) == 6 and purse(tab) == "73"
}
