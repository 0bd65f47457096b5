// Undo, reloads and other tabs, where they meet a bake.
import json
import random
import test_tabs { BrowserTab, css, open_tab, wait }
import ./helpers {
  Save, hold, let_go, move_to, new_game, open_game, purse, save_unheard, saved, takings,
}
import ./rules/bakery { Bakery }
import ./rules/helpers as samples { tray }

with test_tabs

test "a tab that missed a bake can't bake that day again, or the next one unseen" {
  tab = open_tab("/")
  tab.click("Add Loaves")
  var newest = saved(tab)
  newest.bake()
  if each(false, true) { newest.sleep() }
  save_unheard(tab, newest)
  tab.click("Light the oven")
  expect saved(tab) == newest and purse(tab) == "73"
}

test "Undo in a tab that missed a bake doesn't touch the plan" {
  tab = open_tab("/")
  tab.click("Add Loaves")
  var newest = saved(tab)
  newest.bake()
  if each(false, true) { newest.sleep() }
  save_unheard(tab, newest)
  tab.click("Undo")
  expect saved(tab) == newest and tab.is_disabled("Undo")
}

test "a tab that missed a purchase doesn't buy the next stage at a price that it never showed" {
  tab = open_game(Save { coins: 500 })
  tab.click("Builder")
  var newest = saved(tab)
  newest.improve(:walls)
  save_unheard(tab, newest)
  tab.click("Build Double brick for 110")
  expect saved(tab) == newest and purse(tab) == "390"
  wait(1s)
  tab.click("Build Clay jacket for 320")
  expect purse(tab) == "70"
}

test "agreeing to light empty shelves doesn't bake what another tab has put there since" {
  (tab, other) = (open_tab("/"), open_tab("/"))
  tab.click("Light the oven")
  other.click("Add Loaves")
  wait(1s)
  tab.click("Light it anyway")
  expect tab.is_visible("The bakery has changed in another tab. Have another look.")
  expect not saved(tab).is_baked and saved(tab).pantry.stock(:flour) == 8
  tab.click("Light the oven")
  expect saved(tab).is_baked and saved(tab).pantry.stock(:flour) == 6
}

fn ask_to_start_over(tab: BrowserTab) {
  tab.click("How to play")
  tab.click("New bakery…")
}

test "starting over doesn't erase what another tab has done unseen" {
  tab = open_game(Save { coins: 500 })
  ask_to_start_over(tab)
  var newest = saved(tab)
  newest.improve(:walls)
  tab.store(:local, "bakery", json.encode(newest), is_heard: each(false, true))
  tab.click("Start over")
  expect saved(tab) == newest and purse(tab) == "390"
  expect tab.is_visible("The bakery has changed in another tab. Have another look.")
  ask_to_start_over(tab)
  tab.click("Start over")
  expect saved(tab) == Bakery()
}

// The loaves would be ruined where they were, and are perfect where the finger holds them.
fn holding_loaves() -> BrowserTab {
  tab = open_game(Save { trays: [tray(:loaves, :hearth, 0, 4)] })
  hold(tab, :finger, :shelf(1.0, 1))
  move_to(tab, :finger, :shelf(9.0, 1))
  expect takings(tab) == "19"
  tab
}

test "lighting the oven in the middle of a drag bakes the plan that's previewed" {
  tab = holding_loaves()
  tab.click("Light the oven")
  let_go(tab, :finger)
  expect saved(tab).ledger.map(entry => entry.takings) == [19]
}

test "a drag that's refused doesn't leave some other plan to be baked" {
  tab = holding_loaves()
  var newest = saved(tab)
  newest.buy_sack(:milk)
  save_unheard(tab, newest)
  tab.click("Light the oven")
  let_go(tab, :finger)
  expect saved(tab) == newest
}

// An erased save is a new bakery, which refuses the first click. A damaged one is written over.
test "a tab goes on playing if its save is erased or damaged unheard" {
  (text, coins, trays) = each((some("damaged"), "500", 2), (none, "70", 1))
  tab = open_game(Save { coins: 500 })
  tab.store(:local, "bakery", text, is_heard: false)
  for _ in 0..2 { tab.click("Add Loaves") }
  expect purse(tab) == coins and saved(tab).plan.trays.size == trays
}

test "a bake that can't be saved still takes its flour once" {
  tab = open_tab("/")
  tab.click("Add Loaves")
  tab.set_storage_full(true)
  tab.click("Light the oven")
  tab.click("Skip to dusk")
  if each(false, true) { tab.set_storage_full(false) }
  tab.click("On to summer")
  tab.set_storage_full(false)
  tab.click("Charcoal")
  expect saved(tab).day == 1 and saved(tab).ledger.size == 1
  expect saved(tab).pantry.stock(:flour) == 6 and purse(tab) == "73"
}

test "a tray, a recipe and a show are all let go when another tab starts over" {
  tab = open_game(Save { coins: 500 })
  for button in [
    "New recipes",
    "Learn Honey buns for 90",
    "Menu",
    "Add Honey buns",
    "Light the oven",
  ] {
    tab.click(button)
  }

  tab.focus(css(".tray"))
  other = open_tab("/")
  for button in ["How to play", "New bakery…", "Start over"] { other.click(button) }
  wait(100ms)
  expect purse(tab) == "70" and tab.is_visible("Light the oven") and tab.is_disabled("Undo")
  expect tab.attribute("Choose Flatbread", "aria-pressed") == "true"
}

fn lit_in_winter() -> BrowserTab {
  tab = open_game(Save { day: 3, coins: 500 })
  tab.click("Add Loaves")
  tab.click("Light the oven")
  tab
}

test "a tab that missed the new year doesn't call it lean after one day" {
  tab = lit_in_winter()
  tab.click("Skip to dusk")
  tab.click("Close the year")
  expect tab.is_visible("A lean year")
  var newest = saved(tab)
  newest.sleep()
  newest.bake()
  save_unheard(tab, newest)
  tab.click("Begin year 2")
  expect not tab.is_visible("A lean year") and tab.is_visible("On to summer")
}

test "a tab that catches up with a later day shows just what a new tab does" {
  set_time_limit(120s)
  tab = lit_in_winter()

  // Each tab keeps its own chosen recipe, and this is a new tab's.
  tab.click("Choose Flatbread")
  for button in ["Skip to dusk", "Close the year"][..each(0..=2)] { tab.click(button) }
  var newest = saved(tab)
  for _ in 0..each(1, 2, 8) {
    if newest.is_baked { newest.sleep() } else { newest.bake() }
  }

  tab.store(:local, "bakery", json.encode(newest))
  wait(100ms)
  expect tab.screen() == open_tab("/").screen()
}

type Deed = add_loaves | undo | next_step | reload
data Turn { in_second_tab: Bool, deed: Deed }

// What the game should have come to, as a player would count it. `undos` has an item for each tab.
data Model {
  flour: Int = 8,
  trays: Int = 0,
  bakes: Int = 0,
  is_baked: Bool = false,
  undos: [Int; 2] = [0, 0],
}

// Takes a turn both on the page and in the model. The oven has the right heat for two trays.
fn take_turn(tab: BrowserTab, which: Int, deed: Deed, edit model: Model) {
  match deed {
    :add_loaves => if not model.is_baked and model.trays < 2 {
      tab.click("Add Loaves")
      model.trays += 1
      model.undos[which] += 1
      model.undos[1 - which] = 0
    }
    :undo => if model.undos[which] > 0 {
      tab.click("Undo")
      model.trays -= 1
      model.undos[which] -= 1
    }
    :next_step if model.is_baked => {
      if tab.is_visible("Skip to dusk") { tab.click("Skip to dusk") }
      tab.click(css(".next-step"))
      if model.bakes % 4 == 0 { tab.click("Begin year {model.bakes / 4 + 1}") }
      model.is_baked = false
    }
    :next_step => {
      tab.click("Light the oven")
      if model.trays == 0 { tab.click("Light it anyway") }
      model.flour = max(model.flour - 2 * model.trays, 0)
      model.bakes += 1
      model.is_baked = true
      model.undos = [0, 0]
    }
    :reload => {
      tab.reload()
      model.undos[which] = 0
    }
  }
}

fn play_in_two_tabs(turns: [Turn]) {
  tabs = [open_game(new_game), open_tab("/")]
  var model = Model {}
  for turn in turns {
    which = if turn.in_second_tab { 1 } else { 0 }
    take_turn(tabs[which], which, turn.deed, edit model)
    wait(100ms)

    bakery = saved(tabs[which])
    expect bakery.pantry.stock(:flour) == model.flour and bakery.ledger.size == model.bakes
    for i, tab in tabs {
      expect tab.count(css(".tray")) == model.trays
      expect tab.is_visible("Light the oven") != model.is_baked
      expect tab.is_enabled("Undo") == (model.undos[i] > 0)
    }
  }
}

// Opening the tabs is the slow part, so this plays a few long games and not many short ones.
test "two tabs that plan, undo, bake and reload at random use each day's flour once" {
  set_time_limit(120s)
  var dice = random.new(each(1..=12))
  play_in_two_tabs(List.filled_by(30, _ => Turn {
    in_second_tab: dice.below(2) == 1,
    deed: Deed.all[dice.below(Deed.all.size)],
  }))
}

test "two tabs take turns through a whole year, until the flour has run out" {
  set_time_limit(120s)
  deeds = [Deed.add_loaves, :add_loaves, :undo, :next_step, :reload, :next_step]
  play_in_two_tabs(List.filled_by(30, i => Turn { in_second_tab: i % 7 >= 3, deed: deeds[i % 6] }))
}
