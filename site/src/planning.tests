import test_tabs { BrowserTab, becomes_true, css, open_tab }
import ./helpers {
  Save, curve_points, hold, let_go, move_to, open_game, panel_title, press_at, purse,
}
import ./rules/building { Building }
import ./rules/helpers as samples { tray }
import ./rules/salamander { Meal }

with test_tabs

test "added trays share the door, and the curve drops by what they steal" {
  tab = open_tab("/")
  tab.click("Add Flatbread")
  tab.click("Add Flatbread")
  expect tab.is_visible("Flatbread, Hearth, 6:15 to 6:45, Perfect")
  expect tab.is_visible("Flatbread, Low shelf, 6:15 to 6:45, Perfect")
  expect tab.texts(css(".stolen")) == ["−19", "−9"]
  expect tab.texts(css(".recipe-flatbread .demand")) == ["2 of 4 wanted"]
  expect curve_points(tab).starts_with("0,330 0,330 1,318 1,299 2,288 2,288 3,278 3,269")
}

test "a click on a shelf puts in the tray that was shown under the pointer" {
  tab = open_tab("/")
  tab.click("Choose Loaves")
  move_to(tab, :mouse, :shelf(8.5, 0))
  expect tab.texts(css(".proposal")) == ["★★★"]
  press_at(tab, :mouse, :shelf(8.5, 0))
  expect tab.is_visible("Loaves, Low shelf, 8:00 to 9:00, Perfect")
  expect tab.count(css(".proposal")) == 0
}

test "Add says so when there's no room left at the right heat" {
  tab = open_tab("/")
  for _ in 0..8 { tab.click("Add Flatbread") }
  expect tab.is_visible("No free shelf has the right heat for flatbread.")
  expect tab.count(css(".tray")) < 8
}

test "the door can be propped and shut again from the keyboard" {
  tab = open_tab("/")
  tab.press_in("Prop the door open at 6:00", "right")
  tab.press("enter")
  expect curve_points(tab).contains("1,318 1,283 2,273")
  tab.press("enter")
  expect curve_points(tab).contains("1,318 2,306")
}

test "a recipe is paid for once, even on a double click, and joins the menu" {
  tab = open_game(Save { coins: 300 })
  tab.click("New recipes")
  expect tab.is_disabled("Learn Ember naan for 420")
  tab.double_click("Learn Honey buns for 90")
  expect purse(tab) == "210"
  tab.click("Menu")
  expect tab.texts(css(".recipe-honey_buns .ingredients")) == ["1 flour, 1 honey"]
}

fn with_loaves() -> BrowserTab {
  open_game(Save { trays: [tray(:loaves, :hearth, 8, 12), tray(:custards, :hearth, 16, 21)] })
}

test "a selected tray shows the temperatures that it's judged by" {
  tab = with_loaves()
  tab.click("Loaves, Hearth, 8:00 to 9:00, Perfect")

  // That's 30° + 300° × 0.96⁸ × (1 − 0.036 − 0.026), and then 4% less each quarter.
  expect tab.texts(css(".readings span")) == ["232°", "224°", "217°", "209°"]
  expect tab.texts(css(".readings b")) == ["107% baked"]
  expect tab.texts(css(".judgment .coins")) == ["19"]
  tab.click("Earlier")
  expect tab.texts(css(".readings .hot")) == ["241°"]
  expect tab.is_visible("It starts 1° too hot. Put it in later.")
  expect tab.texts(css(".judgment .coins")) == ["14"]
}

test "a tray is dragged to another shelf and time, and one Undo puts it back" {
  tab = with_loaves()
  hold(tab, :mouse, :shelf(9.0, 1))
  move_to(tab, :mouse, :shelf(14.0, 0))
  move_to(tab, :mouse, :shelf(10.0, 0))
  let_go(tab, :mouse)
  expect tab.is_visible("Loaves, Low shelf, 8:15 to 9:15, Perfect") and tab.count(css(".tray")) == 2
  tab.click("Undo")
  expect tab.is_visible("Loaves, Hearth, 8:00 to 9:00, Perfect") and tab.is_disabled("Undo")
}

test "a tray's end is dragged, but not into the next tray" {
  tab = with_loaves()
  hold(tab, :mouse, :shelf(11.8, 1))
  move_to(tab, :mouse, :shelf(13.8, 1))
  move_to(tab, :mouse, :shelf(18.8, 1))
  let_go(tab, :mouse)
  tab.reload()
  expect tab.is_visible("Loaves, Hearth, 8:00 to 9:30, Ruined")
}

test "Escape calls off a drag" {
  tab = with_loaves()
  hold(tab, :mouse, :shelf(9.0, 1))
  move_to(tab, :mouse, :shelf(3.0, 1))
  expect panel_title(tab) == "Loaves, 6:30–7:30"
  tab.press("escape")
  move_to(tab, :mouse, :shelf(2.0, 1))
  let_go(tab, :mouse)
  expect panel_title(tab) == "Loaves, 8:00–9:00" and tab.is_disabled("Undo")
}

test "the keys move a tray, hop it over another, stretch it and remove it" {
  tab = with_loaves()
  tab.focus("Loaves, Hearth, 8:00 to 9:00, Perfect")
  for _ in 0..5 { tab.press("right") }
  tab.press("shift+right")
  tab.press("up")
  expect tab.is_focused("Loaves, Low shelf, 11:15 to 12:30, Ruined")
  tab.press("delete")
  tab.press("delete")
  expect tab.count(css(".tray")) == 1 and tab.count(css(".tray.recipe-custards")) == 1
}

test "Clear can be undone, but not once another tab has changed the plan" {
  tab = with_loaves()
  tab.click("Clear")
  expect tab.count(css(".tray")) == 0
  tab.click("Undo")
  expect tab.count(css(".tray")) == 2
  tab.click("Clear")
  open_tab("/").click("Add Flatbread")
  expect becomes_true(1s, () => tab.count(css(".tray")) == 1 and tab.is_disabled("Undo"))
}

test "the palette counts what's still wanted, and lights the shelves where the heat suits it" {
  tab = with_loaves()
  tab.click("Loaves: 1 more wanted")
  expect tab.texts(css(".band")) == ["Loaves 185–240°"]

  // The oven reads 255° at 7:45 and 232° at 8:00, and then 189° at 9:15 and 183° at 9:30.
  shelves = tab.bounding_box(css("#shelves"))
  lit = tab.bounding_box(css(".lane-low .right-heat"))
  expect ((lit.x - shelves.x) * 48.0 / shelves.width).round() == 8.0
  expect (lit.width * 48.0 / shelves.width).round() == 6.0
}

test "a recipe that the salamander has outgrown says so" {
  tab = open_game(Save { age: :hearthling, trays: [tray(:dried_fruit, :low, 36, 48)] })
  expect tab.has_text(css(".hint"), "Today’s heat would ruin 1 tray.")
  expect tab.texts(css(".recipe-dried_fruit .obstacle")) == ["Outgrown! It needs a loft now."]
  tab.click("Dried fruit, Low shelf, 15:00 to 18:00, Ruined")
  expect tab.is_visible("The salamander has outgrown this. Build a loft for it.")
}

test "a finger drags a tray, which stops at dawn" {
  tab = with_loaves()
  hold(tab, :finger, :shelf(10.0, 1))
  move_to(tab, :finger, :shelf(0.2, 1))
  let_go(tab, :finger)
  expect panel_title(tab) == "Loaves, 6:00–7:00" and not tab.is_disabled("Undo")
}

test "a finger that held a removed tray doesn't put it back in place of another" {
  tab = with_loaves()
  hold(tab, :finger, :within(css(".tray.recipe-loaves"), 5.0, 20.0))
  tab.click("Remove")
  tab.focus(css(".tray"))
  move_to(tab, :finger, :shelf(4.0, 1))
  let_go(tab, :finger)
  expect panel_title(tab) == "Custards, 10:00–11:15"
}

test "a mouse whose tray was taken away by another tab doesn't drag the next that it passes over" {
  tab = with_loaves()
  hold(tab, :mouse, :shelf(9.0, 1))
  move_to(tab, :mouse, :shelf(10.0, 1))
  open_tab("/").click("Clear")
  expect becomes_true(1s, () => tab.count(css(".tray")) == 0)
  let_go(tab, :mouse)
  tab.click("Add Dried fruit")
  tab.hover(css(".tray"))
  expect panel_title(tab) == "Dried fruit, 15:00–17:30"
}

test "any other change to the plan ends a drag, and the rest of the drag changes nothing" {
  set_time_limit(120s)
  tab = with_loaves()
  tab.click("Add Flatbread")
  hold(tab, :finger, :within(css(".tray.recipe-loaves"), 5.0, 20.0))
  move_to(tab, :finger, :shelf(10.0, 1))
  tab.press_in(
    each(
      "Remove",
      "Longer",
      "Up a shelf",
      "Undo",
      "Add Custards",
      "Prop the door open at 6:00",
      "Light the oven",
    ),
    "enter",
  )
  changed = tab.stored(:local, "bakery")
  tab.focus(css(".lane + .tray"))
  shown = panel_title(tab)
  move_to(tab, :finger, :shelf(30.0, 1))
  expect panel_title(tab) == shown
  let_go(tab, :finger)
  expect tab.stored(:local, "bakery") == changed
}

test "a baked tray can be inspected but not moved" {
  tab = with_loaves()
  tab.click("Light the oven")
  tab.reload()
  hold(tab, :mouse, :shelf(9.0, 1))
  move_to(tab, :mouse, :shelf(3.0, 1))
  let_go(tab, :mouse)
  tab.press("left")
  expect panel_title(tab) == "Loaves, 8:00–9:00"
  expect tab.is_visible("Today's baking is already done.")
}

// Reads a height in the window against the chart's scale, which is 376° tall for a hatchling.
fn degrees_at(tab: BrowserTab, y: F64) -> F64 {
  chart = tab.bounding_box(css(".chart"))
  ((chart.y + chart.height - y) * 376.0 / chart.height).round()
}

test "the chart puts the recipe's band and a scorching reading where they belong" {
  tab = open_game(Save {
    meal: Meal { fuel: :charcoal, bundles: 4 },
    trays: [tray(:flatbread, :low, 1, 3)],
  })

  tab.click(css(".tray"))
  tab.click("Later")
  expect tab.texts(css(".readings span")) == ["324°", "312°"]

  band = tab.bounding_box(css(".band"))
  expect (degrees_at(tab, band.y + band.height), degrees_at(tab, band.y)) == (245.0, 315.0)
  dot = tab.bounding_box(css(".dot.outside"))
  expect degrees_at(tab, dot.y + dot.height / 2.0) == 324.0
  expect ((dot.x + dot.width / 2.0 - band.x) * 48.0 / band.width).round() == 2.0
}

test "a tray that the village doesn't want is striped, and sells for less" {
  tab = open_game(Save { building: Building { shelves: 1 } })
  for _ in 0..3 { tab.click("Add Loaves") }
  expect tab.count(css(".tray.surplus")) == 1
  expect tab.texts(css(".judgment .coins")) == ["5"]
  expect tab.is_visible("The village has had enough of these, so it sells for 30%.")
}
