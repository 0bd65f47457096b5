// Putting trays in, selecting them and clearing the plan.
import test_tabs { becomes_true, css, open_tab }
import ./helpers { curve_points, loaves_and_custards, move_to, open_game, press_at }

with test_tabs

test "added trays share the door, and the curve drops by what they steal" {
  tab = open_tab("/")
  tab.click("Add Flatbread")
  tab.click("Add Flatbread")
  expect tab.is_visible("Flatbread, Hearth, 6:15 to 6:45, Perfect")
  expect tab.is_visible("Flatbread, Low shelf, 6:15 to 6:45, Perfect")
  expect tab.texts(css(".stolen")) == ["−19", "−9"]
  expect tab.texts(css(".recipe-flatbread .demand")) == ["2 of 4 wanted"]
  expect curve_points(tab).starts_with("0,330 0,330 1,318 1,299 2,288 2,288 3,278 3,269")
}

test "a click on a shelf puts in the tray that was shown under the pointer" {
  tab = open_tab("/")
  tab.click("Choose Loaves")
  move_to(tab, :mouse, :shelf(8.5, 0))
  expect tab.texts(css(".proposal")) == ["★★★"]
  press_at(tab, :mouse, :shelf(8.5, 0))
  expect tab.is_visible("Loaves, Low shelf, 8:00 to 9:00, Perfect")
  expect tab.count(css(".proposal")) == 0
}

test "Add says so when there's no room left at the right heat" {
  tab = open_tab("/")
  for _ in 0..8 { tab.click("Add Flatbread") }
  expect tab.is_visible("No free shelf has the right heat for flatbread.")
  expect tab.count(css(".tray")) < 8
}

test "a selected tray shows the temperatures that it's judged by" {
  tab = open_game(loaves_and_custards)
  tab.click("Loaves, Hearth, 8:00 to 9:00, Perfect")

  // That's 30° + 300° × 0.96⁸ × (1 − 0.036 − 0.026), and then 4% less each quarter.
  expect tab.texts(css(".readings span")) == ["232°", "224°", "217°", "209°"]
  expect tab.texts(css(".readings b")) == ["107% baked"]
  expect tab.texts(css(".judgment .coins")) == ["19"]
  tab.click("Earlier")
  expect tab.texts(css(".readings .hot")) == ["241°"]
  expect tab.is_visible("It starts 1° too hot. Put it in later.")
  expect tab.texts(css(".judgment .coins")) == ["14"]
}

test "Clear can be undone, but not once another tab has changed the plan" {
  tab = open_game(loaves_and_custards)
  tab.click("Clear")
  expect tab.count(css(".tray")) == 0
  tab.click("Undo")
  expect tab.count(css(".tray")) == 2
  tab.click("Clear")
  open_tab("/").click("Add Flatbread")
  expect becomes_true(1s, () => tab.count(css(".tray")) == 1 and tab.is_disabled("Undo"))
}

test "the palette counts what's still wanted, and lights the shelves where the heat suits it" {
  tab = open_game(loaves_and_custards)
  tab.click("Loaves: 1 more wanted")
  expect tab.texts(css(".band")) == ["Loaves 185–240°"]

  // The oven reads 255° at 7:45 and 232° at 8:00, and then 189° at 9:15 and 183° at 9:30.
  shelves = tab.bounding_box(css("#shelves"))
  lit = tab.bounding_box(css(".lane-low .right-heat"))
  expect ((lit.x - shelves.x) * 48.0 / shelves.width).round() == 8.0
  expect (lit.width * 48.0 / shelves.width).round() == 6.0
}
