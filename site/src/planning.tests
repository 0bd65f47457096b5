import test_tabs { BrowserTab, css, open_tab }
import ./helpers { open_saved, purse }

with test_tabs

// Points at a time on a shelf, counting the shelves from the top.
fn point(tab: BrowserTab, time: F64, row: Int) {
  box = tab.bounding_box(css("#shelves"))
  tab.point_at(css("#shelves"), box.width * time / 48.0, F64(row * 44 + 22))
}

test "added trays share the door, and the curve drops by what they steal" {
  tab = open_tab("/")
  tab.click("Add Flatbread")
  tab.click("Add Flatbread")
  expect tab.is_visible("Flatbread, Hearth, 6:15 to 6:45, Perfect")
  expect tab.is_visible("Flatbread, Low shelf, 6:15 to 6:45, Perfect")
  expect tab.texts(css(".stolen")) == ["−19", "−9"]
  expect tab.texts(css(".recipe-flatbread .demand")) == ["2 of 4 wanted"]
  expect (tab.attribute(css(".curve"), "points") else "").starts_with(
    "0,330 0,330 1,318 1,299 2,288 2,288 3,278 3,269"
  )
}

test "a click on a shelf puts in the tray that was shown under the pointer" {
  tab = open_tab("/")
  tab.click("Choose Loaves")
  point(tab, 8.5, 0)
  expect tab.texts(css(".proposal")) == ["★★★"]
  tab.pointer_down()
  tab.pointer_up()
  expect tab.is_visible("Loaves, Low shelf, 8:00 to 9:00, Perfect")
  expect tab.count(css(".proposal")) == 0
}

test "Add says so when there's no room left at the right heat" {
  tab = open_tab("/")
  for _ in 0..8 { tab.click("Add Flatbread") }
  expect tab.is_visible("No free shelf has the right heat for flatbread.")
  expect tab.count(css(".tray")) < 8
}

test "the door can be propped and shut again from the keyboard" {
  tab = open_tab("/")
  tab.press_in("Prop the door open at 6:00", "right")
  tab.press("enter")
  expect (tab.attribute(css(".curve"), "points") else "").contains("1,318 2,271")
  tab.press("enter")
  expect (tab.attribute(css(".curve"), "points") else "").contains("1,318 2,306")
}

test "a recipe is paid for once, even on a double click, and joins the menu" {
  tab = open_saved(`{"coins": 300}`)
  tab.click("New recipes")
  expect tab.is_disabled("Learn Ember naan for 420")
  tab.double_click("Learn Honey buns for 90")
  expect purse(tab) == "210"
  tab.click("Menu")
  expect tab.texts(css(".recipe-honey_buns .ingredients")) == ["1 flour, 1 honey"]
}
