// A press acts on what was pressed, wherever the page is scrolled.
import test_tabs { BrowserTab, css, open_blank_tab, wait }
import ./helpers { open_saved, places, saved }

with test_tabs

fn open_phone(width: Int, save: Str) -> BrowserTab {
  tab = open_blank_tab()
  tab.add_touch_screen()
  tab.resize(width, 844)
  tab.store(:local, "bakery", save)
  tab.visit("/")
  tab
}

// Reloads, so that no tray is selected, and scrolls that far from the top.
fn reload_at(tab: BrowserTab, pixels: F64) {
  tab.reload()
  tab.scroll_by(css("h1"), 0.0, pixels)
}

fn takings(tab: BrowserTab) -> Text { tab.texts(css(".estimate dd"))[0] }

fn selected(tab: BrowserTab) -> Text { tab.name_of(css(".tray[aria-pressed=true]")) }

test "a tap on a first morning's tray selects it, and doesn't prop the door" {
  set_time_limit(120s)
  tab = open_phone(390, "\{}")
  for recipe in ["Flatbread", "Loaves", "Custards"] {
    for _ in 0..2 { tab.tap("Add {recipe}") }
    wait(1s)
  }

  reload_at(tab, 700.0)
  target = each("Flatbread, Hearth, 6:15 to 6:45, Perfect", "Loaves, Hearth, 7:30 to 8:30, Perfect")
  tab.tap(target)
  expect saved(tab).plan.propped == [] and places(tab).size == 6 and takings(tab) == "121"
  expect selected(tab) == target
}

fn with_summer_loaves(width: Int) -> BrowserTab {
  tab = open_phone(
    width,
    `{"building": {"shelves": 2}, "plan": {"propped": [], "trays": [{"recipe": "loaves", "space": "top", "start": 8, "end": 12}]}}`,
  )
  for button in ["Light the oven", "Skip to dusk", "On to summer"] { tab.tap(button) }
  reload_at(tab, 800.0)
  tab
}

test "a tap on the top shelf's loaves selects them, and adds no more" {
  set_time_limit(120s)
  tab = with_summer_loaves(each(390, 360, 430))
  tab.tap(css(".tray"))
  expect places(tab) == ["Loaves, Top shelf, 8:00 to 9:00"]
  expect selected(tab).starts_with("Loaves, Top shelf")
}

// Slides the finger to a point of the window, however the page has moved.
fn slide_to(tab: BrowserTab, x: F64, y: F64) {
  box = tab.bounding_box(css("#shelves"))
  tab.finger_move(css("#shelves"), x - box.x, y - box.y)
}

test "loaves that a finger drags straight sideways keep their shelf" {
  set_time_limit(120s)
  tab = with_summer_loaves(each(390, 360, 430))
  box = tab.bounding_box(css(".tray"))
  tab.finger_down(css(".tray"), box.width / 2.0, 19.0)
  slide_to(tab, box.x + box.width, box.y + 19.0)
  tab.finger_up()
  expect places(tab) == ["Loaves, Top shelf, 8:30 to 9:30"]
}

// Moves the mouse to a point of the window, however the page has moved.
fn move_to(tab: BrowserTab, x: F64, y: F64) {
  box = tab.bounding_box(css("#shelves"))
  tab.point_at(css("#shelves"), x - box.x, y - box.y)
}

test "a click that slips a pixel, at the bottom of the page, leaves the loaves on their shelf" {
  set_time_limit(120s)
  tab = open_saved(`{"coins": 300}`)
  tab.resize(each(1280, 1100), 800)
  for button in ["Builder", "Build Drying loft for 200", "Menu"] { tab.click(button) }
  for recipe in ["Loaves", "Loaves", "Dried fruit"] { tab.click("Add {recipe}") }
  expect takings(tab) == "74"
  tab.scroll_by("Menu", 0.0, 5000.0)

  loaves = "Loaves, Low shelf, 8:00 to 9:00, Perfect"
  box = tab.bounding_box(loaves)
  tab.point_at(loaves, 20.0, 5.0)
  tab.pointer_down()
  move_to(tab, box.x + 21.0, box.y + 5.0)
  tab.pointer_up()
  expect selected(tab) == loaves and takings(tab) == "74"
}
