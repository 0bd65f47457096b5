// A press acts on what was pressed, wherever the page is scrolled.
import test_tabs { BrowserTab, css, open_blank_tab, wait }
import ./helpers {
  Pointer, Save, hold, let_go, move_to, open_game, places, press_at, saved, selected_tray, takings,
}
import ./rules/building { Building }
import ./rules/helpers as samples { tray }

with test_tabs

fn open_phone(width: Int, save: Save) -> BrowserTab {
  tab = open_blank_tab()
  tab.add_touch_screen()
  tab.resize(width, 844)
  tab.store(:local, "bakery", save.text())
  tab.visit("/")
  tab
}

// Reloads, so that no tray is selected, and scrolls that far from the top.
fn reload_at(tab: BrowserTab, pixels: F64) {
  tab.reload()
  tab.scroll_by(css("h1"), 0.0, pixels)
}

test "a tap on a first morning's tray selects it, and doesn't prop the door" {
  set_time_limit(120s)
  tab = open_phone(390, Save {})
  for recipe in ["Flatbread", "Loaves", "Custards"] {
    for _ in 0..2 { tab.tap("Add {recipe}") }
    wait(1s)
  }

  reload_at(tab, 700.0)
  target = tab.name_of(css(".tray[aria-label^='{each("Flatbread", "Loaves")}, Hearth']"))
  tab.tap(target)
  expect saved(tab).plan.propped == [] and places(tab).size == 6 and takings(tab) == "121"
  expect selected_tray(tab) == target
}

fn with_summer_loaves(width: Int) -> BrowserTab {
  tab = open_phone(width, Save {
    building: Building { shelves: 2 },
    trays: [tray(:loaves, :top, 8, 12)],
  })

  for button in ["Light the oven", "Skip to dusk", "On to summer"] { tab.tap(button) }
  reload_at(tab, 800.0)
  tab
}

test "a tap on the top shelf's loaves selects them, and adds no more" {
  set_time_limit(120s)
  tab = with_summer_loaves(each(390, 360, 430))
  tab.tap(css(".tray"))
  expect places(tab) == ["Loaves, Top shelf, 8:00 to 9:00"]
  expect selected_tray(tab).starts_with("Loaves, Top shelf")
}

test "loaves that a finger drags straight sideways keep their shelf" {
  set_time_limit(120s)
  tab = with_summer_loaves(each(390, 360, 430))
  box = tab.bounding_box(css(".tray"))
  hold(tab, :finger, :within(css(".tray"), box.width / 2.0, 19.0))
  move_to(tab, :finger, :window(box.x + box.width, box.y + 19.0))
  let_go(tab, :finger)
  expect places(tab) == ["Loaves, Top shelf, 8:30 to 9:30"]
}

test "a click that slips a pixel, at the bottom of the page, leaves the loaves on their shelf" {
  set_time_limit(120s)
  tab = open_game(Save { coins: 300 })
  tab.resize(each(1280, 1100), 800)
  for button in ["Builder", "Build Drying loft for 200", "Menu"] { tab.click(button) }
  for recipe in ["Loaves", "Loaves", "Dried fruit"] { tab.click("Add {recipe}") }
  expect takings(tab) == "74"
  tab.scroll_by("Menu", 0.0, 5000.0)

  loaves = "Loaves, Low shelf, 8:00 to 9:00, Perfect"
  box = tab.bounding_box(loaves)
  hold(tab, :mouse, :within(loaves, 20.0, 5.0))
  move_to(tab, :mouse, :window(box.x + 21.0, box.y + 5.0))
  let_go(tab, :mouse)
  expect selected_tray(tab) == loaves and takings(tab) == "74"
}

// The trays' panels are of very different heights, and the ledger leaves little below them.
const mixed_trays = [
  tray(:dried_fruit, :hearth, 0, 48),
  tray(:flatbread, :top, 2, 4),
  tray(:loaves, :middle, 8, 12),
  tray(:custards, :loft, 12, 13),
]

fn open_mixed(width: Int, height: Int) -> BrowserTab {
  tab = open_game(Save { building: Building { shelves: 2, loft: 1 }, trays: mixed_trays })
  tab.resize(width, height)
  tab.click("Ledger")
  tab
}

// Scrolls until the shelves are that far down the window, or else as far as the page goes.
fn scroll_shelves_to(tab: BrowserTab, y: F64) {
  tab.hover(css("#tray-2"))
  tab.scroll_by(css("#tray-2"), 0.0, tab.bounding_box(css("#shelves")).y - y)
}

test "wherever the page is scrolled, a press on a tray selects it, and moves nothing" {
  set_time_limit(120s)
  (width, height) = each((360, 640), (390, 844), (820, 1180), (1100, 500), (1280, 800))
  pointer = each(Pointer.finger, :mouse)
  tab = open_mixed(width, height)
  before = saved(tab)
  for y in [280.0, 140.0, 0.0] {
    for index in [1, 0, 3, 0] {
      scroll_shelves_to(tab, y)
      shelves = tab.bounding_box(css("#shelves"))
      x = if index == 0 { 100.0 } else { 4.0 }
      press_at(tab, pointer, :within(css("#tray-{index}"), x, 19.0))
      expect tab.bounding_box(css("#shelves")) == shelves and saved(tab) == before
      expect selected_tray(tab) == tab.name_of(css("#tray-{index}"))
    }
  }
}

test "a dragged tray goes as far as the mouse, even if the page is scrolled under it" {
  set_time_limit(120s)
  (width, height) = each((390, 844), (1280, 600))
  wheel = each(0.0, -50.0)
  tab = open_mixed(width, height)
  for (quarters, rows, expected) in [
    (0.0, 0.0, "Loaves, Mid shelf, 8:00 to 9:00"),
    (3.0, 0.0, "Loaves, Mid shelf, 8:45 to 9:45"),
    (-1.0, 1.0, "Loaves, Low shelf, 8:30 to 9:30"),
    (0.0, -2.0, "Loaves, Top shelf, 8:30 to 9:30"),
  ] {
    tab.focus(css("#tray-0"))
    scroll_shelves_to(tab, 0.0)
    box = tab.bounding_box(css("#tray-2"))
    hold(tab, :mouse, :within(css("#tray-2"), 10.0, 19.0))
    tab.scroll_by(css("#tray-2"), 0.0, wheel)
    move_to(
      tab,
      :mouse,
      :window(box.x + 11.0 + quarters * box.width / 4.0, box.y + 19.0 + rows * 44.0),
    )
    let_go(tab, :mouse)
    expect places(tab)[2] == expected
  }
}

// A browser still counts so short a slide as a tap, and clicks on whatever is there by then.
test "a finger that slides a short tray from under itself presses nothing else" {
  set_time_limit(120s)
  (across, down, expected) = each(
    (7.0, 0.0, "Custards, Loft, 9:15 to 9:30"),
    (0.0, 9.0, "Custards, Top shelf, 9:00 to 9:15"),
  )
  tab = open_mixed(390, 844)
  scroll_shelves_to(tab, 280.0)
  box = tab.bounding_box(css("#tray-3"))
  hold(tab, :finger, :within(css("#tray-3"), 2.0, 34.0))
  move_to(tab, :finger, :window(box.x + 2.0 + across, box.y + 34.0 + down))
  let_go(tab, :finger)
  expect places(tab)[3..] == [expected]
}

test "with the plan at the top of a phone, what's pressed stays put on either side of the panel" {
  set_time_limit(120s)
  is_finger = each(true, false)
  tab = open_game(Save { trays: [tray(:dried_fruit, :hearth, 0, 16)] })
  tab.resize(390, 1100)
  tab.scroll_by(css("h1"), 0.0, 690.0)
  for target in [css("#tray-0"), "Add Flatbread", "Undo", "Add Flatbread", css("#tray-0")] {
    tab.hover(target)
    box = tab.bounding_box(target)
    if is_finger { tab.tap(target) } else { tab.click(target) }
    wait(1s)

    // The page scrolls only by whole pixels, and the panel's height isn't whole.
    expect (target, (tab.bounding_box(target).y - box.y).abs() < 1.0) == (target, true)
  }
}

test "a tablet that's turned after a press isn't left scrolled past the page's end" {
  set_time_limit(120s)
  tab = open_mixed(820, 1180)
  scroll_shelves_to(tab, 0.0)
  tab.click(css("#tray-1"))
  tab.resize(1180, 820)
  wait(1s)
  page = tab.bounding_box(css(".game"))
  expect page.y == 0.0 or page.y + page.height > 819.0
}
