// Dragging a lone tray, and what ends a drag. batches.tests drags whole batches, and
// test/middle-button.py tries the button that a page test can't press.
import test_tabs { becomes_true, css, open_tab }
import ./helpers {
  Save, hold, let_go, loaves_and_custards, move_to, new_game, open_game, panel_title, places,
}
import ./rules/helpers as samples { at, tray }

with test_tabs

test "a tray is dragged to another shelf and time, and one Undo puts it back" {
  tab = open_game(loaves_and_custards)
  hold(tab, :mouse, :shelf(9.0, 1))
  move_to(tab, :mouse, :shelf(14.0, 0))
  move_to(tab, :mouse, :shelf(10.0, 0))
  let_go(tab, :mouse)
  expect tab.is_visible("Loaves, Low shelf, 8:15 to 9:15, Perfect") and tab.count(css(".tray")) == 2
  tab.click("Undo")
  expect tab.is_visible("Loaves, Hearth, 8:00 to 9:00, Perfect") and tab.is_disabled("Undo")
}

test "a tray's end is dragged, but not into the next tray" {
  tab = open_game(loaves_and_custards)
  hold(tab, :mouse, :shelf(11.8, 1))
  move_to(tab, :mouse, :shelf(13.8, 1))
  move_to(tab, :mouse, :shelf(18.8, 1))
  let_go(tab, :mouse)
  tab.reload()
  expect tab.is_visible("Loaves, Hearth, 8:00 to 9:30, Ruined")
}

test "a dragged tray stops at dusk, at a quarter's length and at the highest shelf" {
  set_time_limit(120s)
  (from, to, row, expected) = each(
    (10.0, 49.0, 1, "Loaves, Hearth, 17:00 to 18:00"),
    (11.8, 0.0, 1, "Loaves, Hearth, 8:00 to 8:15"),
    (10.0, 10.0, -3, "Loaves, Low shelf, 8:00 to 9:00"),
  )
  tab = open_game(Save { ..new_game, trays: [tray(:loaves, :hearth, at(8, 0), at(9, 0))] })
  hold(tab, :mouse, :shelf(from, 1))
  move_to(tab, :mouse, :shelf(to, row))
  let_go(tab, :mouse)
  expect places(tab) == [expected]
}

test "a finger drags a tray, which stops at dawn" {
  tab = open_game(loaves_and_custards)
  hold(tab, :finger, :shelf(10.0, 1))
  move_to(tab, :finger, :shelf(0.2, 1))
  let_go(tab, :finger)
  expect panel_title(tab) == "Loaves, 6:00–7:00" and not tab.is_disabled("Undo")
}

test "Escape calls off a drag" {
  tab = open_game(loaves_and_custards)
  hold(tab, :mouse, :shelf(9.0, 1))
  move_to(tab, :mouse, :shelf(3.0, 1))
  expect panel_title(tab) == "Loaves, 6:30–7:30"
  tab.press("escape")
  move_to(tab, :mouse, :shelf(2.0, 1))
  let_go(tab, :mouse)
  expect panel_title(tab) == "Loaves, 8:00–9:00" and tab.is_disabled("Undo")
}

test "a finger that held a removed tray doesn't put it back in place of another" {
  tab = open_game(loaves_and_custards)
  hold(tab, :finger, :within(css(".tray.recipe-loaves"), 5.0, 20.0))
  tab.click("Remove")
  tab.focus(css(".tray"))
  move_to(tab, :finger, :shelf(4.0, 1))
  let_go(tab, :finger)
  expect panel_title(tab) == "Custards, 10:00–11:15"
}

test "a mouse whose tray was taken away by another tab doesn't drag the next that it passes over" {
  tab = open_game(loaves_and_custards)
  hold(tab, :mouse, :shelf(9.0, 1))
  move_to(tab, :mouse, :shelf(10.0, 1))
  open_tab("/").click("Clear")
  expect becomes_true(1s, () => tab.count(css(".tray")) == 0)
  let_go(tab, :mouse)
  tab.click("Add Dried fruit")
  tab.hover(css(".tray"))
  expect panel_title(tab) == "Dried fruit, 15:00–17:30"
}

test "any other change to the plan ends a drag, and the rest of the drag changes nothing" {
  set_time_limit(120s)
  tab = open_game(loaves_and_custards)
  tab.click("Add Flatbread")
  hold(tab, :finger, :within(css(".tray.recipe-loaves"), 5.0, 20.0))
  move_to(tab, :finger, :shelf(10.0, 1))
  tab.press_in(
    each(
      "Remove",
      "Longer",
      "Up a shelf",
      "Undo",
      "Add Custards",
      "Prop the door open at 6:00",
      "Light the oven",
    ),
    "enter",
  )
  changed = tab.stored(:local, "bakery")
  tab.focus(css(".lane + .tray"))
  shown = panel_title(tab)
  move_to(tab, :finger, :shelf(30.0, 1))
  expect panel_title(tab) == shown
  let_go(tab, :finger)
  expect tab.stored(:local, "bakery") == changed
}

test "a baked tray can be inspected but not moved" {
  tab = open_game(loaves_and_custards)
  tab.click("Light the oven")
  tab.reload()
  hold(tab, :mouse, :shelf(9.0, 1))
  move_to(tab, :mouse, :shelf(3.0, 1))
  let_go(tab, :mouse)
  tab.press("left")
  expect panel_title(tab) == "Loaves, 8:00–9:00"
  expect tab.is_visible("Today's baking is already done.")
}
