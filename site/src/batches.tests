// The Whole batch switch.
import test_tabs { BrowserTab, css }
import ./helpers { Save, hold, let_go, move_to, open_game, places, save_unheard, saved }
import ./rules/building { Building }
import ./rules/helpers as samples { at, tray }

with test_tabs

const switch = "Whole batch"
const loaves = "Loaves, Hearth, 8:00 to 9:00"
const flatbread = "Flatbread, Low shelf, 8:00 to 8:30"
const custards = "Custards, Low shelf, 8:30 to 9:45"

fn with_loaves_selected() -> BrowserTab {
  tab = open_game(Save {
    trays: [
      tray(:loaves, :hearth, at(8, 0), at(9, 0)),
      tray(:flatbread, :low, at(8, 0), at(8, 30)),
      tray(:custards, :low, at(8, 30), at(9, 45)),
    ],
  })

  tab.click(css("#tray-0"))
  tab
}

fn outlined(tab: BrowserTab) -> List<Int> {
  [0, 1, 2].filter(index => tab.count(css("#tray-{index}.in-batch")) == 1)
}

test "the buttons hop, shorten and remove a whole batch, and leave the custards alone" {
  set_time_limit(120s)
  tab = with_loaves_selected()
  expect tab.is_enabled("Longer")
  tab.click(switch)
  expect tab.is_disabled("Longer")
  tab.click("Later")
  expect places(tab)
    == ["Loaves, Hearth, 9:45 to 10:45", "Flatbread, Low shelf, 9:45 to 10:15", custards]
  tab.click("Undo")
  expect places(tab) == [loaves, flatbread, custards] and tab.is_disabled("Undo")
  tab.click(css("#tray-0"))
  tab.click("Shorter")
  expect places(tab)
    == ["Loaves, Hearth, 8:00 to 8:45", "Flatbread, Low shelf, 8:00 to 8:15", custards]
  expect tab.is_disabled("Shorter")
  tab.click("Remove")
  expect places(tab) == [custards]
  tab.click("Undo")
  expect places(tab).size == 3
}

test "the keys act on a whole batch, but Up moves one tray" {
  set_time_limit(120s)
  tab = with_loaves_selected()
  for key in ["b", "left", "left", "right", "shift+right"] { tab.press(key) }
  expect places(tab)
    == ["Loaves, Hearth, 7:45 to 9:00", "Flatbread, Low shelf, 7:45 to 8:30", custards]
  tab.press("delete")
  expect places(tab) == [custards]

  shelved = open_game(Save {
    building: Building { shelves: 2 },
    trays: [tray(:loaves, :hearth, 8, 12), tray(:loaves, :low, 8, 12)],
  })

  shelved.press_in(css("#tray-0"), "b")
  shelved.press("up")
  expect places(shelved) == ["Loaves, Mid shelf, 8:00 to 9:00", "Loaves, Low shelf, 8:00 to 9:00"]
}

test "the switch starts off, outlines the batch, stays as it's left, and isn't saved" {
  set_time_limit(120s)
  tab = with_loaves_selected()
  before = tab.stored(:local, "bakery")
  expect not tab.is_checked(switch) and outlined(tab) == []
  tab.click(switch)
  expect outlined(tab) == [0, 1] and tab.stored(:local, "bakery") == before
  tab.click(css("#tray-2"))
  expect tab.is_checked(switch) and outlined(tab) == [2]
  for button in ["Light the oven", "Skip to dusk", "On to summer"] { tab.click(button) }
  tab.click(css("#tray-1"))
  expect tab.is_checked(switch) and outlined(tab) == [0, 1]
  tab.reload()
  tab.click(css("#tray-1"))
  expect not tab.is_checked(switch) and outlined(tab) == []
}

test "B works wherever the focus is, once for each press" {
  set_time_limit(120s)
  tab = with_loaves_selected()
  tab.focus(each(css("#tray-0"), "Later", switch, "Add Loaves"))
  tab.key_down("b")
  tab.key_repeat("b")
  tab.key_up("b")
  expect tab.is_checked(switch)
  tab.press(each("b", "shift+b"))
  expect not tab.is_checked(switch)
}

test "B is left alone with the browser's keys, and while there's no switch to see" {
  set_time_limit(120s)
  tab = with_loaves_selected()
  tab.press(each("ctrl+b", "alt+b", "meta+b"))
  expect not tab.is_checked(switch)
  tab.click("Choose Custards")
  tab.press("b")
  tab.click(css("#tray-0"))
  expect not tab.is_checked(switch)
}

test "a change to a batch is refused once the oven is lit, or another tab has changed the game" {
  set_time_limit(120s)
  tab = with_loaves_selected()
  tab.click(switch)
  var newest = saved(tab)
  if each(false, true) {
    tab.click("Light the oven")
    newest.bake()
  } else {
    newest.buy_sack(:milk)
    save_unheard(tab, newest)
  }

  tab.press_in(css("#tray-0"), each("right", "shift+left", "delete"))
  expect saved(tab) == newest and tab.is_disabled("Undo")
  expect places(tab) == [loaves, flatbread, custards]
}

test "a dragged batch keeps its shelves, leaves the loft's trays, and is one step of Undo" {
  set_time_limit(120s)
  tab = open_game(Save {
    building: Building { loft: 1 },
    trays: [
      tray(:loaves, :hearth, at(8, 0), at(9, 0)),
      tray(:loaves, :low, at(8, 0), at(9, 0)),
      tray(:custards, :loft, at(8, 0), at(9, 15)),
    ],
  })

  before = places(tab)
  tab.press_in(css("#tray-0"), "b")
  hold(tab, :mouse, :shelf(9.5, 2))
  move_to(tab, :mouse, :shelf(8.5, 2))
  move_to(tab, :mouse, :shelf(7.5, each(2, 0)))
  let_go(tab, :mouse)
  expect places(tab) == [
    "Loaves, Hearth, 7:30 to 8:30",
    "Loaves, Low shelf, 7:30 to 8:30",
    "Custards, Loft, 8:00 to 9:15",
  ]
  tab.click("Undo")
  expect places(tab) == before and tab.is_disabled("Undo")
}

test "a dragged batch waits where it last fitted, and picks up no trays on the way" {
  set_time_limit(120s)
  tab = open_game(Save {
    building: Building { shelves: 1 },
    trays: [
      tray(:loaves, :hearth, 8, 12),
      tray(:flatbread, :low, 8, 10),
      tray(:custards, :middle, 10, 15),
      tray(:custards, :low, 14, 19),
    ],
  })

  tab.press_in(css("#tray-0"), "b")
  hold(tab, :mouse, :shelf(9.5, 2))

  // It goes in with the mid shelf's custards, and later the flatbread meets the low shelf's.
  move_to(tab, :mouse, :shelf(11.5, 2))
  expect outlined(tab) == [0, 1]
  for time in [13.5, 14.5, 18.5] { move_to(tab, :mouse, :shelf(time, 2)) }
  let_go(tab, :mouse)
  expect saved(tab).plan.trays.map(it => (it.start, it.end))
    == [(12, 16), (12, 14), (10, 15), (14, 19)]
}

test "a batch is dragged by its end, and the switch calls off a drag" {
  set_time_limit(120s)
  tab = with_loaves_selected()
  tab.press("b")
  hold(tab, :mouse, :shelf(11.8, 1))
  for time in [10.8, 14.8] { move_to(tab, :mouse, :shelf(time, 1)) }
  expect places(tab)
    == ["Loaves, Hearth, 8:00 to 8:45", "Flatbread, Low shelf, 8:00 to 8:15", custards]
  tab.press_in(switch, "space")
  move_to(tab, :mouse, :shelf(13.8, 1))
  let_go(tab, :mouse)
  expect places(tab) == [loaves, flatbread, custards] and tab.is_disabled("Undo")
}
