// Playing with only a keyboard.
import test_tabs { BrowserTab, css, open_tab }
import ./helpers { Save, curve_points, loaves_and_custards, new_game, open_game, places }
import ./rules/building { Building, Space }
import ./rules/helpers as samples { at, tray }
import ./rules/recipes { first_recipes }
import ./rules/salamander { Meal }

with test_tabs

// These walls keep the oven too hot for fruit all day, until the door is propped.
test "the keys can put in a tray that Add refuses, as a click on a shelf can" {
  tab = open_game(Save {
    age: :kindler,
    meal: Meal { fuel: :oak, bundles: 6 },
    building: Building { walls: 1 },
  })

  tab.press_in("Add Dried fruit", "enter")
  expect tab.is_visible("No free shelf has the right heat for dried fruit.")
  tab.click(css(".lane-low"))
  expect tab.count(css(".tray.recipe-dried_fruit")) == 1
  tab.press_in("Hearth: put in dried fruit", "enter")
  expect tab.count(css(".tray.recipe-dried_fruit")) == 2
}

test "the keys put each recipe in each space, whether it suits or not" {
  space = each(Space.all)
  tab = open_game(Save { age: :old_inferno, building: Building { shelves: 2, loft: 2 } })
  for recipe in first_recipes {
    tab.press_in("Choose {recipe.label}", "enter")
    tab.press_in("{space.label}: put in {recipe.label.lower_ascii()}", "enter")
    added = tab.name_of(css(".tray.recipe-{recipe.name}"))
    expect added.starts_with("{recipe.label}, {space.label},")
  }
}

test "a shelf's label finds its last free quarter, and then says that it's full" {
  tab = open_game(Save { trays: [tray(:custards, :hearth, 0, 47)] })
  for _ in 0..2 { tab.press_in("Hearth: put in flatbread", "enter") }
  expect tab.is_visible("Flatbread, Hearth, 17:45 to 18:00, Ruined")
  expect tab.is_visible("There’s no room left there.") and tab.count(css(".tray")) == 2
}

fn with_loaves_in_focus() -> BrowserTab {
  tab = open_game(Save { trays: [tray(:loaves, :hearth, 8, 12)] })
  tab.focus(css(".tray"))
  tab
}

test "a tray that the keys move stays in sight in a narrow window" {
  tab = with_loaves_in_focus()
  tab.resize(390, 800)
  for key in ["right", "left"] {
    for _ in 0..36 { tab.press(key) }
    (box, sight) = (tab.bounding_box(css(".tray")), tab.bounding_box(css(".timeline-scroller")))
    expect sight.x <= box.x.round() and (box.x + box.width).floor() <= sight.x + sight.width

    // Nor is it under the shelves' names.
    name = tab.bounding_box(css(".lane-hearth .row-label"))
    expect name.x + name.width <= box.x
  }
}

test "no shortcut of the browser's changes a tray" {
  tab = with_loaves_in_focus()
  held = each("alt", "ctrl", "meta")
  key = each("left", "right", "up", "shift+left", "shift+delete", "backspace")
  tab.press("{held}+{key}")
  expect tab.is_visible("Loaves, Hearth, 8:00 to 9:00, Perfect")
}

test "the door's row leaves the browser's shortcuts alone too" {
  tab = with_loaves_in_focus()
  tab.press_in("Prop the door open at 7:00", each("alt+left", "meta+right"))
  expect tab.is_focused("Prop the door open at 7:00")
  tab.press("left")
  expect tab.is_focused("Prop the door open at 6:45")
}

test "the keys move a tray, hop it over another, stretch it and remove it" {
  tab = open_game(loaves_and_custards)
  tab.focus("Loaves, Hearth, 8:00 to 9:00, Perfect")
  for _ in 0..5 { tab.press("right") }
  tab.press("shift+right")
  tab.press("up")
  expect tab.is_focused("Loaves, Low shelf, 11:15 to 12:30, Ruined")
  tab.press("delete")
  tab.press("delete")
  expect tab.count(css(".tray")) == 1 and tab.count(css(".tray.recipe-custards")) == 1
}

test "Down hops over a shelf that's taken and stops at the hearth, and Undo retraces each step" {
  set_time_limit(120s)
  trays = [
    tray(:loaves, :top, at(8, 0), at(9, 0)),
    tray(:custards, :middle, at(8, 30), at(9, 45)),
    tray(:flatbread, :low, at(7, 30), at(8, 0)),
  ]
  tab = open_game(Save { ..new_game, building: Building { shelves: 2 }, trays })
  others = places(tab)[1..]
  tab.click(css(".tray.recipe-loaves"))
  for space in ["Low shelf", "Hearth", "Hearth"] {
    tab.press("down")
    expect places(tab) == ["Loaves, {space}, 8:00 to 9:00"] + others
    expect tab.is_disabled("Down a shelf") == (space == "Hearth")
  }

  tab.press("backspace")
  expect places(tab) == others
  for space in ["Hearth", "Low shelf", "Top shelf"] {
    tab.click("Undo")
    expect places(tab) == ["Loaves, {space}, 8:00 to 9:00"] + others
  }
}

test "the door can be propped and shut again from the keyboard" {
  tab = open_tab("/")
  tab.press_in("Prop the door open at 6:00", "right")
  tab.press("enter")
  expect curve_points(tab).contains("1,318 1,283 2,273")
  tab.press("enter")
  expect curve_points(tab).contains("1,318 2,306")
}
