// Playing with only a keyboard.
import test_tabs { css }
import ./helpers { open_saved }

with test_tabs

// These walls keep the oven too hot for fruit all day, until the door is propped.
test "the keys can put in a tray that Add refuses, as a click on a shelf can" {
  tab = open_saved(
    `{"age": "kindler", "meal": {"fuel": "oak", "bundles": 6}, "building": {"walls": 1}}`
  )
  tab.press_in("Add Dried fruit", "enter")
  expect tab.is_visible("No free shelf has the right heat for dried fruit.")
  tab.click(css(".lane-low"))
  expect tab.count(css(".tray.recipe-dried_fruit")) == 1
  tab.press_in("Hearth: put in dried fruit", "enter")
  expect tab.count(css(".tray.recipe-dried_fruit")) == 2
}
