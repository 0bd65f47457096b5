// The chart's scale, and its band, label, dots and marks.
import test_tabs { BoundingBox, BrowserTab, css, wait }
import ./helpers { Save, curve_points, open_game }
import ./rules/building { Building }
import ./rules/helpers as samples { at, on_both_shelves, tray }
import ./rules/plan { Tray }
import ./rules/recipes { Recipe, first_recipes }
import ./rules/salamander { Age, Meal }

with test_tabs

// A first morning on which every recipe is known.
const full_menu = Save { recipes: Recipe.all }

// A dot has a ring of one pixel outside its box.
fn with_ring(dot: BoundingBox) -> BoundingBox {
  BoundingBox { x: dot.x - 1.0, y: dot.y - 1.0, width: dot.width + 2.0, height: dot.height + 2.0 }
}

fn covered_dots(tab: BrowserTab) -> Int {
  label = tab.bounding_box(css(".band span"))
  tab.bounding_boxes(css(".dot")).count(dot => with_ring(dot).overlaps(label))
}

test "the label of a late tray of dried fruit touches none of its twelve dots" {
  tab = open_game(Save {
    ..full_menu,
    trays: [tray(:dried_fruit, :hearth, at(14, 45), at(17, 45))],
  })

  tab.resize(each(1280, 390), 800)
  tab.click(css(".tray"))
  wait(1s)
  expect tab.is_visible("Dried fruit 50–95°") and tab.count(css(".dot")) == 12
  expect covered_dots(tab) == 0
}

// Selects each tray in turn. Its label is within the chart, and clear of dots, marks and notes.
fn expect_clear_labels(tab: BrowserTab, trays: [Tray]) {
  for index, selected in trays {
    tab.focus(css("#tray-{index}"))
    wait(250ms)
    recipe = selected.recipe
    expect tab.is_visible("{recipe.label} {recipe.low}–{recipe.high}°")
    expect (selected, covered_dots(tab), covered_marks(tab)) == (selected, 0, 0)

    label = tab.bounding_box(css(".band span"))
    expect is_label_on_chart(tab)
    expect not tab.bounding_boxes(css(".note")).any(note => note.overlaps(label))
  }
}

// The hottest dawn, and the slow cooling of summer, leave the least room above the curve.
fn hottest(age: Age) -> Save {
  Save {
    ..full_menu,
    day: 1,
    age,
    meal: Meal { fuel: :charcoal, bundles: age.appetite },
    building: Building { walls: 4, shelves: 2, door: 2, loft: 2, cupboard: 1 },
  }
}

// A tray that's in all day has a dot at every time. The window is so low that the chart is at its
// least height.
test "no recipe's label covers a dot or a mark, at any time, in the oven or the loft" {
  set_time_limit(120s)
  save = each(
    Save { ..full_menu, building: Building { loft: 1 } },
    hottest(:hatchling),
    hottest(:old_inferno),
  )
  tab = open_game(save)
  tab.resize(each(1280, 390), 600)

  // Dragon glass is off the top of a hatchling's chart, and has no band there.
  for recipe in Recipe.all.filter(it => it != :dragon_glass or save.age != :hatchling) {
    trays = [tray(recipe, :hearth, 0, 48), tray(recipe, :loft, 0, 48)]
    tab.store(:local, "bakery", Save { ..save, trays }.text())
    wait(50ms)
    expect_clear_labels(tab, trays)
  }
}

// A propped door makes the curve so steep that the marks crowd together, at dawn or at dusk.
test "no recipe's mark covers another, or leaves the timeline" {
  set_time_limit(120s)
  inferno = Save { ..full_menu, age: :old_inferno, meal: Meal { fuel: :oak, bundles: 18 } }
  (from_dawn, till_dusk) = (List.filled_by(48, time => time), List.filled_by(8, i => 40 + i))
  tab = open_game(inferno)
  tab.resize(each(1280, 390), 600)
  for (save, count) in [
    (inferno, 8),
    (Save { ..inferno, propped: from_dawn }, 9),
    (Save { ..hottest(:old_inferno), propped: till_dusk }, 7),
    (Save { ..hottest(:kindler), propped: from_dawn }, 11),
  ] {
    tab.store(:local, "bakery", save.text())
    wait(50ms)
    (chart, marks) = (tab.bounding_box(css(".chart")), tab.bounding_boxes(css(".landmark")))
    expect marks.size == count
    for later, mark in marks {
      expect not marks[..later].any(earlier => earlier.overlaps(mark))
      expect chart.x - 11.0 <= mark.x and mark.x + mark.width <= chart.x + chart.width + 22.0
    }
  }
}

test "flatbread keeps its mark when a drop passes its whole range" {
  tab = open_game(Save { trays: on_both_shelves(:loaves, at(7, 0), at(8, 0)) })
  tab.click("Prop the door open at 7:00")
  expect curve_points(tab).contains(" 4,284 4,231 ")
  marks = tab.bounding_boxes(css(".landmark"))
  expect marks.size == 4

  // A mark stands 3 pixels above its point, with 15% of its width to the left of it.
  chart = tab.bounding_box(css(".chart"))
  expect ((marks[0].x + 3.9 - chart.x) * 48.0 / chart.width).round() == 4.0
  expect ((chart.y + chart.height - marks[0].y - 29.0) * 376.0 / chart.height).round() == 280.0
}

test "pretzels keep their mark when four trays of loaves go in" {
  building = Building { shelves: 2 }
  trays = building.spaces().map(space => tray(:loaves, space, at(8, 0), at(9, 0)))
  tab = open_game(Save { building, recipes: first_recipes + [:pretzels], trays })
  expect tab.count(css(".landmark")) == 5
}

fn covered_marks(tab: BrowserTab) -> Int {
  label = tab.bounding_box(css(".band span"))
  tab.bounding_boxes(css(".landmark")).count(mark => mark.overlaps(label))
}

fn is_label_on_chart(tab: BrowserTab) -> Bool {
  (chart, label) = (tab.bounding_box(css(".chart")), tab.bounding_box(css(".band span")))
  chart.y <= label.y and label.y + label.height <= chart.y + chart.height
}

test "the custards' label doesn't cover their mark, behind a clay jacket" {
  set_time_limit(120s)
  tab = open_game(Save { building: Building { walls: 2 } })
  tab.resize(each(390, 1280), 800)
  tab.click("Choose Custards")
  wait(1s)
  expect tab.is_visible("Custards 115–160°") and is_label_on_chart(tab)
  expect covered_marks(tab) == 0
}

// Thick walls bring the marks within the label's reach, and a door that's propped then crowds them.
test "no recipe's label covers a mark, with no tray selected" {
  set_time_limit(120s)
  (save, quarters) = each(
    (Save { ..full_menu, building: Building { walls: 2 } }, 0),
    (hottest(:kindler), 0),
    (hottest(:firedrake), 12),
  )
  tab = open_game(Save { ..save, propped: List.filled_by(quarters, i => 31 + i) })
  tab.resize(each(1280, 390), 600)
  for recipe in Recipe.all.filter(it => it != :dragon_glass or save.age == :firedrake) {
    tab.press_in("Choose {recipe.label}", "enter")
    wait(250ms)
    expect (recipe, covered_marks(tab), is_label_on_chart(tab)) == (recipe, 0, true)
  }
}

// Reads a height in the window against the chart's scale, which is 376° tall for a hatchling.
fn degrees_at(tab: BrowserTab, y: F64) -> F64 {
  chart = tab.bounding_box(css(".chart"))
  ((chart.y + chart.height - y) * 376.0 / chart.height).round()
}

test "the chart puts the recipe's band and a scorching reading where they belong" {
  tab = open_game(Save {
    meal: Meal { fuel: :charcoal, bundles: 4 },
    trays: [tray(:flatbread, :low, 1, 3)],
  })

  tab.click(css(".tray"))
  tab.click("Later")
  expect tab.texts(css(".readings span")) == ["324°", "312°"]

  band = tab.bounding_box(css(".band"))
  expect (degrees_at(tab, band.y + band.height), degrees_at(tab, band.y)) == (245.0, 315.0)
  dot = tab.bounding_box(css(".dot.outside"))
  expect degrees_at(tab, dot.y + dot.height / 2.0) == 324.0
  expect ((dot.x + dot.width / 2.0 - band.x) * 48.0 / band.width).round() == 2.0
}
