// The door's row, and its figures.
import test_tabs { BoundingBox, BrowserTab, css, open_tab, wait }
import ./helpers { Save, open_game, press_at, takings }
import ./rules/building { Building, Space }
import ./rules/helpers as samples { tray }
import ./rules/recipes { first_recipes }
import ./rules/salamander { Meal }

with test_tabs

// Two figures side by side read as one unless there's clear space between them.
fn with_margin(box: BoundingBox) -> BoundingBox {
  BoundingBox { x: box.x - 2.0, y: box.y - 1.0, width: box.width + 4.0, height: box.height + 2.0 }
}

fn touching_figures(tab: BrowserTab) -> List<(Text, Text)> {
  (figures, boxes) = (tab.texts(css(".stolen")), tab.bounding_boxes(css(".stolen")))
  var pairs = List<(Text, Text)>()
  for later, box in boxes {
    for earlier in 0..later {
      if with_margin(box).overlaps(boxes[earlier]) {
        pairs.push((figures[earlier], figures[later]))
      }
    }
  }

  pairs
}

test "the figures of a busy first day don't run together" {
  tab = open_tab("/")
  tab.resize(each(1280, 390), 800)
  for (recipe, trays) in [("Flatbread", 4), ("Loaves", 2), ("Custards", 2), ("Dried fruit", 2)] {
    for _ in 0..trays { tab.click("Add {recipe}") }
  }

  expect tab.texts(css(".stolen"))
    == ["−19", "−16", "−14", "−12", "−6", "−5", "−13", "−3", "−5", "−2"]
  expect takings(tab) == "155"
  expect touching_figures(tab) == []
}

test "a propped door has a figure, like any other opening" {
  tab = open_tab("/")
  tab.click("Prop the door open at 6:00")

  // That's 12% of the 300° above the glow.
  expect tab.texts(css(".stolen")) == ["−36"]
}

// The hottest dawn, the slowest cooling and the leakiest door give the largest figures there are.
const hottest = Save {
  day: 1,
  age: :old_inferno,
  meal: Meal { fuel: :charcoal, bundles: 18 },
  building: Building { walls: 4, shelves: 2, loft: 2 },
  recipes: first_recipes + [:meringues],
}

// Custards are the coldest trays.
const custards_everywhere =
  Space.all.flat_map(space => List.filled_by(12, time => tray(:custards, space, time, time + 1)))

// Each drop in the curve has a figure that's centered on its time, within the row's height, and
// clear of the row's label and of every other figure.
fn expect_readable_figures(tab: BrowserTab, save: Save) {
  curve = save.bakery().preview().curve
  times = List.filled_by(48, time => time).filter(time => curve.during(time) < curve.before(time))
  expect tab.texts(css(".stolen"))
    == times.map(time => "−{curve.before(time) - curve.during(time)}")
  expect touching_figures(tab) == []

  (row, label) = (tab.bounding_box(css(".door-row")), tab.bounding_box(css(".door-row .row-label")))
  for i, box in tab.bounding_boxes(css(".stolen")) {
    expect (box.x + box.width / 2.0 - row.x - row.width * F64(times[i]) / 48.0).abs() < 1.0
    expect row.y <= box.y and box.y + box.height <= row.y + row.height
    expect not box.overlaps(label)
  }
}

// Just over 1020, the timeline shares the window with the bakery's picture and is narrow again.
const widths = [1280, 1021, 390]

test "every figure is readable when heat is stolen in every quarter" {
  trays = List.filled_by(24, i => tray(:meringues, :hearth, 2 * i, 2 * i + 1))
  save = Save { ..hottest, trays }
  tab = open_game(save)
  tab.resize(each(widths), 800)
  expect tab.count(css(".stolen")) == 48
  expect_readable_figures(tab, save)
}

test "wide figures are readable, with the coldest trays in every space at every quarter" {
  save = Save { ..hottest, trays: custards_everywhere }
  tab = open_game(save)
  tab.resize(each(widths), 800)
  expect tab.texts(css(".stolen")).first() == "−100"
  expect_readable_figures(tab, save)
}

test "the figures are still readable with the door propped all day as well" {
  save = Save { ..hottest, trays: custards_everywhere, propped: List.filled_by(48, time => time) }
  tab = open_game(save)
  tab.resize(each(widths), 800)
  expect tab.texts(css(".stolen")).first() == "−155"
  expect_readable_figures(tab, save)
}

test "a click or a touch on a figure reaches the door beneath it" {
  (figure, time) = each(("−100", "6:00"), ("−12", "6:15"))
  tab = open_game(Save { ..hottest, trays: Space.all.map(space => tray(:custards, space, 0, 1)) })
  tab.resize(each(1280, 390), 800)
  (row, box) = (tab.bounding_box(css(".door-row")), tab.bounding_box(css(".stolen", text: figure)))
  (x, y) = (box.x + box.width * 0.75 - row.x, box.y + box.height / 2.0 - row.y)

  press_at(tab, :mouse, :within(css(".door-row"), x, y))
  expect tab.attribute("Prop the door open at {time}", "aria-pressed") == "true"
  wait(1s)
  press_at(tab, :finger, :within(css(".door-row"), x, y))
  expect tab.attribute("Prop the door open at {time}", "aria-pressed") == "false"
}
