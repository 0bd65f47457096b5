import test_tabs { BoundingBox, BrowserTab, css, open_tab }

with test_tabs

// Two figures side by side read as one unless there's clear space between them.
fn with_margin(box: BoundingBox) -> BoundingBox {
  BoundingBox { x: box.x - 2.0, y: box.y - 1.0, width: box.width + 4.0, height: box.height + 2.0 }
}

fn touching_figures(tab: BrowserTab) -> List<(Text, Text)> {
  (figures, boxes) = (tab.texts(css(".stolen")), tab.bounding_boxes(css(".stolen")))
  var pairs = List<(Text, Text)>()
  for later, box in boxes {
    for earlier in 0..later {
      if with_margin(box).overlaps(boxes[earlier]) {
        pairs.push((figures[earlier], figures[later]))
      }
    }
  }

  pairs
}

test "the figures of a busy first day don't run together" {
  tab = open_tab("/")
  tab.resize(each(1280, 390), 800)
  for (recipe, trays) in [("Flatbread", 4), ("Loaves", 2), ("Custards", 2), ("Dried fruit", 2)] {
    for _ in 0..trays { tab.click("Add {recipe}") }
  }

  expect tab.texts(css(".stolen"))
    == ["−19", "−16", "−14", "−12", "−6", "−5", "−13", "−3", "−5", "−2"]
  expect tab.texts(css(".estimate dd")).first() == "155"
  expect touching_figures(tab) == []
}
