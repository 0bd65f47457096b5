// What can be seen in a narrow window.
import test_tabs { BoundingBox, BrowserTab, css }
import ./helpers { open_plan }
import ./rules/helpers as samples { six_trays }

with test_tabs

fn bottom(box: BoundingBox) -> F64 { box.y + box.height }

test "the takings and Light the oven come straight after the selected tray's panel" {
  tab = open_plan(six_trays)
  tab.resize(each(390, 1020), 800)
  tab.click(css("#tray-0"))
  (panel, estimate) = (tab.bounding_box(css(".inspector")), tab.bounding_box(css(".estimate")))
  expect 0.0 <= estimate.y - bottom(panel) <= 12.0
  expect bottom(estimate) <= tab.bounding_box("Menu").y
  expect tab.bounding_box("Light the oven").overlaps(estimate)
  expect not tab.overflows_horizontally(css("html"))
}
