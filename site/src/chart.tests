import json
import test_tabs { BoundingBox, BrowserTab, css, wait }
import ./helpers { open_saved }
import ./rules/heat { Oven }
import ./rules/helpers as samples { at, first_oven, plan_of, tray }
import ./rules/plan { Tray }
import ./rules/recipes { Recipe }

with test_tabs

fn open_oven(oven: Oven, trays: [Tray]) -> BrowserTab {
  open_saved(
    json.fill(
      `{"day": ?, "age": ?, "meal": ?, "building": ?, "recipes": ?, "plan": ?}`,
      Int(oven.season),
      oven.age.name,
      oven.meal,
      oven.building,
      Recipe.all.map(it => it.name),
      plan_of(trays),
    )
  )
}

// A dot has a ring of one pixel outside its box.
fn with_ring(dot: BoundingBox) -> BoundingBox {
  BoundingBox { x: dot.x - 1.0, y: dot.y - 1.0, width: dot.width + 2.0, height: dot.height + 2.0 }
}

fn covered_dots(tab: BrowserTab) -> Int {
  label = tab.bounding_box(css(".band span"))
  tab.bounding_boxes(css(".dot")).count(dot => with_ring(dot).overlaps(label))
}

test "the label of a late tray of dried fruit touches none of its twelve dots" {
  tab = open_oven(first_oven, [tray(:dried_fruit, :hearth, at(14, 45), at(17, 45))])
  tab.resize(each(1280, 390), 800)
  tab.click(css(".tray"))
  wait(1s)
  expect tab.is_visible("Dried fruit 50–95°") and tab.count(css(".dot")) == 12
  expect covered_dots(tab) == 0
}
