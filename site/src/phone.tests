// What can be seen in a narrow window.
import test_tabs { BoundingBox, BrowserTab, css, open_tab, wait }
import ./helpers { Save, open_game, press_at }
import ./rules/helpers as samples { six_trays, tray }
import ./rules/recipes { Recipe, first_recipes }

with test_tabs

fn bottom(box: BoundingBox) -> F64 { box.y + box.height }

test "the takings and Light the oven come straight after the selected tray's panel" {
  tab = open_game(Save { trays: six_trays })
  tab.resize(each(390, 1020), 800)
  tab.click(css("#tray-0"))
  (panel, sheet) = (tab.bounding_box(css(".inspector")), tab.bounding_box(css(".estimate")))
  expect 0.0 <= sheet.y - bottom(panel) <= 12.0
  expect bottom(sheet) <= tab.bounding_box("Menu").y
  expect tab.bounding_box("Light the oven").overlaps(sheet)
  expect not tab.overflows_horizontally(css("html"))
}

const labels = css(".degrees, .row-label")

// Trays run under the shelves' names wherever the plan is swiped to.
fn with_full_shelves() -> BrowserTab {
  tab = open_game(Save { trays: [tray(:loaves, :hearth, 0, 48), tray(:custards, :low, 0, 48)] })
  tab.resize(390, 1400)
  tab
}

test "the shelves' names and the degrees stay put and uncovered, out to 18:00" {
  tab = with_full_shelves()
  before = tab.bounding_boxes(labels)
  tab.scroll_by(css(".timeline-scroller"), each(100.0, 1000.0), 0.0)
  expect tab.texts(labels) == ["100°", "200°", "300°", "Low shelf", "Hearth", "Door"]
  expect tab.bounding_boxes(labels) == before

  sight = tab.bounding_box(css(".timeline-scroller"))
  expect tab.bounding_box(css("#shelves")).x < sight.x
  expect before.all(label => sight.x <= label.x)

  // A press beside a name doesn't reach the tray that has slid under it, but one further on does.
  name = tab.bounding_box(css(".lane-hearth .row-label"))
  for (gap, selected) in [(2.0, 0), (20.0, 1)] {
    (x, y) = (name.x + name.width + gap - sight.x, name.y + 12.0 - sight.y)
    press_at(tab, :mouse, :within(css(".timeline-scroller"), x, y))
    expect tab.count(css(".judgment")) == selected
  }
}

test "18:00 can be reached, and a shelf's name is still a button there" {
  tab = with_full_shelves()
  tab.scroll_by(css(".timeline-scroller"), 1000.0, 0.0)
  (dusk, sight) = (
    tab.bounding_box(css(".hours span", text: "18:00")),
    tab.bounding_box(css(".timeline-scroller")),
  )
  expect dusk.x + dusk.width <= sight.x + sight.width
  tab.click("Hearth: put in flatbread")
  expect tab.is_visible("There’s no room left there.")
}

test "Refit stays beside Undo, however long the menu is" {
  tab = open_game(Save { trays: six_trays })
  tab.resize(390, 800)
  for count in 4..=12 {
    recipes = (first_recipes + Recipe.all.filter(it => it.fee > 0))[..count]
    tab.store(:local, "bakery", Save { recipes }.text())
    wait(50ms)
    expect tab.count(css(".palette button")) == count
    expect tab.bounding_box("Refit").y == tab.bounding_box("Undo").y
  }
}

test "every tab fits a phone" {
  tab = open_tab("/")
  tab.resize(390, 800)
  tab.click("Add Dried fruit")
  for name in ["New recipes", "Builder", "Pantry", "Ledger", "Menu"] {
    tab.click(name)
    expect not tab.overflows_horizontally(css("html"))
  }
}
