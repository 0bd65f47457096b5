import json
import test_tabs { BrowserTab, css, open_blank_tab }
import ./rules/bakery { Bakery }
import ./rules/helpers as samples { plan_of }
import ./rules/plan { Tray }

pub fn open_saved(saved: Str) -> BrowserTab {
  tab = open_blank_tab()
  tab.store(:local, "bakery", saved)
  tab.visit("/")
  tab
}

pub fn open_bakery(bakery: Bakery) -> BrowserTab { open_saved(json.encode(bakery)) }

pub fn purse(tab: BrowserTab) -> Text { tab.texts(css(".purse .coins")).join("") }

// Opens a new game with these trays, after any other `fields` of its save.
pub fn open_plan(trays: [Tray], fields: Str = `"coins": 70`) -> BrowserTab {
  open_saved("\{{fields}, \"plan\": {json.encode(plan_of(trays))}}")
}

// Each tray that's drawn, as in "Loaves, Hearth, 8:00 to 9:00".
pub fn places(tab: BrowserTab) -> List<Text> {
  List.filled_by(tab.count(css(".tray")), i => tab.name_of(css("#tray-{i}")).cut_last(',').0)
}

pub fn saved(tab: BrowserTab) -> Bakery {
  json.decode<Bakery>(tab.stored(:local, "bakery") else panic("nothing is saved"))
}

// Saves as another tab would while this one is frozen, so that it doesn't hear.
pub fn save_unheard(tab: BrowserTab, bakery: Bakery) {
  tab.store(:local, "bakery", json.encode(bakery), is_heard: false)
}

// Points at a time on a shelf, counting the shelves from the top.
pub fn point(tab: BrowserTab, time: F64, row: Int) {
  box = tab.bounding_box(css("#shelves"))
  tab.point_at(css("#shelves"), box.width * time / 48.0, F64(row * 44 + 22))
}
