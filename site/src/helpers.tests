// What the page tests share: how to open a game, read the page and point at it.
import json
import test_tabs { BrowserTab, css, open_blank_tab }
import ./rules/bakery { Bakery, Entry }
import ./rules/building { Building }
import ./rules/helpers as samples { plan_of, tray }
import ./rules/pantry { Pantry }
import ./rules/plan { Tray }
import ./rules/recipes { Recipe, first_recipes }
import ./rules/salamander { Age, Meal }

// What a test starts from. It can hold what the game would refuse, such as a purse of -5.
pub data Save {
  day: Int = 0,
  is_baked: Bool = false,
  coins: Int = 70,
  age: Age = :hatchling,
  meal: Meal = Meal { fuel: :oak, bundles: 4 },
  building: Building = Building {},
  recipes: List<Recipe> = first_recipes,
  flour: Int = 0,
  trays: List<Tray> = [],
  propped: List<Int> = [],
  ledger: List<Entry> = [],
}

// A Save's pantry is empty unless it says otherwise, but a new game has a sack of flour.
pub const new_game = Save { flour: 8 }

// The loaves are in from 8:00 to 9:00, and the custards from 10:00 to 11:15.
pub const loaves_and_custards = Save {
  trays: [tray(:loaves, :hearth, 8, 12), tray(:custards, :hearth, 16, 21)],
}

pub fn Save.text(self) -> Text {
  var plan = plan_of(@trays), pantry = Pantry()
  for time in @propped { plan.toggle_door(time) }
  if @flour > 0 { pantry.add(:flour, @flour) }
  json.fill(
    `{"day": ?, "is_baked": ?, "coins": ?, "age": ?, "meal": ?, "building": ?, "recipes": ?, "pantry": ?, "plan": ?, "ledger": ?}`,
    @day,
    @is_baked,
    @coins,
    @age.name,
    @meal,
    @building,
    @recipes.map(it => it.name),
    pantry,
    plan,
    @ledger.map(
      it => json.fill_raw(`{"day": ?, "takings": ?, "costs": ?}`, it.day, it.takings, it.costs)
    ),
  )
}

pub fn Save.bakery(self) -> Bakery { json.decode<Bakery>(@text()) }

pub fn open_game(save: Save) -> BrowserTab { open_text(save.text()) }

// This is for the tests of a save's very text, such as one that's damaged or from an older version.
pub fn open_text(text: Str) -> BrowserTab {
  tab = open_blank_tab()
  tab.store(:local, "bakery", text)
  tab.visit("/")
  tab
}

pub fn saved(tab: BrowserTab) -> Bakery {
  json.decode<Bakery>(tab.stored(:local, "bakery") else panic("nothing is saved"))
}

// Saves as another tab would while this one is frozen, so that it doesn't hear.
pub fn save_unheard(tab: BrowserTab, bakery: Bakery) {
  tab.store(:local, "bakery", json.encode(bakery), is_heard: false)
}

pub fn purse(tab: BrowserTab) -> Text { tab.texts(css(".purse .coins")).join("") }

// The morning's takings, fuel, groceries and profit.
pub fn estimate(tab: BrowserTab) -> List<Text> { tab.texts(css(".estimate dd")) }

pub fn takings(tab: BrowserTab) -> Text { estimate(tab)[0] }

// What an ingredient's card says on the Pantry's tab, as in "Have 8, need 2".
pub fn stock(tab: BrowserTab, name: Str) -> Text { tab.texts(css(".stock-{name} small")).join("") }

// The points of the oven's curve, each of which is a time and its degrees, as in "0,330 1,318".
pub fn curve_points(tab: BrowserTab) -> Text { tab.attribute(css(".curve"), "points") else "" }

// Each tray that's drawn, as in "Loaves, Hearth, 8:00 to 9:00".
pub fn places(tab: BrowserTab) -> List<Text> {
  List.filled_by(tab.count(css(".tray")), i => tab.name_of(css("#tray-{i}")).cut_last(',').0)
}

// The tray that's drawn as selected, as in "Loaves, Hearth, 8:00 to 9:00, Perfect".
pub fn selected_tray(tab: BrowserTab) -> Text { tab.name_of(css(".tray[aria-pressed=true]")) }

// The title of the panel under the plan, as in "Loaves, 8:00–9:00".
pub fn panel_title(tab: BrowserTab) -> Text { tab.texts(css(".judgment strong")).join("") }

pub type Pointer = mouse | finger

pub type Spot =
  // A time, in quarters from dawn, on a shelf that's counted from the top.
  | shelf(time: F64, row: Int)
  // Pixels from the top left corner of an element. A press there fails if something covers it.
  | within(target: Text, x: F64, y: F64)
  // Pixels from the top left corner of the window, whatever has come to be there.
  | window(x: F64, y: F64)

fn locate(tab: BrowserTab, spot: Spot) -> (Text, F64, F64) {
  match spot {
    :shelf(time, row) => {
      shelves = tab.bounding_box(css("#shelves"))
      (css("#shelves"), shelves.width * time / 48.0, F64(row * 44 + 22))
    }
    :within(target, x, y) => (target, x, y)
    :window(x, y) => {
      page = tab.bounding_box(css(".game"))
      (css(".game"), x - page.x, y - page.y)
    }
  }
}

pub fn hold(tab: BrowserTab, pointer: Pointer, spot: Spot) {
  (target, x, y) = locate(tab, spot)
  match pointer {
    :mouse => {
      tab.point_at(target, x, y)
      tab.pointer_down()
    }
    :finger => tab.finger_down(target, x, y)
  }
}

pub fn move_to(tab: BrowserTab, pointer: Pointer, spot: Spot) {
  (target, x, y) = locate(tab, spot)
  match pointer {
    :mouse => tab.point_at(target, x, y)
    :finger => tab.finger_move(target, x, y)
  }
}

pub fn let_go(tab: BrowserTab, pointer: Pointer) {
  match pointer {
    :mouse => tab.pointer_up()
    :finger => tab.finger_up()
  }
}

// A click, or a tap.
pub fn press_at(tab: BrowserTab, pointer: Pointer, spot: Spot) {
  hold(tab, pointer, spot)
  let_go(tab, pointer)
}
