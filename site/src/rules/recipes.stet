import ./ingredients { Ingredient }

// The recipes run from the hottest to the coolest, which is the order of a day's baking.
// - A tray should stay from `low` to `high` degrees, and takes `quarters` in the middle of that.
// - `chill` is how many thousandths of the bricks' warmth a cold tray takes as it goes in.
// - `price` is what a perfect tray sells for, and `fee` is what the recipe costs to learn.
pub table Recipe | label: Str | low: Int | high: Int | quarters: Int | chill: Int | price: Int
    | fee: Int {
  dragon_glass | "Dragon glass" | 440 | 540 | 3  | 16 | 96  | 1100
  phoenix_cake | "Phoenix cake" | 350 | 430 | 6  | 28 | 130 | 1400
  ember_naan   | "Ember naan"   | 370 | 450 | 2  | 14 | 40  | 420
  flame_tart   | "Flame tart"   | 305 | 375 | 2  | 18 | 32  | 180
  cheesecake   | "Cheesecake"   | 260 | 315 | 4  | 28 | 66  | 560
  flatbread    | "Flatbread"    | 245 | 315 | 2  | 14 | 11  | 0
  pretzels     | "Pretzels"     | 220 | 270 | 3  | 16 | 30  | 220
  loaves       | "Loaves"       | 185 | 240 | 4  | 26 | 19  | 0
  honey_buns   | "Honey buns"   | 155 | 200 | 3  | 18 | 29  | 90
  custards     | "Custards"     | 115 | 160 | 5  | 30 | 23  | 0
  meringues    | "Meringues"    | 85  | 125 | 8  | 10 | 36  | 140
  dried_fruit  | "Dried fruit"  | 50  | 95  | 12 | 20 | 21  | 0
}

// This is rounded down, so a reading is above it just if it's above the true middle.
pub fn Recipe.middle(self) -> Int { (@low + @high) / 2 }

// What goes into one tray, with an item for each whole measure.
table contents(recipe: Recipe) -> List<Ingredient> {
  :dragon_glass => [:honey, :honey, :honey, :butter]
  :phoenix_cake => [:flour, :eggs, :eggs, :fruit, :butter, :honey, :honey]
  :ember_naan   => [:flour, :milk, :butter]
  :flame_tart   => [:flour, :cheese]
  :cheesecake   => [:eggs, :eggs, :cheese, :cheese]
  :flatbread    => [:flour]
  :pretzels     => [:flour, :butter]
  :loaves       => [:flour, :flour]
  :honey_buns   => [:flour, :honey]
  :custards     => [:milk, :eggs, :eggs]
  :meringues    => [:eggs, :eggs, :honey]
  :dried_fruit  => [:fruit, :fruit]
}

pub fn Recipe.measures(self, ingredient: Ingredient) -> Size {
  contents(self).count(item => item == ingredient)
}

// No tray is made of nothing.
claim every recipe: Recipe {
  any item: Ingredient { recipe.measures(item) > 0 }
}

pub const first_recipes: List<Recipe> = [:flatbread, :loaves, :custards, :dried_fruit]

expect Ingredient.all.map(item => Recipe.custards.measures(item)) == [0, 1, 2, 0, 0, 0, 0]
expect Recipe.all.filter(recipe => recipe.fee == 0) == first_recipes
