// What the village wants.
import ./calendar { Season }
import ./recipes { Recipe }
import ./salamander { Age }

// Once the village has had its fill of a recipe, further trays get this percentage of their price.
pub const surplus_percent = 30

// How many trays sell at the full price in spring, summer, autumn and winter.
table demands(recipe: Recipe) -> [Int; 4] {
  :dragon_glass => [2, 3, 2, 4]
  :phoenix_cake => [3, 2, 2, 3]
  :ember_naan   => [4, 4, 5, 4]
  :flame_tart   => [3, 3, 4, 4]
  :cheesecake   => [3, 2, 2, 3]
  :flatbread    => [4, 5, 4, 3]
  :pretzels     => [3, 3, 4, 2]
  :loaves       => [2, 2, 3, 4]
  :honey_buns   => [3, 2, 2, 3]
  :custards     => [3, 2, 2, 2]
  :meringues    => [2, 3, 2, 1]
  :dried_fruit  => [2, 1, 2, 3]
}

pub fn demand(recipe: Recipe, season: Season) -> Int { demands(recipe)[Int(season)] }

// A customer adds a tip if this many perfect trays are out of the oven by the time that's `due`.
pub data Order { customer: Text, trays: Int, recipe: Recipe, due: Int, tip: Int }

fn order(customer: Str, trays: Int, recipe: Recipe, due: Int, tip: Int) -> Order {
  Order { customer, trays, recipe, due, tip }
}

// The bakery's fame grows with its salamander, and so do its customers' hopes.
pub table order_for(age: Age, season: Season) -> Order {
  :hatchling   | :spring => order("The miller", 2, :loaves, 12, 15)
  :hatchling   | :summer => order("The haymakers’ cook", 4, :flatbread, 6, 20)
  :hatchling   | :autumn => order("The schoolmistress", 2, :custards, 20, 25)
  :hatchling   | :winter => order("The choirmaster", 2, :honey_buns, 16, 35)
  :kindler     | :spring => order("The ferryman", 3, :flame_tart, 6, 35)
  :kindler     | :summer => order("A nervous bridegroom", 2, :meringues, 36, 55)
  :kindler     | :autumn => order("The brewer", 3, :pretzels, 15, 50)
  :kindler     | :winter => order("The apothecary", 3, :dried_fruit, 44, 45)
  :hearthling  | :spring => order("The abbess", 2, :custards, 16, 80)
  :hearthling  | :summer => order("A spice merchant", 4, :ember_naan, 6, 80)
  :hearthling  | :autumn => order("The mayor", 2, :cheesecake, 16, 90)
  :hearthling  | :winter => order("A ship’s captain", 2, :dried_fruit, 44, 90)
  :firedrake   | :spring => order("The goose girl", 4, :honey_buns, 40, 110)
  :firedrake   | :summer => order("The glassblower", 2, :dragon_glass, 4, 140)
  :firedrake   | :autumn => order("The harvest queen", 4, :loaves, 32, 140)
  :firedrake   | :winter => order("The duchess", 2, :phoenix_cake, 12, 180)
  :old_inferno | :spring => order("The miller, now very old,", 2, :loaves, 8, 200)
  :old_inferno | :summer => order("The royal taster", 3, :meringues, 40, 220)
  :old_inferno | :autumn => order("A passing dragon", 6, :dragon_glass, 10, 320)
  :old_inferno | :winter => order("The Queen", 4, :phoenix_cake, 22, 400)
}
