import widgets/tabs
import ../state/game
import ./builder { Builder }
import ./grocer { Grocer }
import ./ledger { Ledger }
import ./recipe_book { Menu, NewRecipes }

table Shop | label: Str {
  menu     | "Menu"
  recipes  | "New recipes"
  builder  | "Builder"
  pantry   | "Pantry"
  ledger   | "Ledger"
}

pub view Shops() {
  var open = Shop.menu

  <tabs.Tabs
    id="shops"
    aria-label="The bakery"
    items={Shop.all}
    selected={@open}
    on.select={@open = value}
  >
    view label(shop) { {shop.label} }
  </tabs.Tabs>
  <tabs.Panel id="shops">
    if game.bakery.is_baked and @open is :recipes | :builder | :pantry {
      <p class="closed">"The shops open again in the morning."</p>
    }
    match @open {
      :menu => <Menu/>
      :recipes => <NewRecipes/>
      :builder => <Builder/>
      :pantry => <Grocer/>
      :ledger => <Ledger/>
    }
  </tabs.Panel>
}
