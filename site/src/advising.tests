// What a flawed tray is told.
import test_tabs { BrowserTab, css, open_tab }
import ./helpers { Save, hold, move_to, open_game }
import ./rules/building { Building, Space }
import ./rules/helpers as samples { at, tray }
import ./rules/plan { Tray }
import ./rules/recipes { first_recipes }
import ./rules/salamander { Age, Meal }

with test_tabs

// Selects the only tray of a spring morning. The meal is of oak, and is a full one unless `bundles`
// is given.
fn select_alone(age: Age, only: Tray, loft: Int = 0, bundles: Int? = none) -> BrowserTab {
  meal = Meal { fuel: :oak, bundles: bundles else age.appetite }
  tab = open_game(Save { coins: 500, age, meal, building: Building { loft }, trays: [only] })
  tab.focus(css(".tray"))
  tab
}

fn advice(tab: BrowserTab) -> Text { tab.texts(css(".advice")).join("") }

test "an outgrown tray is sent to the loft as soon as there is one" {
  tab = select_alone(:hearthling, tray(:dried_fruit, :low, at(13, 30), at(16, 30)))
  expect advice(tab) == "The salamander has outgrown this. Build a loft for it."
  tab.click("Builder")
  tab.click("Build Drying loft for 200")
  expect advice(tab) == "The salamander has outgrown this. Move it to the loft."
  tab.click("Up a shelf")
  expect advice(tab) == "It’s overbaked. Take it out sooner."
  for _ in 0..2 { tab.click("Shorter") }
  expect advice(tab) == "Just right."
}

test "an outgrown tray that's already in the loft is told to wait" {
  tab = select_alone(:hearthling, tray(:dried_fruit, :loft, at(11, 0), at(14, 0)), loft: 1)
  expect advice(tab) == "It starts 17° too hot. Put it in later."
}

test "a tray that the loft is never hot enough for is sent to the oven" {
  (space, loft) = each((Space.loft, 1), (Space.rafters, 2))
  tab = select_alone(:hearthling, tray(:flatbread, space, at(7, 0), at(7, 30)), loft: loft)
  expect advice(tab) == "The loft is never hot enough for this today. Move it into the oven."
}

test "a tray that's too cool in the loft goes in earlier, unless the meal is too small for that" {
  tab = select_alone(:hearthling, tray(:custards, :loft, at(10, 0), at(11, 15)), loft: 1)
  expect advice(tab) == "It ends 4° too cool. Put it in earlier, or steal less heat before it."
  tab.type("Bundles", "0")
  expect advice(tab) == "The loft is never hot enough for this today. Move it into the oven."
}

test "a tray in the loft isn't sent to an oven that's too cool as well" {
  tab = select_alone(:hearthling, tray(:flatbread, :loft, at(7, 0), at(7, 30)), loft: 1, bundles: 0)
  expect advice(tab) == "Today’s oven is never hot enough for this."
}

test "a tray that's too hot isn't told to go in later once it comes out at dusk" {
  tab = select_alone(:kindler, tray(:dried_fruit, :hearth, at(15, 0), at(18, 0)))
  expect advice(tab)
    == "It starts 32° too hot. Prop the door before it, or feed the salamander less."
  tab.press("left")
  expect advice(tab) == "It starts 35° too hot. Put it in later."
}

test "a tray that's too cool isn't told to go in before dawn" {
  tab = select_alone(:hatchling, tray(:custards, :hearth, at(6, 0), at(7, 15)), bundles: 0)
  expect advice(tab)
    == "It ends 6° too cool. It needs a hotter dawn, or an oven that loses less heat."
  tab.press("right")
  expect advice(tab) == "It ends 9° too cool. Put it in earlier, or steal less heat before it."
}

test "an underbaked tray isn't told to stay in after dusk, and its advice follows a drag" {
  tab = select_alone(:hatchling, tray(:dried_fruit, :hearth, at(16, 30), at(18, 0)))
  expect tab.texts(css(".readings b")) == ["53% baked"]
  expect advice(tab) == "It’s underbaked. Put it in earlier, and leave it in longer."

  hold(tab, :mouse, :shelf(44.0, 1))
  move_to(tab, :mouse, :shelf(43.0, 1))
  expect advice(tab) == "It’s underbaked. Leave it in longer."
}

test "loaves that stay far too long aren't sent later and then back" {
  tab = select_alone(:hatchling, tray(:loaves, :hearth, at(7, 30), at(10, 0)))
  expect advice(tab) == "It starts 10° too hot. Put it in later."
  tab.press("right")
  expect advice(tab) == "It’s overbaked. Take it out sooner."
}

test "an overbaked tray that goes in at dawn isn't told that it needs more heat" {
  tab = select_alone(:hatchling, tray(:flatbread, :hearth, at(6, 0), at(9, 0)))
  expect advice(tab) == "It’s overbaked. Take it out sooner."
}

test "a tray that ends too cool is told to come out sooner once it's over 112% baked" {
  (flawed, baked, expected) = each(
    (tray(:custards, :hearth, at(12, 30), at(14, 30)), 113, "It’s overbaked. Take it out sooner."),
    (
      tray(:flatbread, :hearth, at(9, 15), at(10, 45)),
      112,
      "It ends 79° too cool. Put it in earlier, or steal less heat before it.",
    ),
  )
  tab = select_alone(:hatchling, flawed)
  expect tab.texts(css(".readings b")) == ["{baked}% baked"]
  expect advice(tab) == expected
}

test "a tray that's too hot isn't told to prop the door before dawn" {
  (start, expected) = each(
    (at(6, 0), "It starts 218° too hot. Feed the salamander less."),
    (at(6, 15), "It starts 206° too hot. Prop the door before it, or feed the salamander less."),
  )
  expect advice(select_alone(:hatchling, tray(:dried_fruit, :hearth, start, at(18, 0)))) == expected
}

test "flatbread that a quarter would take past perfect is told to move, and no other is" {
  (start, end, baked, expected) = each(
    (at(6, 0), at(6, 30), 118, "It’s overbaked. Put it in later."),
    (at(7, 15), at(7, 45), 85, "It’s underbaked. Put it in earlier."),
    (at(7, 15), at(8, 0), 124, "It’s overbaked. Take it out sooner."),
    (at(6, 0), at(6, 15), 61, "It’s underbaked. Leave it in longer."),
    (at(6, 15), at(6, 30), 57, "It’s underbaked. Leave it in longer."),
    (at(6, 0), at(6, 45), 172, "It’s overbaked. Take it out sooner."),
  )
  tab = select_alone(:hatchling, tray(:flatbread, :hearth, start, end))
  expect tab.texts(css(".readings b")) == ["{baked}% baked"]
  expect advice(tab) == expected
}

test "flatbread that's moved as it's told is perfect" {
  (start, key, way) = each((at(6, 0), "right", "later"), (at(7, 15), "left", "earlier"))
  tab = select_alone(:hatchling, tray(:flatbread, :hearth, start, start + 2))
  expect advice(tab).ends_with("Put it in {way}.")
  tab.press(key)
  expect advice(tab) == "Just right."
}

test "a salamander with no bundles isn't to be fed less" {
  (bundles, start, expected) = each(
    (0, at(6, 0), "It starts 29° too hot. Put it in later, and for less time."),
    (0, at(6, 15), "It starts 25° too hot. Prop the door before it."),
    (1, at(6, 0), "It starts 76° too hot. Feed the salamander less."),
  )
  tab = select_alone(:hatchling, tray(:dried_fruit, :hearth, start, at(18, 0)), bundles: bundles)
  expect advice(tab) == expected
}

test "a recipe that the salamander has outgrown says so" {
  tab = open_game(Save { age: :hearthling, trays: [tray(:dried_fruit, :low, 36, 48)] })
  expect tab.has_text(css(".hint"), "Today’s heat would ruin 1 tray.")
  expect tab.texts(css(".recipe-dried_fruit .obstacle")) == ["Outgrown! It needs a loft now."]
  tab.click("Dried fruit, Low shelf, 15:00 to 18:00, Ruined")
  expect tab.is_visible("The salamander has outgrown this. Build a loft for it.")
}

test "a recipe's card says when the meal is too small for it" {
  (bundles, dawn, too_hot) =
    each(("1", "180°", "Flatbread, Loaves"), ("2", "230°", "Flatbread"), ("3", "280°", ""))
  tab = open_tab("/")
  tab.type("Bundles", bundles)
  expect tab.texts(css(".dawn-heat")) == [dawn]
  warned = first_recipes.filter(
    it => tab.has_text(css(".recipe.recipe-{it.name}"), "Today’s oven is never this hot.")
  )
  expect warned.map(it => it.label).join(", ") == too_hot
}
