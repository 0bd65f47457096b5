// The page as a whole. The other page tests are beside this file, with one file to a subject.
import test_tabs { css, open_tab }
import ./helpers { Save, curve_points, open_game, purse }

with test_tabs

test "the first morning shows the purse, the goal and an empty oven's curve" {
  tab = open_tab("/")
  expect purse(tab) == "70"
  expect tab.texts(css(".goal strong")) == ["0 of 600"]
  expect tab.texts(css("[aria-current=date]")) == ["Spring"]
  points = curve_points(tab)
  expect points.starts_with("0,330 0,330 1,318 1,318 2,306") and points.ends_with(" 48,72")
  expect tab.count(css(".landmark")) == 4
}

test "starting over asks first" {
  tab = open_game(Save { coins: 900 })
  tab.click("Add Loaves")
  for (answer, coins) in [("Cancel", "900"), ("Start over", "70")] {
    tab.click("How to play")
    tab.click("New bakery…")
    tab.click(answer)
    expect purse(tab) == coins
  }

  expect tab.count(css(".tray")) == 0 and tab.is_disabled("Undo")
}

test "random play never panics" {
  set_time_limit(120s)
  tab = open_game(Save { coins: 5000 })
  for recipe in ["Flatbread", "Loaves", "Custards"] { tab.click("Add {recipe}") }
  tab.run_random_steps(80)
}
