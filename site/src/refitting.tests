// The Refit button. rules/refit.tests checks the moves that it makes.
import test_tabs { css, open_tab, role }
import ./helpers { Save, hold, let_go, move_to, open_game, places, save_unheard, saved, takings }
import ./rules/helpers as samples { at, six_trays, tray }
import ./rules/salamander { Meal }

with test_tabs

const burnt_loaves = tray(:loaves, :hearth, at(7, 30), at(10, 0))

test "Refit is saved as one step of Undo, and a second adds none" {
  tab = open_game(Save { trays: [burnt_loaves] })
  expect tab.has_text(css(".hint"), "Today’s heat would ruin 1 tray. Try Refit")
  tab.click("Refit")
  expect places(tab) == ["Loaves, Hearth, 8:00 to 9:00"] and takings(tab) == "19"
  expect tab.is_visible("Refit moved 1 tray. Takings went from 0 to 19.")
  expect saved(tab).plan.trays == [tray(:loaves, :hearth, at(8, 0), at(9, 0))]
  expect not tab.is_visible("Refit found nothing better.")
  tab.click("Refit")
  expect tab.is_visible("Refit found nothing better.")
  tab.click("Undo")
  expect places(tab) == ["Loaves, Hearth, 7:30 to 10:00"] and tab.is_disabled("Undo")
}

test "Refit waits to be pressed, and counts only the trays that it moved" {
  tab = open_game(Save { coins: 200, trays: six_trays })
  for button in ["Builder", "Build Double brick for 110"] { tab.click(button) }
  expect takings(tab) == "109" and saved(tab).plan.trays == six_trays
  tab.click("Refit")
  expect tab.is_visible("Refit moved 2 trays. Takings went from 109 to 121.")

  grown = open_game(Save {
    day: 4,
    age: :kindler,
    meal: Meal { fuel: :oak, bundles: 6 },
    trays: six_trays,
  })

  grown.click("Refit")
  expect grown.is_visible("Refit moved 6 trays. Takings went from 0 to 103.")
  grown.click("Undo")
  expect saved(grown).plan.trays == six_trays
}

test "Refit is disabled with no trays, and once the oven is lit" {
  tab = open_tab("/")
  expect tab.is_disabled("Refit")
  tab.click("Prop the door open at 6:00")
  expect tab.is_disabled("Refit")
  tab.click("Add Loaves")
  expect tab.is_enabled("Refit")
  tab.click("Light the oven")
  expect tab.is_disabled("Refit")
}

test "a refit that's refused doesn't say that it moved anything" {
  tab = open_game(Save { trays: [burnt_loaves] })
  var newest = saved(tab)
  newest.buy_sack(:milk)
  save_unheard(tab, newest)
  tab.click("Refit")
  expect saved(tab) == newest and tab.is_disabled("Undo")
  expect tab.is_visible("The bakery has changed in another tab. Have another look.")
  expect not tab.screen().contains("Refit moved") and not tab.screen().contains("Refit found")
}

test "Refit calls off a drag, and starts from the plan as it was" {
  tab = open_game(Save { trays: [burnt_loaves] })
  hold(tab, :mouse, :shelf(8.0, 1))
  move_to(tab, :mouse, :shelf(20.0, 0))
  tab.press_in("Refit", "enter")
  move_to(tab, :mouse, :shelf(24.0, 0))
  let_go(tab, :mouse)
  expect places(tab) == ["Loaves, Hearth, 8:00 to 9:00"]
  tab.click("Undo")
  expect saved(tab).plan.trays == [burnt_loaves] and tab.is_disabled("Undo")
}

test "How to play explains Refit and batches" {
  tab = open_tab("/")
  tab.click("How to play")
  expect tab.has_text(role(:dialog), "press Refit") and tab.has_text(role(:dialog), "Whole batch")
}
