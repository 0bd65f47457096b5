import ./forecast { forecast }
import ./helpers { first_oven, plan_of, tray }

test "a proposal's verdict is the one that the forecast then gives" (
  oven: Oven,
  trays: List<Tray>,
  wanted: Tray,
) {
  var plan = plan_of(trays)
  proposal = timed(oven, plan, wanted.recipe, wanted.space, wanted.start) else return
  expect plan.add(proposal.tray)
  expect forecast(oven, plan).sales.last()?.verdict == proposal.verdict
}

test "a tray is cut short by the next one, and can't begin inside it" {
  plan = plan_of([tray(:loaves, :hearth, 11, 15)])
  expect timed(first_oven, plan, :loaves, :hearth, 8)?.tray == tray(:loaves, :hearth, 8, 11)
  expect timed(first_oven, plan, :loaves, :hearth, each(11, 14)) is none
}

test "a second tray joins the first, to share the door" {
  plan = plan_of([tray(:loaves, :hearth, 9, 13)])
  expect find_place(first_oven, plan, :loaves) == tray(:loaves, :low, 9, 13)
}

test "a tray that would be ruined everywhere gets no place" {
  expect find_place(first_oven, Plan(), :dragon_glass) is none
}
