import ./helpers { plan_of, tray }

test "a space takes a new tray only once the last has come out" {
  var plan = plan_of([tray(:loaves, :hearth, 4, 8)])
  expect not plan.add(tray(:loaves, :hearth, 7, 11))
  expect not plan.add(tray(:dried_fruit, :hearth, 0, 12))
  expect plan.add(tray(:loaves, :hearth, 8, 12))
  expect plan.add(tray(:loaves, :low, 4, 8))
  expect plan.trays.size == 3
}

test "a tray can move over its own old place, but not over another tray" {
  var plan = plan_of([tray(:loaves, :hearth, 4, 8), tray(:loaves, :hearth, 9, 13)])
  expect plan.move(0, tray(:loaves, :hearth, 5, 9))
  expect not plan.move(0, tray(:loaves, :hearth, 6, 10))
  expect plan.trays.map(it => it.start) == [5, 9]
}

test "the door opens for the oven's trays, and not for the loft's" {
  plan = plan_of([tray(:loaves, :hearth, 4, 8), tray(:dried_fruit, :loft, 1, 13)])
  expect [1, 4, 5, 8, 13].filter(time => plan.opens_door(time)) == [4, 8]
}

test "a tray has to be within the day" {
  (start, end) = each((-1, 3), (46, 49), (5, 5))
  expect tray_at(:loaves, :hearth, start, end) is none
}

test "removing a tray or shutting the door leaves the rest of the plan" {
  var plan = plan_of([0, 4, 8].map(start => tray(:loaves, :hearth, start, start + 4)))
  for time in 20..23 { plan.toggle_door(time) }
  plan.remove(0)
  plan.toggle_door(21)
  expect plan.trays.map(it => it.start) == [4, 8] and plan.propped == [20, 22]
}
