import ./helpers { plan_of, tray }

const loaves = tray(:loaves, :hearth, 8, 12)

test "a nudged tray hops over another, but not out of the day or the building" {
  plan = plan_of([loaves, tray(:custards, :hearth, 12, 17), tray(:flatbread, :low, 11, 13)])
  nudged = Nudge.all.map(it => with_tray_nudged(plan, Building { loft: 1 }, 0, it)?.trays[0])
  expect nudged == [
    tray(:loaves, :hearth, 7, 11),
    tray(:loaves, :hearth, 17, 21),
    tray(:loaves, :loft, 8, 12),
    none,
    tray(:loaves, :hearth, 8, 11),
    none,
  ]
}

test "a slid tray keeps its length, and stops at dawn and at dusk" {
  (quarters, start) = each((-48, 0), (-9, 0), (-7, 1), (0, 8), (35, 43), (37, 44), (48, 44))
  expect slid(loaves, quarters, :low) == tray(:loaves, :low, start, start + 4)
}

test "a stretched tray keeps its start, and stops at a quarter's length and at dusk" {
  (quarters, end) = each((-48, 9), (-4, 9), (-2, 10), (35, 47), (37, 48))
  expect stretched(loaves, quarters) == tray(:loaves, :hearth, 8, end)
}
