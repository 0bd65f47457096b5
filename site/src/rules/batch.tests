import ./helpers { at, plan_of, tray }

const loaves = tray(:loaves, :hearth, at(8, 0), at(9, 0))
const flatbread = tray(:flatbread, :low, at(8, 0), at(8, 30))
const custards = tray(:custards, :low, at(8, 30), at(9, 45))
const fruit = tray(:dried_fruit, :loft, at(8, 0), at(11, 0))
const meringues = tray(:meringues, :rafters, at(8, 0), at(10, 0))
const morning = plan_of([loaves, custards, fruit, flatbread, meringues])

fn times(plan: Plan?) -> List<(Int, Int)>? {
  (try plan).trays.map(it => (Int(it.start), Int(it.end)))
}

test "a batch is the trays that go in together, in the oven or above it" {
  expect without_batch(morning, loaves).trays == [custards, fruit, meringues]
  expect without_batch(morning, meringues).trays == [loaves, custards, flatbread]
  expect without_batch(morning, custards).trays == [loaves, fruit, flatbread, meringues]
}

test "a batch hops to the nearest time that fits all of it" {
  expect times(with_batch_nudged(morning, loaves, 1, 1))
    == [(15, 19), (10, 15), (8, 20), (15, 17), (8, 16)]
  expect times(with_batch_nudged(morning, loaves, -1, -1))
    == [(7, 11), (10, 15), (8, 20), (7, 9), (8, 16)]
}

test "a batch stays where it is if one of its trays can't follow" {
  // The flatbread would meet the custards, or last no time at all.
  expect with_batch_nudged(morning, loaves, 0, 1) is none
  expect with_batch_shifted(morning, loaves, 0, -1) is not none
  expect with_batch_shifted(morning, loaves, 0, -2) is none

  // The loaves would come out after dusk, or both would go in before dawn.
  expect with_batch_shifted(morning, flatbread, 36, 36) is not none
  expect with_batch_shifted(morning, flatbread, 37, 37) is none
  expect with_batch_shifted(morning, flatbread, -8, -8) is not none
  expect with_batch_shifted(morning, flatbread, -9, -9) is none
}

test "a dragged batch stops as its first tray reaches dusk, or is down to a quarter" {
  (start, end, expected) =
    each((46, 48, [(44, 48), (44, 46)]), (8, 48, [(8, 48), (8, 46)]), (0, 2, [(0, 4), (0, 2)]))
  batch = plan_of([loaves, flatbread])
  expect times(with_batch_dragged(batch, flatbread, tray(:flatbread, :top, start, end))) == expected
  expect times(with_batch_dragged(batch, loaves, Tray { ..loaves, end: 9 })) == [(8, 11), (8, 9)]
}
