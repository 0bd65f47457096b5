import ./helpers { first_oven, plan_of, random_day, tray }

test "a shut oven loses 4% of its warmth in each quarter" {
  curve = first_oven.curve(Plan())
  expect [0, 1, 2, 48].map(time => curve.before(time)) == [330, 318, 306, 72]
}

test "two trays that go in together pay for the door once" {
  curve = first_oven.curve(plan_of([tray(:flatbread, :hearth, 0, 2), tray(:flatbread, :low, 0, 2)]))

  // They take 3.6% + 1.4% + 1.4% of 300°, and the door takes 3.6% again when they come out.
  expect curve.readings[..6] == [330, 310, 299, 299, 288, 279]
}

test "a better door and a cupboard cut what a tray steals" {
  oven = Oven { ..first_oven, building: Building { door: 2, cupboard: 1 } }
  expect oven.curve(plan_of([tray(:custards, :hearth, 0, 5)])).during(0) == 322
}

test "a propped door and a frost each cool the oven faster" {
  var plan = Plan()
  plan.toggle_door(0)
  expect first_oven.curve(plan).before(1) == 283
  plan.toggle_door(0)
  expect Oven { ..first_oven, season: :winter }.curve(plan).before(1) == 315
}

test "the loft gets two fifths of the oven's heat above the room's" {
  expect first_oven.curve(Plan()).felt_by(tray(:custards, :loft, 0, 2)) == [144, 139]
}

test "every tray takes some heat at once, while the bricks are well above the glow" (
  oven: Oven,
  added: Tray,
) {
  curve = oven.curve(plan_of([added]))
  if curve.before(added.start) >= oven.age.glow + 200 {
    expect curve.during(added.start) < curve.before(added.start)
  }
}

test "trays that are tried in a plan cool it as they would if they were added" (
  seed: u16,
  tried: Tray,
  has_twin: Bool,
) {
  (oven, plan) = random_day(seed, 12)
  spaces: List<Space> = if tried.space.is_in_loft { [:loft, :rafters] } else { [:hearth, :top] }
  var fuller = copy plan, count = 0
  for space in spaces[..if has_twin { 2 } else { 1 }] {
    if fuller.add(Tray { ..tried, space }) { count += 1 }
  }

  if count > 0 {
    expect Cooling(oven, plan).curve_with(tried, count) == oven.curve(fuller)
  }
}
