import ./helpers { plan_of, tray }

test "a day costs its fuel and groceries, and pays for its trays" {
  var bakery = Bakery()
  bakery.set_plan(plan_of([tray(:flatbread, :hearth, 2, 4), tray(:custards, :low, 20, 25)]))
  bakery.bake()

  // Four bundles of oak are 16, and a measure of milk and two of spring eggs are 4.
  expect bakery.ledger == [Entry { day: 0, takings: 11 + 23, costs: 16 + 4 }]
  expect bakery.coins == 84
}

test "a ruined bake uses its ingredients once" {
  var bakery = Bakery()
  bakery.set_plan(plan_of([tray(:loaves, :hearth, 0, 20)]))
  expect bakery.pantry.stock(:flour) == 8
  bakery.bake()
  expect bakery.bake() fails Refusal.already_baked
  expect bakery.pantry.stock(:flour) == 6 and bakery.coins == 54
}

test "nothing can be changed in the evening" {
  var bakery = Bakery { coins: 5000 }
  bakery.bake()
  expect bakery.set_plan(Plan()) fails Refusal.already_baked
  expect bakery.set_meal(Meal { fuel: :oak, bundles: 1 }) fails Refusal.already_baked
  expect bakery.improve(:walls) fails Refusal.already_baked
}

test "a plan can't use a space that isn't built, or a recipe that isn't known" {
  var bakery = Bakery()
  wrong = each(tray(:loaves, :loft, 0, 4), tray(:pretzels, :hearth, 0, 4))
  expect bakery.set_plan(plan_of([wrong])) fails Refusal.not_available
}

test "purchases are paid for once, and only from what's in the purse" {
  var bakery = Bakery { coins: Recipe.honey_buns.fee + 12 }
  bakery.learn(:honey_buns)
  expect bakery.learn(:honey_buns) fails Refusal.not_available
  expect bakery.improve(:walls) fails Refusal.too_poor
  bakery.buy_sack(:flour)
  expect bakery.coins == 0 and bakery.pantry.stock(:flour) == 8
  expect bakery.bake() fails Refusal.too_poor
}

test "the salamander grows only if this year's takings reach the goal" {
  (shortfall, age, bundles) = each((0, Age.kindler, 6), (1, Age.hatchling, 4))
  ledger: List<Entry> = [
    Entry { day: 3, takings: 100, costs: 0 },
    Entry { day: 4, takings: Age.hatchling.goal - shortfall, costs: 0 },
  ]
  var bakery = Bakery { day: 7, is_baked: true, ledger }
  bakery.sleep()
  expect bakery.age == age and bakery.meal.bundles == bundles and bakery.year_takings() == 0
}

test "a bakery reads back as it was saved" {
  var bakery = Bakery()
  bakery.set_plan(plan_of([tray(:loaves, :hearth, 8, 12)]))
  bakery.bake()
  expect json.decode<Bakery>(json.encode(bakery)) == bakery
}

test "a saved game isn't read if its trays don't fit" {
  var bakery = Bakery()
  bakery.set_plan(plan_of([tray(:loaves, :hearth, 8, 12), tray(:loaves, :low, 8, 12)]))
  tampered = json.encode(bakery).replace(`"low"`, each(`"hearth"`, `"loft"`))
  expect json.try_decode<Bakery>(tampered) is none
}

test "a saved plan is read only if its recipes have been learned" {
  plan = `"plan": {"propped": [], "trays": [{"recipe": "pretzels", "space": "low", "start": 4, "end": 7}]}`
  expect json.try_decode<Bakery>(`{` + plan + "}") is none
  expect json.try_decode<Bakery>(`{"recipes": ["pretzels"], ` + plan + "}") is not none
}

test "a part at its last stage and a meal beyond the appetite are refused, at no cost" {
  before = Bakery { coins: 5000, building: Building { cupboard: 1 } }
  var bakery = copy before
  expect bakery.improve(:cupboard) fails Refusal.not_available
  expect bakery.set_meal(Meal { fuel: :oak, bundles: 5 }) fails Refusal.not_available
  expect bakery == before
}

test "a saved ledger isn't read if it counts a day twice, or one that's still to be baked" {
  (second_day, is_read) = each((1, true), (0, false), (2, false), (3, false))
  saved = json.fill(
    `{"day": 2, "ledger": [{"day": 0, "takings": 9, "costs": 0}, {"day": ?, "takings": 9, "costs": 0}]}`,
    second_day,
  )
  expect (json.try_decode<Bakery>(saved) is not none) == is_read
}

test "a save with any one figure damaged is refused, or else plays on and reads back" {
  sample = `{"day": 7 , "coins": 500 , "age": "kindler", "meal": {"fuel": "oak", "bundles": 6 },`
    + `"building": {"walls": 1 , "shelves": 1 , "door": 1 , "loft": 1 , "cupboard": 1 , "scales": 1 },`
    + `"pantry": {"measures": [["flour", 3 ]]}, "ledger": [{"day": 6 , "takings": 90 , "costs": 9 }],`
    + `"plan": {"propped": [ 3 ], "trays": [{"recipe": "loaves", "space": "loft", "start": 2 , "end": 6 }]}}`
  expect json.try_decode<Bakery>(sample) is not none

  var words: List<Text> = sample.split(' ').list().map(word => "{word}")
  figures = List.filled_by(words.size, i => i).filter(i => words[i].to_int() is not none)
  damaged = each(figures)
  words[damaged] = each("-1", "0", "1.5", "5", "19", "48", "49", "999999999999", "null")
  var bakery = json.try_decode<Bakery>(words.join(" ")) else return
  if bakery.costs() > bakery.coins { bakery.set_meal(Meal { fuel: :oak, bundles: 0 }) }
  bakery.bake()
  bakery.sleep()
  expect json.decode<Bakery>(json.encode(bakery)) == bakery
}
