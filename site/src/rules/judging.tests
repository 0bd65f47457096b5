// Loaves want 185° to 240°, and at 212° they bake by a quarter in each quarter of an hour.

test "loaves that spend an hour in the middle of their range are perfect" {
  verdict = judge(:loaves, [227, 217, 207, 197])
  expect verdict == Verdict { baked: 100, too_hot: 0, too_cool: 0 }
  expect verdict.grade() == :perfect
}

test "the right average doesn't save a tray that passed through the wrong heat" {
  verdict = judge(:loaves, [272, 212, 184, 180])
  expect verdict == Verdict { baked: 100, too_hot: 32, too_cool: 5 }
  expect verdict.grade() == :ruined and verdict.flaw() == :scorched
}

test "the grade drops as a tray strays further from its range" {
  grades = [185, 184, 173, 172, 157, 156].map(last => judge(:loaves, [230, 225, 220, last]).grade())
  expect grades == [:perfect, :good, :good, :fair, :fair, :ruined]
  expect judge(:loaves, [230, 225, 220, 184]).flaw() == :chilled
}

test "a tray can be left in for too little time or too much" {
  verdicts = [2, 3, 5, 6].map(quarters => judge(:loaves, List.filled(quarters, 212)))
  expect verdicts.map(it => it.grade()) == [:ruined, :good, :good, :ruined]
  expect verdicts.filter_map(it => it.flaw()) == [:underbaked, :underbaked, :overbaked, :overbaked]
}

test "every recipe is 100% baked after its time in the middle of its range" {
  recipe = each(Recipe.all)
  verdict = judge(recipe, List.filled(recipe.quarters, (recipe.low + recipe.high) / 2))
  expect verdict == Verdict { baked: 100, too_hot: 0, too_cool: 0 }
}
