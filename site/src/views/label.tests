import ../rules/helpers { random_day }
import ../rules/recipes { Recipe }
import ../rules/salamander { Meal }
import ./marks { marks_for }

// Half the label is 9 pixels, of the smallest chart's 190.
test "no dots or marks push the label off the chart" (seed: Int, most: u8) {
  (oven, plan) = random_day(seed, Int(most % 8))
  top = oven.age.dawn_heat(Meal { fuel: :charcoal, bundles: oven.age.appetite }) + 10
  curve = oven.curve(plan)
  marks = marks_for(Recipe.all, curve, top)
  for recipe in Recipe.all.filter(it => it.low < top) {
    for space in oven.building.spaces() {
      for (start, end) in [(0, 0), (28, 48), (28, 32), (36, 42), (44, 48)] {
        dots = List.filled_by(end - start, i => Dot {
          time: start + i,
          degrees: curve.in_space(space, start + i),
        })

        height = label_height((recipe.low + min(recipe.high, top)) / 2, dots, marks, top)
        expect 9 * top <= height * 190 <= 181 * top
      }
    }
  }
}
