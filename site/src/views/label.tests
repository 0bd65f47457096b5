import ../rules/helpers { random_day }
import ../rules/recipes { Recipe }
import ./chart_sizes { chart_top }
import ./marks { marks_for }

// Half the label is 9 pixels, of the smallest chart's 190.
test "no dots or marks push the label off the chart" (seed: Int, most: u8) {
  (oven, plan) = random_day(seed, Int(most % 8))
  top = chart_top(oven.age)
  curve = oven.curve(plan)
  marks = marks_for(Recipe.all, curve, top)
  for recipe in Recipe.all.filter(it => it.low < top) {
    for space in oven.building.spaces() {
      for (start, end) in [(0, 0), (28, 48), (28, 32), (36, 42), (44, 48)] {
        dots = List.filled_by(end - start, i => Dot {
          tenths: (start + i) * 10,
          degrees: curve.in_space(space, start + i),
        })

        height = label_height((recipe.low + min(recipe.high, top)) / 2, dots, marks, top)
        expect 9 * top <= height * 190 <= 181 * top
      }
    }
  }
}
