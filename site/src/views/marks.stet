// Finds places for the recipes' marks on the curve.
import ../rules/calendar { quarters_in_day }
import ../rules/heat { Curve }
import ../rules/recipes { Recipe }
import ./chart_sizes {
  mark_pixels, percent_of_height, percent_of_width, tenths_in_day, tenths_in_quarter,
}

// A mark takes up less than these shares of the chart's width and height.
const width_percent = percent_of_width(mark_pixels)
const height_percent = percent_of_height(mark_pixels)

// README.md quotes these.
expect (width_percent, height_percent) == (5, 14)

// These two are in tenths of a quarter.
pub const last_place = tenths_in_day - tenths_in_quarter
const mark_width = tenths_in_day * width_percent / 100

pub data Mark { key recipe: Recipe, tenths: Int, degrees: Int }

// Each is where the curve passes the middle of a recipe's range, if it does, or else beside that.
pub fn marks_for(menu: [Recipe], curve: Curve, top: Int) -> List<Mark> {
  claim every recipe in menu {
    if passes_middle(curve, recipe) {
      any mark in result { mark.recipe == recipe }
    }
  }

  claim every mark in result { mark.recipe.low <= mark.degrees <= mark.recipe.high }

  wanted =
    Recipe.all.filter(recipe => menu.has(recipe)).filter_map(recipe => mark_for(recipe, curve))
  prove every recipe in menu {
    if passes_middle(curve, recipe) {
      any mark in wanted { mark.recipe == recipe }
    }
  }

  in_order = wanted.sorted_by(mark => (mark.tenths, -mark.degrees))
  prove every recipe in menu {
    if passes_middle(curve, recipe) {
      any mark in in_order { mark.recipe == recipe }
    }
  }

  spread(in_order, top)
}

spec fn passes_middle(curve: Curve, recipe: Recipe) -> Bool {
  2 * curve.before(quarters_in_day) <= recipe.low + recipe.high <= 2 * curve.before(0)
}

fn mark_for(recipe: Recipe, curve: Curve) -> Mark? {
  claim if passes_middle(curve, recipe) { result is some(mark) and mark.recipe == recipe }

  step =
    curve.readings.find_where(degrees => degrees <= recipe.middle()) else curve.readings.size - 1

  // A drop that passes the middle and ends below the range has the mark part of the way down.
  reading = curve.readings[step]
  degrees = if step > 0 and reading < recipe.low { recipe.middle() } else { reading }
  if not (recipe.low <= degrees <= recipe.high) { return none }
  Mark { recipe, tenths: step / 2 * tenths_in_quarter, degrees }
}

// A mark keeps its height, and moves right past any earlier one that it would cover. Near dusk it
// moves left instead, to leave room for those that follow.
fn spread(wanted: [Mark], top: Int) -> List<Mark> {
  claim result.size == wanted.size
  claim every i, mark in result {
    mark.recipe == wanted[i].recipe
      and mark.degrees == wanted[i].degrees
      and mark.tenths <= last_place
  }

  claim every later in 0..result.size {
    every earlier in 0..later { are_clear(result[earlier], result[later], top) }
  }

  var placed = List<Mark>()
  for i, mark in wanted {
    invariant every j, done in placed {
      done.recipe == wanted[j].recipe
        and done.degrees == wanted[j].degrees
        and done.tenths <= last_place - (wanted.size - 1 - j) * mark_width
    }

    var tenths = mark.tenths
    for other in placed {
      if (other.degrees - mark.degrees).abs() * 100 < top * height_percent {
        tenths = max(tenths, other.tenths + mark_width)
      }
    }

    following = wanted.size - 1 - i
    placed.push(Mark { ..mark, tenths: min(tenths, last_place - following * mark_width) })
  }

  placed
}

spec fn are_clear(left: Mark, right: Mark, top: Int) -> Bool {
  (right.tenths - left.tenths) * 100 >= tenths_in_day * width_percent
    or (right.degrees - left.degrees).abs() * 100 >= top * height_percent
}

test "a mark moves only for one that's in its way, or to leave room at dusk" {
  (first, second, degrees, expected) = each(
    (100, 110, 245, [100, 124]),
    (100, 110, 244, [100, 110]),
    (100, 130, 300, [100, 130]),
    (470, 480, 300, [446, 470]),
  )
  wanted = [
    Mark { recipe: :cheesecake, tenths: first, degrees: 300 },
    Mark { recipe: :flatbread, tenths: second, degrees },
  ]
  expect spread(wanted, 400).map(mark => mark.tenths) == expected
}
