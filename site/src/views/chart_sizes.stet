// The chart's scale, and the sizes of what's on it. The views hand these to their style sheets, and
// label.stet and marks.stet work out their room from them, so a size is changed only here.
import ../rules/calendar { quarters_in_day }
import ../rules/salamander { Age, Meal }

// The chart grows with the window. Room that's enough on the smallest is enough on any.
pub const least_width_pixels = 550
pub const least_height_pixels = 190

// The label is inset from the right edge. Its width depends on its text, but is less than this.
pub const label_height_pixels = 18
pub const label_inset_pixels = 36
pub const widest_label_pixels = 185

// A dot is centered on its reading, and has a ring around it.
pub const dot_pixels = 9
pub const dot_ring_pixels = 1

// A mark is square. It stands a little above its point, with this much of its width to the left.
pub const mark_pixels = 26
pub const mark_lift_pixels = 3
pub const mark_left_percent = 15

// Dots and marks count time in tenths of a quarter, so that a mark needn't move a whole one.
pub const tenths_in_quarter = 10
pub const tenths_in_day = tenths_in_quarter * quarters_in_day

// The degrees at the chart's top. They suit the hottest meal, so that changing the fuel visibly
// moves the curve.
pub fn chart_top(age: Age) -> Int {
  age.dawn_heat(Meal { fuel: :charcoal, bundles: age.appetite }) + 10
}

// These give the least whole percentage of the smallest chart that's more than `pixels`.
pub fn percent_of_width(pixels: Int) -> Int { pixels * 100 / least_width_pixels + 1 }
pub fn percent_of_height(pixels: Int) -> Int { pixels * 100 / least_height_pixels + 1 }

expect Age.all.map(chart_top) == [376, 442, 505, 570, 634]
