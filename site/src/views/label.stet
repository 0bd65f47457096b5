// Finds a place for the recipe's label, near the chart's right edge. These figures suit the
// smallest chart, which is 550 by 190 pixels, and leave more room on any other.

// The label is 36 pixels from the edge and under 185 wide, so it can't reach a dot before 13:00.
const first_time_in_reach = 28

// Half a label and half a dot come to 15 pixels, which is less than this much of the height.
const clearance_percent = 9

// One of the selected tray's readings.
pub data Dot { key time: Int, degrees: Int }

// Returns the degrees at the label's middle, on a chart that goes up to `top`. It stays at `wanted`
// unless the chart's edge or a dot is in the way. From a dot it goes up, since the curve has fallen
// by then and there's always room above it.
pub fn label_height(wanted: Int, dots: [Dot], top: Int) -> Int {
  claim every dot in dots {
    dot.time < first_time_in_reach or (result - dot.degrees).abs() * 100 >= top * clearance_percent
  }

  clearance = (top * clearance_percent).ceil_div(100)
  usual = min(wanted, top - clearance * 2 / 3)
  in_reach = dots.filter(dot => dot.time >= first_time_in_reach).map(dot => dot.degrees)
  highest = in_reach.max() else return usual
  if in_reach.any(degrees => (degrees - usual).abs() < clearance) {
    highest + clearance
  } else {
    usual
  }
}

test "the label moves only for a dot that's in its way" {
  (time, degrees, expected) = each((27, 100, 100), (28, 100, 136), (47, 65, 101), (47, 64, 100))
  expect label_height(100, [Dot { time, degrees }], 400) == expected
}
