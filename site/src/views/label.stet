// Finds a place for the recipe's label, near the chart's right edge. These figures suit the
// smallest chart, which is 550 by 190 pixels, and leave more room on any other.
import ./marks { Mark, last_place }

// The label is 36 pixels from the edge and under 185 wide, so it can't reach a dot before 13:00.
const first_time_in_reach = 28

// Half a label and half a dot come to 15 pixels, which is less than this much of the height.
const clearance_percent = 9

// A mark goes 22 pixels to the right of its place, so the label can reach one a little sooner. One
// in the last place is beyond the label.
const first_tenths_in_reach = 268

// A mark stands from 3 to 29 pixels above its heat. So the label's middle has to be 6 pixels below
// that heat or 38 above it, which are less than these shares of the height.
const below_mark_percent = 4
const above_mark_percent = 21

// One of the selected tray's readings.
pub data Dot { key time: Int, degrees: Int }

// The label's middle can be at either of these heights, but not between them.
data Span { low: Int, high: Int }

// Returns the degrees at the label's middle, on a chart that goes up to `top`. It stays at `wanted`
// unless the chart's edge, a dot or a mark is in the way. From a dot it goes up, since the curve
// has fallen by then and there's always room above it. From a mark it goes to the nearest clear
// place.
pub fn label_height(wanted: Int, dots: [Dot], marks: [Mark], top: Int) -> Int {
  claim every dot in dots {
    dot.time < first_time_in_reach or (result - dot.degrees).abs() * 100 >= top * clearance_percent
  }

  claim every mark in marks {
    not (first_tenths_in_reach <= mark.tenths < last_place)
      or (mark.degrees - result) * 100 >= top * below_mark_percent
      or (result - mark.degrees) * 100 >= top * above_mark_percent
  }

  near_dots = dots.filter(dot => dot.time >= first_time_in_reach)
  near_marks = marks.filter(mark => first_tenths_in_reach <= mark.tenths < last_place)
  dot_spans = near_dots.map(it => around(it.degrees, clearance_percent, clearance_percent, top))
  mark_spans = near_marks.map(it => around(it.degrees, below_mark_percent, above_mark_percent, top))

  margin = (top * clearance_percent).ceil_div(100) * 2 / 3
  usual = min(wanted, top - margin)
  start = if is_clear(usual, dot_spans) { usual } else { over_all(dot_spans) }

  spans = dot_spans + mark_spans
  places = [start] + spans.flat_map(span => [span.low, span.high])
  clear = places.filter(place => margin <= place <= top - margin and is_clear(place, spans))
  clear.min_by(place => (place - start).abs()) else over_all(spans)
}

fn around(degrees: Int, percent_below: Int, percent_above: Int, top: Int) -> Span {
  Span {
    low: degrees - (top * percent_below).ceil_div(100),
    high: degrees + (top * percent_above).ceil_div(100),
  }
}

fn is_clear(height: Int, spans: [Span]) -> Bool {
  spans.all(span => height <= span.low or height >= span.high)
}

fn over_all(spans: [Span]) -> Int {
  spans.map(span => span.high).max() else panic("nothing is in the label's way")
}

test "the label moves only for a dot that's in its way" {
  (time, degrees, expected) = each((27, 100, 100), (28, 100, 136), (47, 65, 101), (47, 64, 100))
  expect label_height(100, [Dot { time, degrees }], [], 400) == expected
}

test "the label moves only for a mark that's in its way, and to the nearer side of it" {
  (tenths, degrees, expected) = each(
    (267, 100, 100),
    (268, 100, 84),
    (469, 100, 84),
    (470, 100, 100),
    (300, 116, 100),
    (300, 60, 144),
    (300, 16, 100),
  )
  expect label_height(100, [], [Mark { recipe: :custards, tenths, degrees }], 400) == expected
}
