// Finds a place for the recipe's label, near the chart's right edge.
import ./chart_sizes as sizes { percent_of_height, tenths_in_day, tenths_in_quarter }
import ./marks { Mark, last_place }

const half_label_pixels = sizes.label_height_pixels / 2
const half_dot_pixels = sizes.dot_pixels.ceil_div(2) + sizes.dot_ring_pixels
const gap_pixels = 1

// The label's middle keeps these shares of the chart's height from its top and bottom, from a dot,
// and from a mark's heat. A mark stands above its heat, so it needs more room on that side.
const edge_percent = percent_of_height(half_label_pixels + gap_pixels)
const clearance_percent = percent_of_height(half_label_pixels + gap_pixels + half_dot_pixels)
const below_mark_percent = percent_of_height(half_label_pixels - sizes.mark_lift_pixels)

const above_mark_percent =
  percent_of_height(half_label_pixels + sizes.mark_lift_pixels + sizes.mark_pixels)

// The label can't reach a dot or a mark that's earlier than these, or a mark in the last place. A
// dot's limit is rounded down to a whole quarter, since every reading is at one.
const first_dot_in_reach = first_in_reach(half_dot_pixels) / tenths_in_quarter * tenths_in_quarter

const first_mark_in_reach =
  first_in_reach(sizes.mark_pixels * (100 - sizes.mark_left_percent) / 100)

// README.md quotes these, with the two times as 13:00 and 12:42.
expect (clearance_percent, below_mark_percent, above_mark_percent) == (9, 4, 21)
expect (first_dot_in_reach, first_mark_in_reach) == (280, 268)

// The first time, in tenths, from which going that far to the right meets the widest label.
fn first_in_reach(pixels: Int) -> Int {
  label_left = sizes.least_width_pixels - sizes.label_inset_pixels - sizes.widest_label_pixels
  ((label_left - pixels) * tenths_in_day).ceil_div(sizes.least_width_pixels)
}

// One of the selected tray's readings.
pub data Dot { key tenths: Int, degrees: Int }

// The label's middle can be at either of these heights, but not between them.
data Span { low: Int, high: Int }

// Returns the degrees at the label's middle, on a chart that goes up to `top`. It stays at `wanted`
// unless the chart's edge, a dot or a mark is in the way. From a dot it goes up, since the curve
// has fallen by then and there's always room above it. From a mark it goes to the nearest clear
// place.
pub fn label_height(wanted: Int, dots: [Dot], marks: [Mark], top: Int) -> Int {
  claim every dot in dots {
    dot.tenths < first_dot_in_reach or (result - dot.degrees).abs() * 100 >= top * clearance_percent
  }

  claim every mark in marks {
    not (first_mark_in_reach <= mark.tenths < last_place)
      or (mark.degrees - result) * 100 >= top * below_mark_percent
      or (result - mark.degrees) * 100 >= top * above_mark_percent
  }

  near_dots = dots.filter(dot => dot.tenths >= first_dot_in_reach)
  near_marks = marks.filter(mark => first_mark_in_reach <= mark.tenths < last_place)
  dot_spans = near_dots.map(it => around(it.degrees, clearance_percent, clearance_percent, top))
  mark_spans = near_marks.map(it => around(it.degrees, below_mark_percent, above_mark_percent, top))

  margin = top * edge_percent / 100
  usual = min(wanted, top - margin)
  start = if is_clear(usual, dot_spans) { usual } else { over_all(dot_spans) }

  spans = dot_spans + mark_spans
  places = [start] + spans.flat_map(span => [span.low, span.high])
  clear = places.filter(place => margin <= place <= top - margin and is_clear(place, spans))
  clear.min_by(place => (place - start).abs()) else over_all(spans)
}

fn around(degrees: Int, percent_below: Int, percent_above: Int, top: Int) -> Span {
  Span {
    low: degrees - (top * percent_below).ceil_div(100),
    high: degrees + (top * percent_above).ceil_div(100),
  }
}

fn is_clear(height: Int, spans: [Span]) -> Bool {
  spans.all(span => height <= span.low or height >= span.high)
}

fn over_all(spans: [Span]) -> Int {
  spans.map(span => span.high).max() else panic("nothing is in the label's way")
}

test "the label moves only for a dot that's in its way" {
  (tenths, degrees, expected) =
    each((270, 100, 100), (280, 100, 136), (470, 65, 101), (470, 64, 100))
  expect label_height(100, [Dot { tenths, degrees }], [], 400) == expected
}

test "the label moves only for a mark that's in its way, and to the nearer side of it" {
  (tenths, degrees, expected) = each(
    (267, 100, 100),
    (268, 100, 84),
    (469, 100, 84),
    (470, 100, 100),
    (300, 116, 100),
    (300, 60, 144),
    (300, 16, 100),
  )
  expect label_height(100, [], [Mark { recipe: :custards, tenths, degrees }], 400) == expected
}
