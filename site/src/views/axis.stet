// The time axis that the chart and the shelves share, and the height of a shelf.
import ../rules/calendar { clock, quarters_in_day }

pub const row_pixels = 44

// How far along the axis a time is, or how wide that many quarters are, as a percentage.
pub fn across(quarters: Int) -> F64 { F64(quarters) * 100.0 / F64(quarters_in_day) }

pub view Hours() {
  <div class="hours" aria-hidden="true">
    for time in 0..=quarters_in_day by 4 { <span style.left="{across(time)}%">{clock(time)}</span> }
  </div>
}
