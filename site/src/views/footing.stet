// The selected tray's panel changes height at almost every press, and the browser may answer by
// scrolling. This keeps the timeline still while that's what the player is pressing.
import page

// Whether the latest press was above that panel. If not, the browser may hold what's below still.
pub var is_on_timeline = false

// How far down the page the window reached, at the latest press on the timeline.
var depth = 0.0

pub fn press_timeline() {
  @is_on_timeline = true
  if page.rect("html") is some(whole) { @depth = F64(Window.size().1) - whole.y }
}

pub fn press_below() { @is_on_timeline = false }

// Holds the page open to that depth, since one that ended sooner would be scrolled back.
pub view Strut() {
  <div class="strut" style.height="{@depth}px"></div>
}
