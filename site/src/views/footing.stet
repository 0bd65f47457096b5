// The selected tray's panel changes height at almost every press, and the browser may answer by
// scrolling. This keeps the timeline still while that's what the player is pressing.
import page

// Whether the latest press was above that panel. If not, the browser may hold what's below still.
pub var is_on_timeline = false

// How far the page was scrolled at the latest press on the timeline.
var scrolled = 0.0

pub fn press_timeline() {
  @is_on_timeline = true
  if page.rect("html") is some(whole) { @scrolled = -whole.y }
}

pub fn press_below() { @is_on_timeline = false }

// In a window of another size, that may be far past the page's end.
task let_go_on_resize {
  loop {
    await Window.wait_for(["resize"])
    @scrolled = 0.0
  }
}

// Holds the page open to the window's foot, since one that ended sooner would be scrolled back.
pub view Strut() {
  <div class="strut" style.top="{@scrolled}px"></div>
}
