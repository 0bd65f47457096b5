// Keeps what the player is pressing from moving under the pointer. Two things change height as the
// game is played, and a browser may answer either by scrolling.
//
// The selected tray's panel changes at almost every press. Keeping the timeline still then takes
// all of these, and pressing.tests tries them:
// - `OnTimeline` and `BelowTimeline` note which side of the panel's top edge was pressed.
// - `StillMain` draws a strut, so that a shorter panel doesn't end the page sooner.
// - It also tells still_page.css not to let the browser hold the takings still instead.
//
// The "coins short" line comes and goes as sacks are bought. That needs nothing from this file, but
// only the last rule of still_page.css in a wide window, and the room that morning.css keeps for it
// in a narrow one. shopping.tests tries both.
import page

// Whether the latest press was on the timeline. If not, the browser may hold what's below it still.
var is_on_timeline = false

// How far the page was scrolled at the latest press on the timeline.
var scrolled = 0.0

// The page's <main>, which has to hold the other two views.
pub view StillMain(children: view()) {
  <main class.on-timeline={@is_on_timeline}>children()</main>
  <div class="strut" style.top="{@scrolled}px"></div>
}

pub view OnTimeline(children: view()) {
  <div on.pointerdown={press_timeline()}>children()</div>
}

pub view BelowTimeline(children: view(), ...div) {
  <div on.pointerdown={@is_on_timeline = false} ...>children()</div>
}

fn press_timeline() {
  @is_on_timeline = true
  if page.rect("html") is some(whole) { @scrolled = -whole.y }
}

// In a window of another size, the strut may be far past the page's end.
task pull_up_the_strut_on_resize {
  loop {
    await Window.wait_for(["resize"])
    @scrolled = 0.0
  }
}
