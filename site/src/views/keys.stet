// The keys that act on the selected tray. The door's row has its own, in door.stet.
import widgets/shortcuts
import ../rules/lone_tray { Nudge }
import ../state/drag
import ../state/planner

type Shortcut = whole_batch

const commands = [
  shortcuts.Command { id: Shortcut.whole_batch, label: "Whole batch", keys: "b" },
  shortcuts.Command { id: Shortcut.whole_batch, label: "Whole batch", keys: "shift+b" },
]

var listener = shortcuts.Listener()

// B works whenever its switch is showing, wherever the focus is, as it may be on Add or on Later.
pub fn press_shortcut(event: KeyEvent) {
  if planner.selected is none or planner.bakery.is_baked or event.repeat { return }
  if @listener.press(event, commands) == :whole_batch { planner.toggle_whole_batch() }
}

table nudge_for(key: Str, shift: Bool) -> Nudge? {
  "ArrowLeft"  | false => :earlier
  "ArrowRight" | false => :later
  "ArrowLeft"  | true  => :shorter
  "ArrowRight" | true  => :longer
  "ArrowUp"    | _     => :up
  "ArrowDown"  | _     => :down
  _            | _     => none
}

// The rest need the focus to be on the tray. Any key there, such as Escape, ends a drag.
pub fn press_on_tray(index: Size, event: KeyEvent) {
  drag.reset()
  if is_for_browser(event) { return }
  planner.select(index)
  if nudge_for(event.key, event.shift) is some(nudge) {
    event.prevent_default()
    planner.nudge_selected(nudge)
    Window.scroll_into_view("tray-{index}")
  } else if event.key is "Delete" | "Backspace" {
    planner.remove_selected()
    Window.focus("shelves")
  }
}

// The browser has its own uses for these, such as Alt with Left for Back.
pub fn is_for_browser(event: KeyEvent) -> Bool { event.alt or event.ctrl or event.meta }
