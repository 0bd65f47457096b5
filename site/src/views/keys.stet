import widgets/shortcuts
import ../state/planner

type Shortcut = whole_batch

const commands = [
  shortcuts.Command { id: Shortcut.whole_batch, label: "Whole batch", keys: "b" },
  shortcuts.Command { id: Shortcut.whole_batch, label: "Whole batch", keys: "shift+b" },
]

var listener = shortcuts.Listener()

// B works whenever its switch is showing, wherever the focus is, as it may be on Add or on Later.
pub fn press_shortcut(event: KeyEvent) {
  if planner.selected is none or planner.bakery.is_baked or event.repeat { return }
  if @listener.press(event, commands) == :whole_batch { planner.toggle_whole_batch() }
}

// The browser has its own uses for these, such as Alt with Left for Back.
pub fn is_for_browser(event: KeyEvent) -> Bool { event.alt or event.ctrl or event.meta }
