#!/usr/bin/env python3
"""Checks that the middle button selects a tray, but doesn't drag it.

A page test can drag only with the left button, so this sends the events itself.
"""
import sys

sys.dont_write_bytecode = True
import browser

LOAVES = {"plan": {"propped": [], "trays": [{"recipe": "loaves", "space": "hearth", "start": 8, "end": 12}]}}

DRAG_AN_HOUR = """
const tray = document.querySelector(".tray"), box = tray.getBoundingClientRect();
for (const [type, hours] of [["pointerdown", 0], ["pointermove", 1], ["pointerup", 1]]) {
  const at = { clientX: box.x + (0.5 + hours) * box.width, clientY: box.y + box.height / 2 };
  tray.dispatchEvent(new PointerEvent(type, { ...at, pointerId: 1, button: %d, bubbles: true }));
  await drawn();
}
return [tray.ariaLabel, tray.ariaPressed];
"""

# The left button shows that these events do make a drag.
for button, times in [(0, "9:00 to 10:00"), (1, "8:00 to 9:00")]:
    label, is_selected = browser.run(LOAVES, DRAG_AN_HOUR % button)
    assert label.startswith(f"Loaves, Hearth, {times},") and is_selected == "true", (button, label, is_selected)
