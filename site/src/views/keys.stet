// The browser has its own uses for these, such as Alt with Left for Back.
pub fn is_for_browser(event: KeyEvent) -> Bool { event.alt or event.ctrl or event.meta }
