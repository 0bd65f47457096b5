import json
import test_tabs { BrowserTab, css, open_blank_tab }
import ./rules/bakery { Bakery }

pub fn open_saved(saved: Str) -> BrowserTab {
  tab = open_blank_tab()
  tab.store(:local, "bakery", saved)
  tab.visit("/")
  tab
}

pub fn open_bakery(bakery: Bakery) -> BrowserTab { open_saved(json.encode(bakery)) }

pub fn purse(tab: BrowserTab) -> Text { tab.texts(css(".purse .coins")).join("") }
