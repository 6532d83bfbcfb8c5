// What the page tests do to a tab, and read back from it.
import json
import test_tabs { BrowserTab, css, open_blank_tab }
import ./sheet { Sheet }

// It's written out, since a page that changed its key would lose every saved bus.
const storage_key = "garage-sheet"

pub fn stored_text(tab: BrowserTab) -> Text {
  tab.stored(:local, storage_key) else panic("no bus is stored")
}

pub fn stored_sheet(tab: BrowserTab) -> Sheet {
  json.try_decode<Sheet>(stored_text(tab)) else panic("the stored bus can't be read")
}

// The page takes it for another tab's work. Unless it `is_heard`, the page isn't told.
pub fn store_text(tab: BrowserTab, text: Str, is_heard: Bool = true) {
  tab.store(:local, storage_key, text, is_heard: is_heard)
}

pub fn store_sheet(tab: BrowserTab, sheet: Sheet, is_heard: Bool = true) {
  store_text(tab, json.encode(sheet), is_heard: is_heard)
}

pub fn open_with(sheet: Sheet) -> BrowserTab {
  tab = open_blank_tab()
  tab.visit("/")
  store_sheet(tab, sheet)
  tab.reload()
  tab
}

// The base interval, the cost a year, the life thrown away and the saving.
pub fn figures(tab: BrowserTab) -> List<Text> { tab.texts(css(".figure")) }

pub fn enter(tab: BrowserTab, field: Str, text: Str) {
  tab.type(field, text)
  tab.press("enter")
}

pub fn choose_file(tab: BrowserTab, name: Str, text: Str) {
  tab.add_file(name, "application/json", text.bytes)
  tab.type(css("input[type=file]"), name)
}

pub fn choose_new_bus(tab: BrowserTab, item: Str) {
  tab.click("New bus")
  tab.click(item)
}
