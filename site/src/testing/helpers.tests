// The steps and readings that page tests share.
import json
import test_tabs { BrowserTab, css, open_blank_tab }
import ../rules/block { Block }
import ../rules/option { Option }

pub fn open_with(block: Block) -> BrowserTab {
  tab = open_blank_tab()
  store_block(tab, block)
  tab.visit("/")
  tab
}

// An open page follows this, as if another tab had saved it.
pub fn store_block(tab: BrowserTab, block: Block) { tab.store(:local, "block", json.encode(block)) }

// Replaces some of the saved block's JSON, and the page doesn't hear of it.
pub fn edit_saved_block(tab: BrowserTab, from: Str, to: Str) {
  saved = tab.stored(:local, "block") else panic("nothing was saved")
  tab.store(:local, "block", saved.replace(from, to), is_heard: false)
}

pub fn set_residents(tab: BrowserTab, floor: Int, text: Str) {
  tab.click("Edit floor by floor")
  tab.type("Residents on floor {floor}", text)
  tab.click("Done")
}

// Each entry is a field's label and its text.
pub fn set_landings(tab: BrowserTab, entries: [(Str, Str)]) {
  tab.click("Edit the landings")
  for (label, text) in entries { tab.type(label, text) }
  tab.click("Done")
}

pub fn set_common_floor(tab: BrowserTab, text: Str) {
  tab.type("Common floor", text)
  tab.press("tab")
}

// What the form says of the cars' landings.
pub fn limits(tab: BrowserTab) -> Text { tab.texts(css("#limits"))[0] }

// Opens a lobby notice, reads the parts of it that match `selector`, and closes it.
pub fn read_notice(tab: BrowserTab, option: Option, selector: Str) -> List<Text> {
  tab.click("Lobby notice for {option.title}")
  texts = tab.texts(css(".notice :is({selector})"))
  tab.click("Close")
  texts
}

pub fn zones_on_the_notice(tab: BrowserTab) -> List<Text> { read_notice(tab, :zones, "h3") }

// The nine cells that follow a name in the table of figures.
pub fn figures_for(tab: BrowserTab, name: Str) -> List<Text> {
  cells = tab.texts(css("#figures .figure"))
  at = cells.find(name) else panic("there's no such row")
  cells[at + 1..at + 10]
}

pub fn style_of(tab: BrowserTab, selector: Str) -> Text {
  tab.attribute(css(selector), "style") else ""
}

// The sentence that replaces the table of the whole job.
pub const no_difference =
  "Every car opens on every occupied floor, so it makes no difference which is closed."
