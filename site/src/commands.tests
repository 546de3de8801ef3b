import test_tabs { BrowserTab, css }
import ./page_helpers { four_cards, open_with }

with test_tabs

// The slot, the numbers of blocks and of captions, and what the cue sheet adds up to.
fn state(tab: BrowserTab) -> Text {
  "{tab.value("Slot")}: {tab.count(css(".block, .caption-row"))} rows, {tab.texts(css(".total"))[0]}"
}

// Only a real browser has an undo of its own for fields, and measuring the page calls for one.
fn open_in_chromium() -> BrowserTab {
  tab = open_with(four_cards())
  _ = tab.bounding_box(css(".app"))
  tab
}

test "Ctrl+Z takes back what was just added, and then the slot that was typed" {
  (part, button, rows) = each(("Credits", "Add Department", 4), ("Captions", "Add at playhead", 0))
  tab = open_in_chromium()
  tab.click(part)
  tab.type("Slot", "120")
  tab.click(button)
  tab.press("ctrl+z")
  expect state(tab) == "120: {rows} rows, 4 cues, 7 names, 3,000 frames in all"
  tab.press("ctrl+z")
  expect state(tab) == "20: {rows} rows, 4 cues, 7 names, 500 frames in all"
  tab.press("ctrl+shift+z")
  tab.press("ctrl+shift+z")
  expect state(tab) == "120: {rows + 1} rows, 4 cues, 7 names, 3,000 frames in all"
}

test "Ctrl+Z in the search box takes back all of the slot that was typed" {
  tab = open_in_chromium()
  tab.click("Time per name")
  tab.type("Slot", "120")
  tab.press_in(css(".search input"), "ctrl+z")
  expect tab.value("Slot") == "20"
}
