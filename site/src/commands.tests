import test_tabs { BrowserTab, css }
import ./page_helpers { clock, four_cards, open_with, saved_project, small_project }
import ./rules/project { Project }

with test_tabs

test "the keys step, jump, play and undo" {
  tab = open_with(small_project())
  for key in ["l", "l", "j", ",", ",", "."] { tab.press(key) }
  expect clock(tab) == "10:00:03:24"
  tab.press("space")
  expect tab.is_visible("Pause")
  tab.press("k")
  expect tab.is_visible("Play")
  tab.click("Remove Crew")
  tab.press("ctrl+z")
  expect tab.is_visible("Edit Crew")
}

test "a key that's typed in a field isn't a shortcut" {
  tab = open_with(small_project())
  tab.press_in("Programme", "l")
  expect clock(tab) == "10:00:00:00"
}

test "the help opens and closes" {
  tab = open_with(small_project())
  tab.press("?")
  expect tab.is_visible("How it works")
  tab.click("Close")
  expect not tab.is_visible("How it works")
}

// The slot, the numbers of blocks and of captions, and what the cue sheet adds up to.
fn state(tab: BrowserTab) -> Text {
  "{tab.value("Slot")}: {tab.count(css(".block, .caption-row"))} rows, {tab.texts(css(".total"))[0]}"
}

// Only a real browser has an undo of its own for fields, and measuring the page calls for one.
fn open_in_chromium() -> BrowserTab {
  tab = open_with(four_cards())
  _ = tab.bounding_box(css(".app"))
  tab
}

test "Ctrl+Z takes back what was just added, and then the slot that was typed" {
  (part, button, rows) = each(("Credits", "Add Department", 4), ("Captions", "Add at playhead", 0))
  tab = open_in_chromium()
  tab.click(part)
  tab.type("Slot", "120")
  tab.click(button)
  tab.press("ctrl+z")
  expect state(tab) == "120: {rows} rows, 4 cues, 7 names, 3,000 frames in all"
  tab.press("ctrl+z")
  expect state(tab) == "20: {rows} rows, 4 cues, 7 names, 500 frames in all"
  tab.press("ctrl+shift+z")
  tab.press("ctrl+shift+z")
  expect state(tab) == "120: {rows + 1} rows, 4 cues, 7 names, 3,000 frames in all"
}

test "Ctrl+Z in the search box takes back all of the slot that was typed" {
  tab = open_in_chromium()
  tab.click("Time per name")
  tab.type("Slot", "120")
  tab.press_in(css(".search input"), "ctrl+z")
  expect tab.value("Slot") == "20"
}

// Makes two changes, and returns the projects that the Undo and Redo buttons then go between.
fn by_buttons(tab: BrowserTab) -> (Project, Project) {
  tab.type("Programme", "Pilot")
  tab.type("Slot", "120")
  tab.click("Undo")
  undone = saved_project(tab)
  tab.click("Redo")
  (undone, saved_project(tab))
}

test "the keys do what the buttons do, at every place that Tab reaches" {
  set_time_limit(5m)
  clicks: List<Text> =
    each(["Edit Written by", "Time per name"], ["Captions", "Add at playhead"], ["Settings"])

  tab = open_in_chromium()
  for target in clicks { tab.click(target) }
  (undone, redone) = by_buttons(tab)
  tab.focus("Programme")
  loop {
    tab.press("ctrl+z")
    expect saved_project(tab) == undone
    tab.press("ctrl+shift+z")
    expect saved_project(tab) == redone
    if tab.is_focused(css(".reports tbody tr:last-child .link")) { break }
    tab.press("tab")
  }
}

test "the keys do what the buttons do in the help, a menu, and a block that's being moved" {
  (target, key) =
    each(("Play", "?"), ("More", "enter"), (css("li:has(.kind-cast) > button"), "space"))
  tab = open_in_chromium()
  (undone, redone) = by_buttons(tab)
  tab.press_in(target, key)
  tab.press("ctrl+z")
  expect saved_project(tab) == undone
  tab.press("ctrl+shift+z")
  expect saved_project(tab) == redone
}

test "in the field that was typed in, each key acts once, and does nothing if its button is off" {
  (undo, redo) = each(("ctrl+z", "ctrl+shift+z"), ("meta+z", "meta+shift+z"), ("ctrl+z", "ctrl+y"))
  tab = open_in_chromium()
  tab.type("Slot", "120")
  for (key, slot) in [(redo, "120"), (undo, "20"), (undo, "20"), (redo, "120"), (redo, "120")] {
    tab.press(key)
    expect tab.value("Slot") == slot and tab.is_enabled("Undo") == (slot == "120")
  }
}
