import json
import test_tabs { open_tab, wait }
import ./page_helpers { block_titles, names_on_screen, open_with, saved_project, small_project }

with test_tabs

test "a removal can be undone and redone" {
  tab = open_with(small_project())
  expect tab.is_disabled("Undo")
  tab.click("Remove Crew")
  expect block_titles(tab) == ["Written by", "Cast"]
  tab.click("Undo")
  expect block_titles(tab) == ["Written by", "Crew", "Cast"] and tab.is_disabled("Undo")
  tab.click("Redo")
  expect block_titles(tab) == ["Written by", "Cast"]
}

test "a run of typing is one step, until there's a pause" {
  tab = open_with(small_project())
  tab.type("Slot", "2")
  tab.type("Slot", "20")
  wait(3s)
  tab.type("Slot", "200")
  tab.click("Undo")
  expect tab.value("Slot") == "20"
  tab.click("Undo")
  expect tab.value("Slot") == "14"
}

test "a run of typing in one field isn't undone with that in another" {
  tab = open_with(small_project())
  tab.click("Edit Cast")
  tab.type("Hold time", "4")
  tab.type("Starts at", "10:00:10:00")
  tab.type("Slot", "15")
  for typed in ["4/10:00:10:00/14", "4//14", "//14"] {
    tab.click("Undo")
    expect ["Hold time", "Starts at", "Slot"].map(field => tab.value(field)).join("/") == typed
  }
}

test "typing can be undone even if its first key changed nothing" {
  tab = open_with(Project { ..small_project(), slot: "9" })
  tab.type("Slot", "90")
  tab.click("Undo")
  expect tab.value("Slot") == "9"
}

test "two tabs keep each other's changes, and Undo doesn't erase them" {
  first = open_with(small_project())
  second = open_tab("/")
  first.click("Remove Crew")
  second.type("Slot", "20")
  expect block_titles(second) == ["Written by", "Cast"]
  expect first.value("Slot") == "20" and first.is_disabled("Undo")
}

test "Undo doesn't erase another tab's change that this one hasn't heard of" {
  tab = open_with(small_project())
  tab.click("Remove Crew")
  tab.store(
    :local,
    "project",
    json.encode(Project { ..small_project(), title: "Finale" }),
    is_heard: false,
  )
  tab.click("Undo")
  expect tab.value("Programme") == "Finale"
}

type Digits = Int where 1 <= it <= 2

type Step = slot(Digits) | title(Digits) | add | undo | redo | pause | other_tab(is_heard: Bool)
type Steps = List<Step> where it.size <= 8

test "Undo goes all the way back to another tab's last change, and no further" (steps: Steps) {
  set_time_limit(5m)
  var earliest = Project { blocks: [], title: "1", slot: "1" }
  tab = open_with(earliest)
  for i, step in steps {
    match step {
      :slot(digits) => tab.type("Slot", "1".repeat(digits))
      :title(digits) => tab.type("Programme", "1".repeat(digits))
      :add => tab.click("Add Department")
      :undo => if tab.is_enabled("Undo") { tab.click("Undo") }
      :redo => if tab.is_enabled("Redo") { tab.click("Redo") }
      :pause => wait(3s)
      :other_tab(is_heard) => {
        earliest = Project { ..saved_project(tab), minimum: "{i + 10}" }
        tab.store(:local, "project", json.encode(earliest), is_heard: is_heard)
      }
    }
  }

  while tab.is_enabled("Undo") { tab.click("Undo") }
  expect saved_project(tab) == earliest
}

test "changes that can't be saved are still kept on the page, and can be undone" {
  tab = open_with(small_project())
  tab.set_storage_full(true)
  tab.type("Programme", "A much longer title than it had before")
  tab.click("Add Cast list")
  tab.click("Remove Crew")
  tab.click("Undo")
  expect tab.value("Programme") == "A much longer title than it had before"
  expect block_titles(tab) == ["Written by", "Crew", "Cast", "Cast"]
  expect tab.is_visible("Your changes couldn't be saved on this device.")
}

test "a saved project that can't be read gives way to the sample, and is kept" {
  tab = open_tab("/")
  tab.store(:local, "project", "broken")
  tab.reload()
  tab.type("Slot", "40")
  expect names_on_screen(tab) == ["Ines Calloway"]
  expect tab.stored(:local, "project.unread") == "broken"
}
