import test_tabs { css }
import ../page_helpers { names_on_screen, open_with, small_project }
import ../rules/project { Block, Project }

with test_tabs

// Twenty names need two cards of 50 frames in one column, and one card in two or three columns.
fn twenty_names(slot: Str) -> Project {
  names = List.filled_by(20, i => "N{i}").join("\n")
  Project { blocks: [Block { id: 1, kind: :department, names }], slot, minimum: "2" }
}

test "a slot that's too short is refused, and the time that's asked for is just enough" {
  tab = open_with(small_project())
  tab.type("Slot", "5")
  expect tab.is_visible("Needs 2.00 s more") and tab.is_visible("125 frames at 25 fps")
  expect tab.is_visible(
    "As cards in 1 column, 7 names can't be read in 125 frames. It takes 50 more frames."
  )
  expect tab.count(css(".picture")) == 0 and tab.is_disabled("Play")
  tab.click("Make the slot 00:00:07:00")
  expect tab.value("Slot") == "00:00:07:00" and names_on_screen(tab) == ["Wyn West"]
  tab.type("Slot", "174f")
  expect tab.is_visible("Needs 0.04 s more")
}

test "each number of columns shows its margin, and the fewest that fit are used" {
  tab = open_with(twenty_names("3"))
  expect tab.texts(css("[id^=trial]")) == ["1.00 s short", "1.00 s spare", "1.00 s spare"]
  expect tab.attribute(css(".in-use"), "aria-label") == "2 columns"
  expect names_on_screen(tab).size == 20
  tab.type("Slot", "4")
  expect tab.attribute(css(".in-use"), "aria-label") == "1 column"
  expect names_on_screen(tab).size == 10
}

test "columns that were asked for aren't overridden, but another arrangement is offered" {
  tab = open_with(twenty_names("3"))
  tab.click("1 column")
  expect tab.is_visible("Needs 1.00 s more")
  tab.click("Use cards in 2 columns")
  expect tab.attribute("2 columns", "aria-pressed") == "true" and names_on_screen(tab).size == 20
}

test "a roll that doesn't fit offers cards that do" {
  tab = open_with(twenty_names("2"))
  tab.click("Roll")
  tab.click("Use cards in 2 columns")
  expect tab.attribute("Automatic columns", "aria-pressed") == "true"
  expect names_on_screen(tab).size == 20
}

test "a slot that isn't a time is kept, marked and explained" {
  tab = open_with(small_project())
  tab.type("Slot", "1:75")
  tab.reload()
  expect tab.value("Slot") == "1:75" and tab.attribute(css(".slot input"), "aria-invalid") == "true"
  expect tab.is_visible("The slot isn't a time at 25 fps. Try 12.5, 1:30, 00:00:12:12 or 312f.")
}

test "a slot of over a day is offered whole, and isn't wrapped as a time of day is" {
  tab = open_with(Project { ..twenty_names("3"), minimum: "25:00:00", columns: 2 })
  tab.click("Make the slot 25:00:00:00")
  expect names_on_screen(tab).size == 20
}

test "a slot that's too long to be typed isn't offered" {
  tab = open_with(Project { ..twenty_names("3"), minimum: "50:00:00", columns: 1 })
  expect tab.is_visible("But no slot can reach 100 hours.")
    and tab.count(css(".refusal button")) == 0
}
