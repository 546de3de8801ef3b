import test_tabs { BrowserTab, css, open_tab }
import ../page_helpers { eleven_roles, names_on_screen, open_with, small_project }
import ../rules/project { Block, Project }

with test_tabs

fn lengths(tab: BrowserTab) -> List<Text> { tab.texts(css(".cue span")) }

// Fourteen rows fill the picture, so they fit on one card only if there's no caption.
fn tall_card() -> Project {
  names = List.filled_by(14, i => "N{i}").join("\n")
  Project { blocks: [Block { id: 1, kind: :department, names }], slot: "10" }
}

test "a caption that's added splits a card that would cover it" {
  tab = open_with(tall_card())
  expect lengths(tab) == ["10.00 s"]
  tab.type("Playhead", "30")
  tab.click("Captions")
  tab.click("Add at playhead")
  expect tab.is_focused("Caption 1 in")
  expect (tab.value("Caption 1 in"), tab.value("Caption 1 out")) == ("00:00:01:05", "00:00:03:05")
  expect lengths(tab) == ["5.00 s", "5.00 s"] and names_on_screen(tab).size == 7
  tab.click("Remove caption 1")
  expect lengths(tab) == ["10.00 s"]
}

test "a new caption takes its place in time among the others" {
  tab = open_with(small_project())
  tab.click("Captions")
  for frame in ["200", "0"] {
    tab.type("Playhead", frame)
    tab.click("Add at playhead")
  }

  expect [1, 2, 3].map(n => tab.value("Caption {n} in"))
    == ["10:00:00:00", "10:00:01:00", "10:00:08:00"]
}

test "a caption can be reworded and moved to the top" {
  tab = open_with(small_project())
  tab.type("Playhead", "30")
  tab.click("Captions")
  tab.type("Caption 1 text", "Good\nmorning.")
  tab.type("Caption 1 position", "Top")
  expect tab.texts(css(".picture .caption")) == ["Good", "morning."]
  expect tab.attribute(css(".reserved"), "y") == "54"
  expect tab.attribute(css(".picture .caption", text: "Good"), "y") == "{54 + 47}"
}

test "a caption whose times can't be read stops the fit, and can be found" {
  tab = open_with(small_project())
  tab.click("Captions")
  tab.type("Caption 1 out", "10:00:00:10")
  expect tab.texts(css(".remark")) == ["A caption has to go out after it comes in."]
  tab.click("Credits")
  expect tab.is_disabled("Play")
  tab.click("Show me")
  expect tab.is_focused("Caption 1 in")
}

test "a caption that's outside the credits says so" {
  tab = open_with(Project { ..small_project(), start: "0" })
  tab.click("Captions")
  expect tab.texts(css(".remark")) == ["This comes after the slot ends."]
  tab.click("Settings")
  tab.type("Credits start at", "10:00:03:00")
  tab.click("Captions")
  expect tab.texts(css(".remark")) == ["This is over before the credits start."]
  tab.click("Remove 1 caption from before the credits")
  expect tab.count(css(".caption-row")) == 0
}

test "the minimum, the speed and the frame rate each change the fit" {
  tab = open_with(small_project())
  tab.click("Settings")
  tab.type("Fastest reading speed", "15")
  expect lengths(tab) == ["3.12 s", "7.76 s", "3.12 s"]
  tab.type("Minimum for each name", "5")
  expect tab.is_visible("Needs 1.00 s more")
  tab.type("Frame rate", "50 fps")
  expect tab.is_visible("700 frames at 50 fps") and tab.is_visible("Make the slot 00:00:15:00")
}

test "a mistake in a setting can be found from another tab" {
  (field, project) = each(
    ("Fastest reading speed", Project { ..eleven_roles(), speed: "fast" }),
    ("Credits start at", Project { ..eleven_roles(), start: "noon" }),
    ("Minimum for each name", Project { ..eleven_roles(), minimum: "0" }),
  )

  tab = open_with(project)
  expect tab.is_visible("Edit Cast")
  tab.click("Show me")
  expect tab.is_focused(field) and tab.attribute(field, "aria-invalid") == "true"
}

test "departments share a card only while they're allowed to" {
  blocks = [
    Block { id: 1, kind: :department, names: "Ann" },
    Block { id: 2, kind: :department, names: "Bo" },
  ]
  tab = open_with(Project { blocks })
  expect names_on_screen(tab) == ["Ann", "Bo"]
  tab.click("Settings")
  tab.click("Small departments may share a card")
  expect names_on_screen(tab) == ["Ann"]
}

test "the caption area can be made deeper" {
  tab = open_with(small_project())
  tab.type("Playhead", "30")
  tab.click("Settings")
  tab.type("Caption area", "3 lines")
  expect tab.attribute(css(".reserved"), "y") == "794"
  tab.click("Captions")
  tab.type("Caption 1 text", "One\nTwo\nThree\nFour")
  expect tab.attribute(css(".reserved"), "y") == "730"
  tab.click("Settings")
  expect tab.is_visible("The captions need 4 lines, so that many are kept clear.")
}

test "the captions can be reached from a list of blocks that's taller than the window" {
  blocks = List.filled_by(30, id => Block { id, kind: :department, names: "Ann" })
  tab = open_with(Project { blocks })
  tab.resize(1400, 900)
  tab.click("Captions")
  expect tab.is_visible("Caption time")
}

test "no row of tabs is squeezed, in any part of the editor or any window" {
  (width, height) = each((1400, 900), (1000, 400), (360, 500))
  tab = open_tab("/")
  tab.resize(1400, 3000)
  rows = [css(".editor [role=tablist]"), css(".reports [role=tablist]")]
  roomy = rows.map(row => tab.bounding_box(row).height)
  for part in ["Credits", "Captions", "Settings"] {
    tab.resize(1400, 3000)
    tab.click(part)
    tab.resize(width, height)
    for i, row in rows { expect tab.bounding_box(row).height >= roomy[i] }
  }
}
