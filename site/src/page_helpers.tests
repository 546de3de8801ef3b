// Shared by the page tests: projects to open, then steps to take, then ways to read the page.
import csv
import json
import test_tabs { BrowserTab, css, open_blank_tab }
import ./rules/project { Block, Project, TypedCaption }

// At 25 characters a second, a character takes a frame to read. So the three cards need 50 frames
// (the minimum), 75 frames and 50 frames, and the slot of 350 frames gives each twice its need.
pub fn small_project() -> Project {
  crew = "Annabel Anderson\nBartholomew Brown\nCordelia Chambers\nDemetrius Dunwoody-Oz"
  Project {
    title: "Pilot",
    blocks: [
      Block { id: 1, kind: :solo, heading: "Written by", names: "Wyn West" },
      Block { id: 2, kind: :department, heading: "Crew", names: crew },
      Block { id: 3, kind: :cast, heading: "Cast", names: "Nurse | Eve Eng\nCook | Fay Fox" },
    ],
    captions: [
      TypedCaption { id: 4, start: "10:00:01:00", end: "10:00:03:00", text: "Goodnight." },
    ],
    start: "10:00:00:00",
    slot: "14",
    minimum: "2",
    speed: "25",
  }
}

pub fn roles(count: Size) -> Text {
  List.filled_by(count, i => "Role {i + 1} | Name {i + 1}").join("\n")
}

// One cast list in one column, with a slot of 500 frames and a minimum of 50.
pub fn cast_list(names: Str, heading: Str = "") -> Project {
  blocks = [Block { id: 1, kind: :cast, heading, names }]
  Project { blocks, slot: "20", minimum: "2", columns: 1 }
}

// Its one card fills the picture, unless a caption makes it give way.
pub fn fourteen_roles() -> Project { cast_list(roles(14)) }

// With a heading, its one card just fits over two lines of captions.
pub fn eleven_roles(heading: Str = "Cast") -> Project { cast_list(roles(11), heading: heading) }

// Each card needs 50 frames, and with no terms gets 125.
pub fn four_cards() -> Project {
  Project {
    blocks: [
      Block { id: 1, kind: :solo, heading: "Written by", names: "Ann Lee" },
      Block { id: 2, kind: :cast, heading: "Cast", names: roles(4) },
      Block { id: 3, kind: :solo, heading: "Produced by", names: "Bo Wu" },
      Block { id: 4, kind: :solo, heading: "Directed by", names: "Cy Wu" },
    ],
    start: "10:00:00:00",
    slot: "20",
    minimum: "2",
    columns: 1,
  }
}

pub fn fading_cards() -> Project { Project { ..four_cards(), card_fade: "4f" } }

pub fn open_with(project: Project) -> BrowserTab { open_with_json(json.encode(project)) }

// This can open a project as an earlier release would have saved it.
pub fn open_with_json(saved: Str) -> BrowserTab {
  tab = open_blank_tab()
  tab.visit("/")
  tab.store(:local, "project", saved)
  tab.reload()
  tab
}

pub fn drop(tab: BrowserTab, name: Str, bytes: [u8]) {
  tab.add_file(name, "text/plain", bytes)
  tab.drop_files(css(".app"), [name])
}

pub fn choose(tab: BrowserTab, item: Str) {
  tab.click("More")
  tab.click(item)
}

// Saves the project to a file, sees that a new one has taken its place, and opens the file.
pub fn save_and_reopen(tab: BrowserTab) {
  choose(tab, "Save the project to a file")
  choose(tab, "Start a new project")
  expect tab.is_visible("Nobody to credit yet") and tab.value("Programme") == ""
  file = tab.downloads().last() else panic("it was saved")
  drop(tab, file.name, file.body)
}

pub fn type_fade(tab: BrowserTab, fade: Str) {
  tab.click("Settings")
  tab.type("Card fade", fade)
}

// The project that's in the browser's storage.
pub fn saved_project(tab: BrowserTab) -> Project {
  json.decode<Project>(tab.stored(:local, "project") else "")
}

pub fn block_titles(tab: BrowserTab) -> List<Text> { tab.texts(css(".summary b")) }

pub fn names_on_screen(tab: BrowserTab) -> List<Text> {
  tab.texts(css(".picture .style-name, .picture .style-solo_name"))
}

// The opacity that all the credits in the picture share.
pub fn strength(tab: BrowserTab) -> Text {
  opacity = tab.attribute(css(".credit:first-of-type"), "opacity") else panic("it has one")
  expect tab.count(css(".credit[opacity='{opacity}']")) == tab.count(css(".credit"))
  opacity
}

pub fn strengths(tab: BrowserTab, at: [Int]) -> Text {
  var found = List<Text>()
  for frame in at {
    tab.type("Playhead", "{frame}")
    found.push(strength(tab))
  }

  found.join(" ")
}

pub fn clock(tab: BrowserTab) -> Text { tab.texts(css(".clock")).join("") }

// The length of each cue on the timeline.
pub fn cue_lengths(tab: BrowserTab) -> List<Text> { tab.texts(css(".cue span")) }

// All that's said and offered in place of the preview.
pub fn refusal(tab: BrowserTab) -> List<Text> {
  tab.texts(css(".refusal h2, .refusal p, .refusal button"))
}

pub fn column(tab: BrowserTab, heading: Str) -> List<Text> {
  at = tab.texts(css(".reports th")).find(heading) else panic("the cue sheet has that column")
  tab.texts(css(".reports tbody td:nth-child({at + 1})"))
}

pub fn frames(tab: BrowserTab) -> Text { column(tab, "Frames").join(" ") }

pub fn fades(tab: BrowserTab) -> List<Text> { column(tab, "Fade (frames)") }

// Exports the cue sheet, and returns the cells of each row. The first row is the header.
pub fn exported(tab: BrowserTab) -> List<List<Text>> {
  tab.click("Export cue sheet")
  file = tab.downloads().last() else panic("it was exported")
  csv.rows(file.body.utf8_lossy(), ',')
}

// Each exported cue's frames, top, bottom and number of roles.
pub fn cue_outlines(tab: BrowserTab) -> List<Text> {
  exported(tab)[1..].map(row => "{row[3]}f {row[7]}-{row[8]} {row[11].bytes.count(c => c == '|')}")
}
