import test_tabs { BrowserTab, css, open_tab }
import ../page_helpers { clock, exported, four_cards, open_with, small_project }
import ../rules/project { Block, Project, TypedTerms }

with test_tabs

fn rows(tab: BrowserTab, columns: Size) -> List<Text> {
  tab.texts(css(".reports tbody td:not(:empty)")).chunks(columns).map(cells => cells.join("|"))
}

test "the cue sheet has each cue's times, and they add up to the slot" {
  tab = open_with(small_project())
  expect rows(tab, 9) == [
    "1|WRITTEN BY|10:00:00:00|10:00:04:00|100|Single card|1|1|0",
    "2|CREW|10:00:04:00|10:00:10:00|150|Card|4|0|0",
    "3|CAST|10:00:10:00|10:00:14:00|100|Card|2|0|0",
  ]

  expect tab.is_visible("3 cues, 7 names, 350 frames in all")
  tab.click("Show cue 2")
  expect clock(tab) == "10:00:04:00"
  tab.click("2 columns")
  expect rows(tab, 9)[1] == "2|CREW|10:00:04:00|10:00:10:00|150|Card, 2 columns|4|0|0"
  tab.click("Time per name")
  expect tab.is_visible("The shortest is 4.00 s, and the minimum is 2.00 s.")
}

test "each name in a roll has its own time, and can be found" {
  // The roll moves 128 + 972 pixels in 110 frames, and a name is bright for 828 of those pixels.
  blocks = [Block { id: 1, kind: :cast, names: "Nurse | Ann\nCook | Bo" }]
  tab = open_with(Project { blocks, format: :roll, slot: "110f" })
  tab.click("Time per name")
  expect rows(tab, 5) == ["Ann|Nurse|1|00:00:00:11|3.32 s", "Bo|Cook|1|00:00:00:17|3.32 s"]
  expect tab.is_visible("The shortest is 3.32 s, and the minimum is 3.00 s.")
  tab.type(css(".reports input"), "cook")
  expect rows(tab, 5).size == 1
  tab.click("Bo")
  expect clock(tab) == "00:00:02:08"
}

test "the export has the times, the places and the text of every cue" {
  tab = open_with(small_project())
  expect exported(tab)[1..].map(row => row.join(",")) == [
    "1,10:00:00:00,10:00:04:00,100,25,Single card,1,430,650,,1,WRITTEN BY\nWyn West,,0",
    "2,10:00:04:00,10:00:10:00,150,25,Card,1,374,706,,0,CREW\nAnnabel Anderson\nBartholomew Brown\nCordelia Chambers\nDemetrius Dunwoody-Oz,,0",
    "3,10:00:10:00,10:00:14:00,100,25,Card,1,438,642,,0,CAST\nNurse | Eve Eng\nCook | Fay Fox,,0",
  ]

  expect tab.downloads()[0].name == "Pilot cue sheet.csv"
}

test "a roll is exported with its window and its speed, and no text is run as a formula" {
  blocks = [Block { id: 1, kind: :cast, names: "=Ann\nBo" }]
  tab = open_with(Project { blocks, format: :roll, slot: "110f" })
  expect exported(tab)[1].join(",")
    == "1,00:00:00:00,00:00:04:10,110,25,Roll,1,54,1026,10.000,0,'=Ann\nBo,,"
}

test "a refused fit has no cue sheet" {
  tab = open_with(Project { ..small_project(), slot: "1" })
  expect tab.is_disabled("Export cue sheet") and tab.count(css(".reports")) == 0
}

test "timecode wraps at midnight, on the page and in the export" {
  tab = open_with(Project { ..small_project(), start: "23:59:56:00", captions: [] })
  times: List<Text> = [
    "23:59:56:00,00:00:00:00", "00:00:00:00,00:00:06:00", "00:00:06:00,00:00:10:00",
  ]
  expect exported(tab)[1..].map(row => row[1..3].join(",")) == times
  expect tab.texts(css("td.timecode")).join(",") == times.join(",")
  tab.click("Show cue 3")
  expect clock(tab) == "00:00:06:00"
  expect tab.attribute("Playhead", "aria-valuetext") == "00:00:06:00"
}

test "names that are sorted by when they can be read stay in order across midnight" {
  tab = open_with(Project { ..small_project(), start: "23:59:56:00", captions: [] })
  tab.click("Time per name")
  tab.click(css("th button", text: "Readable from"))
  expect tab.texts(css("td.timecode"))[..2] == ["23:59:56:00", "00:00:00:00"]
  tab.type(css(".reports input"), "00:00:06")
  expect tab.texts(css(".reports td .link")) == ["Eve Eng", "Fay Fox"]
}

test "the last column but one has each cue's terms, on the page and in the export" {
  var project = small_project()
  project.blocks[0].names = "Wyn West\nZed Zane"
  project.blocks[0].terms = TypedTerms { hold: "4", has_equal_time: true, starts_at: "10:00:00:00" }
  project.blocks[2].terms = TypedTerms { hold_kind: :exactly, hold: "2.01" }
  terms: List<Text> = [
    "At least 100f; Equal time; Starts at 10:00:00:00",
    "At least 100f; Equal time",
    "",
    "Exactly 51f",
  ]
  tab = open_with(project)
  expect tab.texts(css(".reports th:nth-last-child(2), .reports td:nth-last-child(2)"))
    == ["Terms"] + terms
  expect exported(tab).map(row => row[row.size - 2]) == ["Terms"] + terms
}

test "the last column has each still card's fade, on the page and in the export" {
  (card_fade, frames) = each(("4f", "4"), ("", "0"), ("0", "0"))
  tab = open_with(Project { ..four_cards(), card_fade, format: :roll })
  fades: List<Text> = ["Fade (frames)", frames, "", frames, frames]
  expect tab.texts(css(".reports th:last-child, .reports td:last-child")) == fades
  expect exported(tab).map(row => row[row.size - 1]) == fades
}

test "the sample's last column can be seen on a laptop's screen" {
  tab = open_tab("/")
  tab.resize(1280, 800)
  last = tab.bounding_box(css(".reports th:last-child"))
  expect last.x + last.width <= 1280.0
}
