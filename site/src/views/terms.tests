import test_tabs { BrowserTab, css, open_tab }
import ../page_helpers {
  column, cue_outlines, eleven_roles, fading_cards, four_cards, frames, names_on_screen, open_with,
  refusal, roles, save_and_reopen, strengths,
}
import ../rules/project { Project, TypedCaption, TypedTerms }

with test_tabs

fn expand_block(tab: BrowserTab, title: Str) {
  if tab.attribute("Edit {title}", "aria-expanded") != "true" { tab.click("Edit {title}") }
}

fn hold(tab: BrowserTab, title: Str, kind: Str, time: Str) {
  expand_block(tab, title)
  tab.type("Hold", kind)
  tab.type("Hold time", time)
}

fn start(tab: BrowserTab, title: Str, timecode: Str) {
  expand_block(tab, title)
  tab.type("Starts at", timecode)
}

const single_cards: List<Text> = ["Written by", "Produced by", "Directed by"]

fn toggle_equal_time(tab: BrowserTab) {
  for title in single_cards {
    expand_block(tab, title)
    tab.click("Equal time")
  }
}

test "a hold is kept, at any frame rate" {
  tab = open_with(four_cards())
  hold(tab, "Directed by", "At least", "4")
  expect frames(tab) == "100 100 100 200"
  hold(tab, "Directed by", "Exactly", "3.2")
  expect frames(tab) == "140 140 140 80" and column(tab, "Terms") == ["", "", "", "Exactly 80f"]
  tab.type("Hold time", "3")
  tab.click("Settings")
  tab.type("Frame rate", "23.976 fps")
  expect column(tab, "Frames").last() == "72"
}

test "terms are undone, and survive a reload and a saved file" {
  tab = open_with(four_cards())
  hold(tab, "Directed by", "Exactly", "3.2")
  tab.click("Undo")
  expect frames(tab) == "125 125 125 125" and tab.value("Hold time") == ""
  tab.click("Redo")
  tab.reload()
  expect frames(tab) == "140 140 140 80"
  save_and_reopen(tab)
  expect frames(tab) == "140 140 140 80" and tab.texts(css(".terms")) == ["Exactly 3.2 s"]
}

test "terms show in a closed block's row, and move with it" {
  tab = open_with(four_cards())
  hold(tab, "Cast", "Exactly", "80f")
  start(tab, "Cast", "10:00:06:00")
  tab.click("Edit Cast")
  tab.focus(css("li:has(.kind-cast) > button"))
  for key in ["space", "down", "space"] { tab.press(key) }
  expect frames(tab) == "75 75 80 270"
  expect tab.texts(css(".kind-cast .terms")) == ["Exactly 80f; Starts at 10:00:06:00"]
}

test "a mistaken term stops the fit, says why, and can be found" {
  (field, typed, why) = each(
    ("Hold time", "1.5", "its card needs 50 frames"),
    ("Hold time", "soon", "The hold on “Directed by” isn't a time"),
    ("Hold time", "0", "can't be zero"),
    ("Starts at", "09:59:59:00", "can't start before the credits do, at 10:00:00:00"),
    ("Starts at", "6", "The start of “Directed by” isn't a timecode"),
  )

  tab = open_with(four_cards())
  hold(tab, "Directed by", "Exactly", "")
  tab.type(field, typed)
  expect refusal(tab)[1].contains(why) and tab.is_disabled("Export cue sheet")
  tab.click("Edit Cast")
  tab.click("Settings")
  tab.click("Show me")
  expect tab.is_focused(field) and tab.value(field) == typed and tab.has_text(css(".note"), why)
}

test "equal cards get their share rounded down, by the longest hold among them" {
  tab = open_with(Project { ..four_cards(), slot: "503f" })
  toggle_equal_time(tab)
  expect frames(tab) == "125 128 125 125"
  hold(tab, "Directed by", "At least", "4")
  tab.type("Slot", "700f")
  expect frames(tab) == "200 100 200 200"
  tab.type("Slot", "300f")
  expect refusal(tab)[1]
    == "As cards in 1 column, 7 names can't keep their terms in 300 frames. It takes 50 more frames."
}

test "an exact hold sets all the equal cards, unless another's hold rules it out" {
  tab = open_with(four_cards())
  toggle_equal_time(tab)
  hold(tab, "Directed by", "Exactly", "3.2")
  expect frames(tab) == "80 260 80 80"
  hold(tab, "Written by", "Exactly", "3")
  expect refusal(tab)[1].ends_with("“Written by”, which is held for exactly 75.")
  hold(tab, "Written by", "At least", "4")
  expect refusal(tab)[1].ends_with("“Written by”, which needs 100 frames.")
}

test "the sample has no terms, and its single cards can be given equal time" {
  tab = open_tab("/")
  expect frames(tab) == "65 138 105 121 65 66 65" and column(tab, "Terms").all(it => it == "")
  toggle_equal_time(tab)
  [first, .., producer, director] = column(tab, "Frames") else panic("it fits")
  expect first == producer and first == director and tab.has_text(css(".total"), ", 625 frames")
}

test "cards that can't take spare frames ask for a longer slot, or else offer a shorter one" {
  tab = open_with(four_cards())
  tab.click("Remove Cast")
  toggle_equal_time(tab)
  expect refusal(tab)[1].ends_with("It takes 1 more frame.")
  tab.click("Make the slot 00:00:20:01")
  expect frames(tab) == "167 167 167"
  tab.type("Slot", "20")
  for title in single_cards { hold(tab, title, "Exactly", "4") }
  expect refusal(tab)[0] == "The slot is 200 frames too long"
  expect tab.texts(css("#trial-1, .overrun")) == ["8.00 s too long", "−8.00 s"]
  tab.click("Make the slot 00:00:12:00")
  expect frames(tab) == "100 100 100"
  tab.type("Slot", "10")
  expect refusal(tab)[1].ends_with("It takes 50 more frames.")
}

test "a block starts at its timecode, on either side of midnight" {
  (origin, timecode) = each(("10:00:00:00", "10:00:06:00"), ("23:59:56:00", "00:00:02:00"))
  tab = open_with(Project { ..four_cards(), start: origin })
  start(tab, "Produced by", timecode)
  expect frames(tab) == "75 75 175 175" and column(tab, "In")[2] == timecode
  expect column(tab, "Terms")[2] == "Starts at {timecode}"
}

test "a late start asks for more time, and an early one says that no slot would help" {
  tab = open_with(four_cards())
  start(tab, "Produced by", "10:00:18:00")
  expect refusal(tab)[1].ends_with("It takes 50 more frames.")
  start(tab, "Produced by", "10:00:03:00")
  expect refusal(tab) == [
    "No slot would help",
    "As cards in 1 column, “Produced by” starts 25 frames too early for the blocks before it.",
    "Show me",
  ]

  expect tab.texts(css("#trial-1, .overrun")) == ["No slot helps"]
  tab.click("Edit Cast")
  tab.click("Show me")
  expect tab.value("Starts at") == "10:00:03:00"
}

test "the last block can be removed while it's the one to blame" {
  tab = open_with(four_cards())
  start(tab, "Directed by", "10:00:03:00")
  tab.click("Remove Directed by")
  expect frames(tab) == "167 166 167"
}

test "equal time and a start are kept together" {
  tab = open_with(four_cards())
  toggle_equal_time(tab)
  start(tab, "Produced by", "10:00:12:00")
  expect frames(tab) == "100 200 100 100"
  expect column(tab, "Terms")[2] == "Equal time; Starts at 10:00:12:00"
  tab.type("Slot", "501f")
  tab.click("Make the slot 00:00:20:02")
  expect frames(tab) == "101 199 101 101"
  tab.type("Slot", "20")
  start(tab, "Produced by", "10:00:06:00")
  expect refusal(tab)[0] == "The slot is 150 frames too long"
  tab.click("Make the slot 00:00:14:00")
  expect frames(tab) == "100 50 100 100"
}

const cast_is_to_blame: List<Text> = [
  "No slot would help",
  "As cards in 1 column, “Cast” is the first block at which the terms can't all be kept. A list with a hold has to fit on one card, clear of the captions.",
  "Show me",
  "Use cards in 2 columns",
]

test "a held list that's as tall as the picture waits for a caption to go" {
  var project = four_cards()
  project.blocks[1].names = roles(14)
  project.captions = [
    TypedCaption { id: 5, start: "10:00:01:00", end: "10:00:10:00", text: "Bye." },
  ]
  tab = open_with(project)
  hold(tab, "Cast", "Exactly", "4.4")
  expect frames(tab) == "250 110 70 70"
  toggle_equal_time(tab)
  expect refusal(tab)[1].ends_with("It takes 360 more frames.")
  tab.click("Use cards in 2 columns")
  expect frames(tab) == "130 110 130 130"
  tab.click("1 column")
  toggle_equal_time(tab)
  hold(tab, "Written by", "Exactly", "2")
  expect refusal(tab) == cast_is_to_blame
}

test "a held list that's taller than the picture isn't cut" {
  var project = four_cards()
  project.blocks[1].names = roles(15)
  tab = open_with(project)
  hold(tab, "Cast", "Exactly", "4.4")
  expect refusal(tab) == cast_is_to_blame
  tab.click("Automatic columns")
  expect frames(tab) == "130 110 130 130"
}

test "in a roll, a held list is a still card, and a start begins a new roll" {
  var project = Project { ..four_cards(), format: :roll }
  notice: List<Text> = ["A Northlight production", "© 2027 Northlight"]
  project.blocks[2] = Block { id: 3, kind: :department, heading: "Sound", names: "Di Ng\nEd Poe" }
  project.blocks[3] = Block { id: 4, kind: :department, names: notice.join("\n") }
  tab = open_with(project)
  hold(tab, "Department", "Exactly", "3")
  expect column(tab, "Layout") == ["Single card", "Roll", "Card"] and frames(tab).ends_with(" 75")
  tab.click("Show cue 3")
  expect names_on_screen(tab) == notice
  start(tab, "Sound", "10:00:10:00")
  expect column(tab, "Layout") == ["Single card", "Roll", "Roll", "Card"]
  expect column(tab, "In")[2] == "10:00:10:00" and frames(tab).ends_with(" 175 75")
  tab.click("Cards")
  expect column(tab, "Names") == ["1", "4", "2", "2"]
}

test "a list needs the same time to be read with an exact hold as without, and its fades besides" {
  // It has 140 characters, which take 70 frames.
  tab = open_with(Project { ..eleven_roles(), card_fade: "4f", slot: "77f" })
  expect refusal(tab)[1].ends_with("It takes 1 more frame.")
  tab.type("Slot", "78f")
  hold(tab, "Cast", "Exactly", "70f")
  expect cue_outlines(tab) == ["78f 150-930 11"]
  tab.type("Hold time", "69f")
  expect refusal(tab)[1] == "“Cast” is held for exactly 69 frames, but its card needs 70 frames."
}

test "a block's start is where its fade up begins" {
  var project = fading_cards()
  project.blocks[2].terms = TypedTerms { starts_at: "10:00:06:00" }
  tab = open_with(project)
  expect frames(tab) == "75 75 175 175"
  expect strengths(tab, [149]) == "0.2" and names_on_screen(tab)[0] == "Name 1"
  expect strengths(tab, [150]) == "0.2" and names_on_screen(tab) == ["Bo Wu"]
}

test "a hold is kept at full strength" {
  var project = fading_cards()
  project.blocks[3].terms = TypedTerms { hold_kind: :exactly, hold: "3.2" }
  tab = open_with(project)
  expect column(tab, "Frames").last() == "88" and column(tab, "Terms").last() == "Exactly 80f"
  tab.click("Time per name")
  expect column(tab, "For").last() == "3.20 s"
}
