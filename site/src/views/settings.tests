import json
import test_tabs { BrowserTab, css, open_tab, wait }
import ../page_helpers {
  choose, clock, column, four_cards, frames, names_on_screen, open_with, refusal, roles,
  save_and_reopen,
}
import ../rules/project { Block, Project, TypedCaption, TypedTerms }

with test_tabs

fn fading_cards() -> Project { Project { ..four_cards(), card_fade: "4f" } }

fn type_fade(tab: BrowserTab, fade: Str) {
  tab.click("Settings")
  tab.type("Card fade", fade)
}

// The opacity that all the credits in the picture share.
fn strength(tab: BrowserTab) -> Text {
  opacity = tab.attribute(css(".credit:first-of-type"), "opacity") else panic("it has one")
  expect tab.count(css(".credit[opacity='{opacity}']")) == tab.count(css(".credit"))
  opacity
}

fn fades(tab: BrowserTab) -> List<Text> { column(tab, "Fade (frames)") }

fn strengths(tab: BrowserTab, at: [Int]) -> Text {
  var found = List<Text>()
  for frame in at {
    tab.type("Playhead", "{frame}")
    found.push(strength(tab))
  }

  found.join(" ")
}

test "each card fades up and down in even steps, between its own In and Out" {
  tab = open_with(four_cards())
  type_fade(tab, "4f")
  expect frames(tab) == "125 125 125 125" and fades(tab) == ["4", "4", "4", "4"]
  expect strengths(tab, [0, 1, 2, 3, 4]) == "0.2 0.4 0.6 0.8 1"
  expect strengths(tab, [120, 121, 122, 123, 124]) == "1 0.8 0.6 0.4 0.2"
  expect tab.texts(css(".credit")) == ["Ann Lee", "WRITTEN BY"]
  expect strengths(tab, [125]) == "0.2" and tab.count(css(".credit")) == 9
  expect names_on_screen(tab) == ["Name 1", "Name 2", "Name 3", "Name 4"]
  expect strengths(tab, [499]) == "0.2" and names_on_screen(tab) == ["Cy Wu"]
}

test "a card fades as it's played, just as it does when it's scrubbed" {
  tab = open_with(fading_cards())
  tab.type("Playhead", "119")
  tab.click("Play")
  var seen = Map<Text, Text>()
  while clock(tab) < "10:00:05:05" {
    seen[clock(tab)] = strength(tab)
    wait(10ms)
  }

  expect seen.values().join(" ") == "1 1 0.8 0.6 0.4 0.2 0.2 0.4 0.6 0.8 1"
}

test "opening a block, or choosing its cue, shows its card at full strength" {
  tab = open_with(fading_cards())
  tab.click("Edit Produced by")
  expect names_on_screen(tab) == ["Bo Wu"] and strength(tab) == "1"
  tab.click("Show cue 2")
  expect clock(tab) == "10:00:05:04" and strength(tab) == "1"
  tab.click("Next cue")
  expect clock(tab) == "10:00:10:00" and strength(tab) == "0.2"
}

test "a fade of one frame is at half strength" {
  tab = open_with(Project { ..four_cards(), card_fade: "1f" })
  expect strengths(tab, [0, 1, 123, 124]) == "0.5 1 1 0.5"
}

test "a fade is rounded up to whole frames, at any frame rate" {
  tab = open_with(four_cards())
  type_fade(tab, "00:00:00:12")
  expect fades(tab)[0] == "12"
  tab.type("Card fade", "0.3")
  expect fades(tab)[0] == "8" and tab.has_text(css(".editor"), "fades for 8 frames at each end")
  tab.type("Frame rate", "50 fps")
  expect fades(tab)[0] == "15"
}

// Each cue's first and last frames.
fn ends_of_cues(tab: BrowserTab) -> List<(Int, Int)> {
  var ends = List<(Int, Int)>(), start = 0
  for length in column(tab, "Frames") {
    end = start + (length.to_int() else panic("it's a number"))
    ends.push((start, end - 1))
    start = end
  }

  ends
}

test "the cards around a roll fade, and the roll dims only at the ends of its window" {
  tab = open_with(fading_cards())
  tab.click("Roll")
  expect fades(tab) == ["4", "", "4", "4"]
  [ann, (start, end), bo, cy] = ends_of_cues(tab) else panic("there are four")
  for (first, last) in [ann, bo, cy] {
    expect strengths(tab, [first, first + 3, first + 4, last - 4, last - 3, last])
      == "0.2 0.8 1 1 0.8 0.2"
  }

  expect strengths(tab, [(start + end) / 2]) == "1" and tab.count(css(".credit")) == 9
}

test "a roll's first frames aren't dimmed by a long fade" {
  // It moves 4 pixels a frame, so Ann is 20 pixels inside the window at frame 21.
  blocks = [Block { id: 1, kind: :department, names: "Ann\nBo" }]
  tab = open_with(Project { blocks, format: :roll, slot: "275f", card_fade: "100f" })
  expect strengths(tab, [21, 26]) == "0.5 1"
}

test "each part of a long list fades, with its heading" {
  var project = fading_cards()
  project.blocks[1].names = roles(16)
  tab = open_with(project)
  expect fades(tab) == ["4", "4", "4", "4", "4"]
  for (first, last) in ends_of_cues(tab)[1..3] {
    for frame in [first, last] {
      expect strengths(tab, [frame]) == "0.2" and tab.texts(css(".style-heading")) == ["CAST"]
    }
  }
}

test "a caption doesn't fade with the cards" {
  captions = [TypedCaption { id: 5, start: "10:00:04:00", end: "10:00:06:00", text: "Bye." }]
  tab = open_with(Project { ..fading_cards(), captions })
  for frame in [124, 125] {
    expect strengths(tab, [frame]) == "0.2" and tab.texts(css(".picture .caption")) == ["Bye."]
    expect tab.count(css(".picture[opacity], .picture [opacity]:not(.credit)")) == 0
  }
}

test "a block's start is where its fade up begins" {
  var project = fading_cards()
  project.blocks[2].terms = TypedTerms { starts_at: "10:00:06:00" }
  tab = open_with(project)
  expect frames(tab) == "75 75 175 175"
  expect strengths(tab, [149]) == "0.2" and names_on_screen(tab)[0] == "Name 1"
  expect strengths(tab, [150]) == "0.2" and names_on_screen(tab) == ["Bo Wu"]
}

test "a slot that would leave a name less than the minimum at full strength is refused" {
  tab = open_with(Project { ..four_cards(), slot: "8" })
  expect frames(tab) == "50 50 50 50"
  type_fade(tab, "4f")
  expect refusal(tab)[1].ends_with("It takes 32 more frames.")
  tab.click("Make the slot 00:00:09:07")
  expect frames(tab) == "58 58 58 58" and strengths(tab, [3, 4, 53, 54]) == "0.8 1 1 0.8"
  tab.click("Time per name")
  expect tab.is_visible("The shortest is 2.00 s, and the minimum is 2.00 s.")
  expect column(tab, "Readable from")[0] == "10:00:00:04"
}

test "a hold is kept at full strength" {
  var project = fading_cards()
  project.blocks[3].terms = TypedTerms { hold_kind: :exactly, hold: "3.2" }
  tab = open_with(project)
  expect column(tab, "Frames").last() == "88" and column(tab, "Terms").last() == "Exactly 80f"
  tab.click("Time per name")
  expect column(tab, "For").last() == "3.20 s"
}

test "a fade that can't be read stops the fit, can be found, and is undone" {
  tab = open_with(fading_cards())
  type_fade(tab, each("soon", "-1"))
  expect refusal(tab)[1].starts_with("The card fade isn't a time at 25 fps.")
  expect tab.is_disabled("Export cue sheet") and tab.count(css(".picture, .reports")) == 0
  tab.click("Credits")
  tab.click("Show me")
  expect tab.is_focused("Card fade") and tab.attribute("Card fade", "aria-invalid") == "true"
  tab.click("Undo")
  expect tab.value("Card fade") == "4f" and strengths(tab, [0]) == "0.2"
}

test "a fade survives a reload and a saved file, and a new project has a cut" {
  tab = open_with(four_cards())
  type_fade(tab, "4f")
  tab.reload()
  tab.click("Settings")
  expect tab.value("Card fade") == "4f" and strengths(tab, [0]) == "0.2"
  save_and_reopen(tab)
  expect tab.value("Card fade") == "4f" and strengths(tab, [0]) == "0.2"
  choose(tab, "Start a new project")
  expect tab.value("Card fade") == ""
}

test "a blank fade or one of zero is a cut" {
  tab = open_with(fading_cards())
  type_fade(tab, each("", " ", "0"))
  expect strengths(tab, [0, 124]) == "1 1" and fades(tab) == ["0", "0", "0", "0"]
}

test "the sample has cuts, and so does a project from before fades" {
  tab = open_tab("/")
  expect frames(tab) == "65 138 105 121 65 66 65" and strengths(tab, [0, 64]) == "1 1"
  older = json.encode(fading_cards()).replace(`"card_fade":"4f",`, "")
  tab.store(:local, "project", older)
  tab.reload()
  expect frames(tab) == "125 125 125 125" and strengths(tab, [0, 124]) == "1 1"
  expect fades(tab) == ["0", "0", "0", "0"]
}
