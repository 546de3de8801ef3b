import json
import test_tabs { css, open_tab }
import ../page_helpers {
  choose, column, cue_lengths, fades, fading_cards, four_cards, frames, names_on_screen, open_with,
  refusal, save_and_reopen, small_project, strengths, type_fade,
}
import ../rules/project { Block, Project }

with test_tabs

test "the minimum, the speed and the frame rate each change the fit" {
  tab = open_with(small_project())
  tab.click("Settings")
  tab.type("Fastest reading speed", "15")
  expect cue_lengths(tab) == ["3.12 s", "7.76 s", "3.12 s"]
  tab.type("Minimum for each name", "5")
  expect tab.is_visible("Needs 1.00 s more")
  tab.type("Frame rate", "50 fps")
  expect tab.is_visible("700 frames at 50 fps") and tab.is_visible("Make the slot 00:00:15:00")
}

test "departments share a card only while they're allowed to" {
  blocks = [
    Block { id: 1, kind: :department, names: "Ann" },
    Block { id: 2, kind: :department, names: "Bo" },
  ]
  tab = open_with(Project { blocks })
  expect names_on_screen(tab) == ["Ann", "Bo"]
  tab.click("Settings")
  tab.click("Small departments may share a card")
  expect names_on_screen(tab) == ["Ann"]
}

test "the caption area can be made deeper" {
  tab = open_with(small_project())
  tab.type("Playhead", "30")
  tab.click("Settings")
  tab.type("Caption area", "3 lines")
  expect tab.attribute(css(".reserved"), "y") == "794"
  tab.click("Captions")
  tab.type("Caption 1 text", "One\nTwo\nThree\nFour")
  expect tab.attribute(css(".reserved"), "y") == "730"
  tab.click("Settings")
  expect tab.is_visible("The captions need 4 lines, so that many are kept clear.")
}

test "a fade is rounded up to whole frames, at any frame rate" {
  tab = open_with(four_cards())
  type_fade(tab, "00:00:00:12")
  expect fades(tab)[0] == "12"
  tab.type("Card fade", "0.3")
  expect fades(tab)[0] == "8" and tab.has_text(css(".editor"), "fades for 8 frames at each end")
  tab.type("Frame rate", "50 fps")
  expect fades(tab)[0] == "15"
}

test "a slot that would leave a name less than the minimum at full strength is refused" {
  tab = open_with(Project { ..four_cards(), slot: "8" })
  expect frames(tab) == "50 50 50 50"
  type_fade(tab, "4f")
  expect refusal(tab)[1].ends_with("It takes 32 more frames.")
  tab.click("Make the slot 00:00:09:07")
  expect frames(tab) == "58 58 58 58" and strengths(tab, [3, 4, 53, 54]) == "0.8 1 1 0.8"
  tab.click("Time per name")
  expect tab.is_visible("The shortest is 2.00 s, and the minimum is 2.00 s.")
  expect column(tab, "Readable from")[0] == "10:00:00:04"
}

test "a fade that can't be read stops the fit, can be found, and is undone" {
  tab = open_with(fading_cards())
  type_fade(tab, each("soon", "-1"))
  expect refusal(tab)[1].starts_with("The card fade isn't a time at 25 fps.")
  expect tab.is_disabled("Export cue sheet") and tab.count(css(".picture, .reports")) == 0
  tab.click("Credits")
  tab.click("Show me")
  expect tab.is_focused("Card fade") and tab.attribute("Card fade", "aria-invalid") == "true"
  tab.click("Undo")
  expect tab.value("Card fade") == "4f" and strengths(tab, [0]) == "0.2"
}

test "a fade survives a reload and a saved file, and a new project has a cut" {
  tab = open_with(four_cards())
  type_fade(tab, "4f")
  tab.reload()
  tab.click("Settings")
  expect tab.value("Card fade") == "4f" and strengths(tab, [0]) == "0.2"
  save_and_reopen(tab)
  expect tab.value("Card fade") == "4f" and strengths(tab, [0]) == "0.2"
  choose(tab, "Start a new project")
  expect tab.value("Card fade") == ""
}

test "a blank fade or one of zero is a cut" {
  tab = open_with(fading_cards())
  type_fade(tab, each("", " ", "0"))
  expect strengths(tab, [0, 124]) == "1 1" and fades(tab) == ["0", "0", "0", "0"]
}

test "the sample has cuts, and so does a project from before fades" {
  tab = open_tab("/")
  expect frames(tab) == "65 138 105 121 65 66 65" and strengths(tab, [0, 64]) == "1 1"
  older = json.encode(fading_cards()).replace(`"card_fade":"4f",`, "")
  tab.store(:local, "project", older)
  tab.reload()
  expect frames(tab) == "125 125 125 125" and strengths(tab, [0, 124]) == "1 1"
  expect fades(tab) == ["0", "0", "0", "0"]
}
