import test_tabs { BrowserTab, css }
import ../page_helpers {
  block_titles, cast_list, cue_lengths, cue_outlines, eleven_roles, four_cards, frames,
  names_on_screen, open_with, small_project,
}
import ../rules/job { Kind }
import ../rules/project { Block, Project }

with test_tabs

test "credits can be built from nothing" {
  tab = open_with(Project { blocks: [] })
  expect tab.is_visible("Nobody to credit yet")
  tab.click("Add Cast list")
  expect tab.is_focused("Names") and tab.is_visible("No names yet, so it's left out")
  tab.type("Names", "Nurse | Ann Lee\nCook\tBo Day")
  tab.click("Add Single card")
  tab.type("Heading", "Directed by")
  tab.type("Name", "Cy Roe")
  tab.reload()
  expect tab.texts(css(".summary small")) == ["Cast list · 2 names", "Single card · Cy Roe"]
  expect tab.texts(css(".picture .credit")) == ["Ann Lee", "Bo Day", "CAST", "Nurse", "Cook"]
  expect tab.attribute(css(".credit", text: "Nurse"), "x") == "942"
  expect tab.attribute(css(".credit", text: "Ann Lee"), "x") == "978"
  expect cue_lengths(tab) == ["15.00 s", "15.00 s"]
}

test "moving a block changes the order of the credits" {
  tab = open_with(small_project())
  tab.focus(css("li:has(.kind-solo) > button"))
  for key in ["space", "down", "down", "space"] { tab.press(key) }
  expect block_titles(tab) == ["Crew", "Cast", "Written by"]
  expect tab.texts(css(".cue b")) == ["CREW", "CAST", "WRITTEN BY"]
}

test "a role with no name is pointed out, and a name that's too wide stops the fit" {
  tab = open_with(small_project())
  tab.click("Edit Cast")
  tab.type("Names", "Nurse |\nCook | Fay Fox")
  expect tab.is_visible("“Nurse” has no name yet, so it's left out.")
  tab.type("Names", "W".repeat(40))
  expect tab.has_text(css(".block.kind-cast"), "too wide") and tab.is_disabled("Play")
}

test "two people who are pasted into a single card don't share it" {
  tab = open_with(Project { blocks: [] })
  tab.click("Add Single card")
  tab.paste(css("[id^=names]"), "Ann Lee\nBo Day")
  expect names_on_screen(tab) == ["Ann Lee"]
  tab.click("Next cue")
  expect names_on_screen(tab) == ["Bo Day"]
}

// Slides and word processors have line breaks of their own, which come along with a paste.
test "each pasted line is one person's, in any kind of block" {
  kind = each(Kind.cast, Kind.department, Kind.solo)
  line_break = each("\n", "\r\n", "\r", "\u{b}", "\u{2028}", "\u{2029}")
  tab = open_with_block(kind, "")
  tab.click("Edit Stars")
  tab.paste(css("#names-1"), ["Ann Lee", "Bo Day", "Cy Roe"].join(line_break))
  expect credited(tab) == ["Ann Lee", "Bo Day", "Cy Roe"]
}

fn open_with_block(kind: Kind, names: Str) -> BrowserTab {
  open_with(Project { blocks: [Block { id: 1, kind, heading: "Stars", names }] })
}

fn credited(tab: BrowserTab) -> List<Text> {
  tab.click("Time per name")
  tab.texts(css(".reports td .link"))
}

// Whether the fit is stopped with a message that has these words, and leads to the block.
fn is_stopped_by(tab: BrowserTab, words: [Str]) -> Bool {
  if tab.count(css(".picture, .reports")) > 0 or tab.is_enabled("Export cue sheet") { return false }
  tab.click("Settings")
  tab.click("Show me")
  tab.is_focused(css("#names-1")) and words.all(it => tab.has_text(css(".refusal"), it))
}

test "two cells on a single card's line stop the fit, until each has a line" {
  line = each("Ann Lee\tBo Wu", "Ann Lee | Bo Wu")
  tab = open_with_block(:solo, line)
  expect is_stopped_by(tab, [
    "“{line.replace("\t", "<tab>")}”",
    "Put each name on a line of its own",
  ])
  tab.type("Name", "Ann Lee\nBo Wu")
  expect credited(tab) == ["Ann Lee", "Bo Wu"] and tab.count(css(".cue")) == 2
}

test "an empty cell after a single card's name is no doubt" {
  expect credited(open_with_block(:solo, "Ann Lee\t")) == ["Ann Lee"]
}

const pasted_rows = "Nurse\tAnn Lee\n\tDi Ng\nCook\tEd Poe\t"

test "a list's rows may have empty cells" {
  expect credited(open_with_block(:cast, pasted_rows)) == ["Ann Lee", "Di Ng", "Ed Poe"]
  expect credited(open_with_block(:cast, "Ann Lee\t\nBo Wu\t")) == ["Ann Lee", "Bo Wu"]
}

test "a third cell in a list stops the fit" {
  tab = open_with_block(:cast, "{pasted_rows}\nTwins\tBo Wu\tCy Wu")
  expect is_stopped_by(tab, [
    "“Twins<tab>Bo Wu<tab>Cy Wu”",
    "Put each person on a line of their own",
  ])
}

test "a role with an empty cell after it stops the fit, and isn't credited as a person" {
  tab = open_with_block(:cast, "{pasted_rows}\nGuard\t")
  expect is_stopped_by(tab, ["“Guard<tab>”", "take the tab out"])
  tab.type("Names", "{pasted_rows}\nGuard |")
  expect credited(tab).size == 3 and tab.is_visible("“Guard” has no name yet, so it's left out.")
}

test "two cells on one side of a list's bar stop the fit" {
  line = each("| Ann Lee\tBo Wu", "Nurse\tAnn Lee |")
  tab = open_with_block(:cast, line)
  expect is_stopped_by(tab, ["“{line.replace("\t", "<tab>")}”", "two cells on one side of its bar"])
  tab.type("Names", "Nurse | Ann Lee\nCook |")
  expect credited(tab) == ["Ann Lee"]
    and tab.is_visible("“Cook” has no name yet, so it's left out.")
}

test "a line with only a zero-width space gets no card, and takes no time" {
  tab = open_with(Project { ..four_cards(), card_fade: "4f" })
  tab.click("Edit Produced by")
  tab.type("Name", "Bo Wu\n\u{200b}")
  expect frames(tab) == "125 125 125 125"
  tab.type("Slot", "10")
  expect tab.texts(css(".total")) == ["4 cues, 7 names, 250 frames in all"]
}

test "a zero-width space is no name for a role, but a real name keeps its joiners" {
  tab = open_with_block(:cast, "Cook | \u{200b}\nNurse | Mehr\u{200c}naz")
  expect tab.is_visible("“Cook” has no name yet, so it's left out.")
  tab.click("Export cue sheet")
  expect tab.downloads()[0].text().contains("\"STARS\nNurse | Mehr\u{200c}naz\"")
}

test "a spare bar is part of a name, and an empty first cell is no role" {
  tab = open_with(cast_list("Cook | Al Ng |\nNurse || Eve\n\tMaid\t\n\tGuard\tBo Wu"))
  expect credited(tab) == ["Al Ng |", "| Eve", "Maid", "Bo Wu"]
  expect tab.texts(css(".reports td:nth-child(2)")) == ["Cook", "Nurse", "", "Guard"]
}

test "a single card's name is set in small letters if it's too wide for the large ones" {
  names = "Maria del Carmen Fernandez de la Vega\nAnn Lee"
  tab = open_with(Project { ..eleven_roles(), blocks: [Block { id: 1, kind: :solo, names }] })
  expect cue_outlines(tab) == ["250f 508-572 0", "250f 475-605 0"]
  expect tab.attribute(css(".credit"), "font-size") == "46"
  tab.click("Next cue")
  expect tab.attribute(css(".credit"), "font-size") == "96"
}
