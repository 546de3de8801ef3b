import json
import test_tabs { BrowserTab, css, open_tab, wait }
import ../page_helpers {
  cast_list, clock, cue_outlines, eleven_roles, four_cards, frames, names_on_screen, open_with,
  saved_project, small_project,
}
import ../rules/job { Kind }
import ../rules/project { Block, Project }

with test_tabs

fn titles(tab: BrowserTab) -> List<Text> { tab.texts(css(".summary b")) }

test "credits can be built from nothing" {
  tab = open_with(Project { blocks: [] })
  expect tab.is_visible("Nobody to credit yet")
  tab.click("Add Cast list")
  expect tab.is_focused("Names") and tab.is_visible("No names yet, so it's left out")
  tab.type("Names", "Nurse | Ann Lee\nCook\tBo Day")
  tab.click("Add Single card")
  tab.type("Heading", "Directed by")
  tab.type("Name", "Cy Roe")
  tab.reload()
  expect tab.texts(css(".summary small")) == ["Cast list · 2 names", "Single card · Cy Roe"]
  expect tab.texts(css(".picture .credit")) == ["Ann Lee", "Bo Day", "CAST", "Nurse", "Cook"]
  expect tab.attribute(css(".credit", text: "Nurse"), "x") == "942"
  expect tab.attribute(css(".credit", text: "Ann Lee"), "x") == "978"
  expect tab.texts(css(".cue span")) == ["15.00 s", "15.00 s"]
}

test "opening a block shows it in the preview" {
  tab = open_with(small_project())
  tab.click("Edit Cast")
  expect clock(tab) == "10:00:10:00" and tab.texts(css(".block.on-air b")) == ["Cast"]
  tab.click("Roll")
  tab.click("Edit Crew")
  expect names_on_screen(tab).has("Annabel Anderson")
}

test "moving a block changes the order of the credits" {
  tab = open_with(small_project())
  tab.focus(css("li:has(.kind-solo) > button"))
  for key in ["space", "down", "down", "space"] { tab.press(key) }
  expect titles(tab) == ["Crew", "Cast", "Written by"]
  expect tab.texts(css(".cue b")) == ["CREW", "CAST", "WRITTEN BY"]
}

test "a role with no name is pointed out, and a name that's too wide stops the fit" {
  tab = open_with(small_project())
  tab.click("Edit Cast")
  tab.type("Names", "Nurse |\nCook | Fay Fox")
  expect tab.is_visible("“Nurse” has no name yet, so it's left out.")
  tab.type("Names", "W".repeat(40))
  expect tab.has_text(css(".block.kind-cast"), "too wide") and tab.is_disabled("Play")
}

test "a removal can be undone and redone" {
  tab = open_with(small_project())
  expect tab.is_disabled("Undo")
  tab.click("Remove Crew")
  expect titles(tab) == ["Written by", "Cast"]
  tab.click("Undo")
  expect titles(tab) == ["Written by", "Crew", "Cast"] and tab.is_disabled("Undo")
  tab.click("Redo")
  expect titles(tab) == ["Written by", "Cast"]
}

test "a run of typing is one step, until there's a pause" {
  tab = open_with(small_project())
  tab.type("Slot", "2")
  tab.type("Slot", "20")
  wait(3s)
  tab.type("Slot", "200")
  tab.click("Undo")
  expect tab.value("Slot") == "20"
  tab.click("Undo")
  expect tab.value("Slot") == "14"
}

test "two tabs keep each other's changes, and Undo doesn't erase them" {
  first = open_with(small_project())
  second = open_tab("/")
  first.click("Remove Crew")
  second.type("Slot", "20")
  expect titles(second) == ["Written by", "Cast"]
  expect first.value("Slot") == "20" and first.is_disabled("Undo")
}

test "typing can be undone even if its first key changed nothing" {
  tab = open_with(Project { ..small_project(), slot: "9" })
  tab.type("Slot", "90")
  tab.click("Undo")
  expect tab.value("Slot") == "9"
}

test "Undo doesn't erase another tab's change that this one hasn't heard of" {
  tab = open_with(small_project())
  tab.click("Remove Crew")
  tab.store(
    :local,
    "project",
    json.encode(Project { ..small_project(), title: "Finale" }),
    is_heard: false,
  )
  tab.click("Undo")
  expect tab.value("Programme") == "Finale"
}

type Digits = Int where 1 <= it <= 2

type Step = slot(Digits) | title(Digits) | add | undo | redo | pause | other_tab(is_heard: Bool)
type Steps = List<Step> where it.size <= 8

test "Undo goes all the way back to another tab's last change, and no further" (steps: Steps) {
  set_time_limit(5m)
  var earliest = Project { blocks: [], title: "1", slot: "1" }
  tab = open_with(earliest)
  for i, step in steps {
    match step {
      :slot(digits) => tab.type("Slot", "1".repeat(digits))
      :title(digits) => tab.type("Programme", "1".repeat(digits))
      :add => tab.click("Add Department")
      :undo => if tab.is_enabled("Undo") { tab.click("Undo") }
      :redo => if tab.is_enabled("Redo") { tab.click("Redo") }
      :pause => wait(3s)
      :other_tab(is_heard) => {
        earliest = Project { ..saved_project(tab), minimum: "{i + 10}" }
        tab.store(:local, "project", json.encode(earliest), is_heard: is_heard)
      }
    }
  }

  while tab.is_enabled("Undo") { tab.click("Undo") }
  expect saved_project(tab) == earliest
}

test "changes that can't be saved are still kept on the page, and can be undone" {
  tab = open_with(small_project())
  tab.set_storage_full(true)
  tab.type("Programme", "A much longer title than it had before")
  tab.click("Add Cast list")
  tab.click("Remove Crew")
  tab.click("Undo")
  expect tab.value("Programme") == "A much longer title than it had before"
  expect titles(tab) == ["Written by", "Crew", "Cast", "Cast"]
  expect tab.is_visible("Your changes couldn't be saved on this device.")
}

test "two people who are pasted into a single card don't share it" {
  tab = open_with(Project { blocks: [] })
  tab.click("Add Single card")
  tab.paste(css("[id^=names]"), "Ann Lee\nBo Day")
  expect names_on_screen(tab) == ["Ann Lee"]
  tab.click("Next cue")
  expect names_on_screen(tab) == ["Bo Day"]
}

// Slides and word processors have line breaks of their own, which come along with a paste.
test "each pasted line is one person's, in any kind of block" {
  kind = each(Kind.cast, Kind.department, Kind.solo)
  line_break = each("\n", "\r\n", "\r", "\u{b}", "\u{2028}", "\u{2029}")
  tab = open_with_block(kind, "")
  tab.click("Edit Stars")
  tab.paste(css("#names-1"), ["Ann Lee", "Bo Day", "Cy Roe"].join(line_break))
  expect credited(tab) == ["Ann Lee", "Bo Day", "Cy Roe"]
}

fn open_with_block(kind: Kind, names: Str) -> BrowserTab {
  open_with(Project { blocks: [Block { id: 1, kind, heading: "Stars", names }] })
}

fn credited(tab: BrowserTab) -> List<Text> {
  tab.click("Time per name")
  tab.texts(css(".reports td .link"))
}

// Whether the fit is stopped with a message that has these words, and leads to the block.
fn is_stopped_by(tab: BrowserTab, words: [Str]) -> Bool {
  if tab.count(css(".picture, .reports")) > 0 or tab.is_enabled("Export cue sheet") { return false }
  tab.click("Settings")
  tab.click("Show me")
  tab.is_focused(css("#names-1")) and words.all(it => tab.has_text(css(".refusal"), it))
}

test "two cells on a single card's line stop the fit, until each has a line" {
  line = each("Ann Lee\tBo Wu", "Ann Lee | Bo Wu")
  tab = open_with_block(:solo, line)
  expect is_stopped_by(tab, [
    "“{line.replace("\t", "<tab>")}”",
    "Put each name on a line of its own",
  ])
  tab.type("Name", "Ann Lee\nBo Wu")
  expect credited(tab) == ["Ann Lee", "Bo Wu"] and tab.count(css(".cue")) == 2
}

test "an empty cell after a single card's name is no doubt" {
  expect credited(open_with_block(:solo, "Ann Lee\t")) == ["Ann Lee"]
}

const pasted_rows = "Nurse\tAnn Lee\n\tDi Ng\nCook\tEd Poe\t"

test "a list's rows may have empty cells" {
  expect credited(open_with_block(:cast, pasted_rows)) == ["Ann Lee", "Di Ng", "Ed Poe"]
  expect credited(open_with_block(:cast, "Ann Lee\t\nBo Wu\t")) == ["Ann Lee", "Bo Wu"]
}

test "a third cell in a list stops the fit" {
  tab = open_with_block(:cast, "{pasted_rows}\nTwins\tBo Wu\tCy Wu")
  expect is_stopped_by(tab, [
    "“Twins<tab>Bo Wu<tab>Cy Wu”",
    "Put each person on a line of their own",
  ])
}

test "a role with an empty cell after it stops the fit, and isn't credited as a person" {
  tab = open_with_block(:cast, "{pasted_rows}\nGuard\t")
  expect is_stopped_by(tab, ["“Guard<tab>”", "take the tab out"])
  tab.type("Names", "{pasted_rows}\nGuard |")
  expect credited(tab).size == 3 and tab.is_visible("“Guard” has no name yet, so it's left out.")
}

test "two cells on one side of a list's bar stop the fit" {
  line = each("| Ann Lee\tBo Wu", "Nurse\tAnn Lee |")
  tab = open_with_block(:cast, line)
  expect is_stopped_by(tab, ["“{line.replace("\t", "<tab>")}”", "two cells on one side of its bar"])
  tab.type("Names", "Nurse | Ann Lee\nCook |")
  expect credited(tab) == ["Ann Lee"]
    and tab.is_visible("“Cook” has no name yet, so it's left out.")
}

test "a line with only a zero-width space gets no card, and takes no time" {
  tab = open_with(Project { ..four_cards(), card_fade: "4f" })
  tab.click("Edit Produced by")
  tab.type("Name", "Bo Wu\n\u{200b}")
  expect frames(tab) == "125 125 125 125"
  tab.type("Slot", "10")
  expect tab.texts(css(".total")) == ["4 cues, 7 names, 250 frames in all"]
}

test "a zero-width space is no name for a role, but a real name keeps its joiners" {
  tab = open_with_block(:cast, "Cook | \u{200b}\nNurse | Mehr\u{200c}naz")
  expect tab.is_visible("“Cook” has no name yet, so it's left out.")
  tab.click("Export cue sheet")
  expect tab.downloads()[0].text().contains("\"STARS\nNurse | Mehr\u{200c}naz\"")
}

test "a spare bar is part of a name, and an empty first cell is no role" {
  tab = open_with(cast_list("Cook | Al Ng |\nNurse || Eve\n\tMaid\t\n\tGuard\tBo Wu"))
  expect credited(tab) == ["Al Ng |", "| Eve", "Maid", "Bo Wu"]
  expect tab.texts(css(".reports td:nth-child(2)")) == ["Cook", "Nurse", "", "Guard"]
}

test "a single card's name is set in small letters if it's too wide for the large ones" {
  names = "Maria del Carmen Fernandez de la Vega\nAnn Lee"
  tab = open_with(Project { ..eleven_roles(), blocks: [Block { id: 1, kind: :solo, names }] })
  expect cue_outlines(tab) == ["250f 508-572 0", "250f 475-605 0"]
  expect tab.attribute(css(".credit"), "font-size") == "46"
  tab.click("Next cue")
  expect tab.attribute(css(".credit"), "font-size") == "96"
}
