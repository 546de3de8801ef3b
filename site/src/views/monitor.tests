import test_tabs { BrowserTab, css, wait }
import unicode
import ../page_helpers {
  clock, column, fades, fading_cards, four_cards, frames, names_on_screen, open_with, roles,
  small_project, strength, strengths, type_fade,
}
import ../rules/lettering { Style }
import ../rules/project { Block, Project, TypedCaption }

with test_tabs

test "a caption and its area show only while it's up" {
  tab = open_with(small_project())
  expect tab.count(css(".picture .caption, .reserved")) == 0
  tab.click("Play")
  wait(2s)
  expect tab.texts(css(".picture .caption")) == ["Goodnight."]
  expect tab.attribute(css(".reserved"), "y") == "858"
  tab.click("Guides")
  expect tab.count(css(".reserved")) == 0
  wait(1100ms)
  expect tab.count(css(".picture .caption")) == 0
}

test "captions that share one frame are both drawn in it, inside their area" {
  captions = [
    TypedCaption { id: 8, start: "10:00:02:00", end: "10:00:03:00", text: "C\nD" },
    TypedCaption { id: 9, start: "10:00:01:00", end: "10:00:02:01", text: "A\nB" },
  ]

  tab = open_with(Project { ..small_project(), captions })
  tab.type("Playhead", "50")
  expect tab.texts(css(".picture .caption")) == ["C", "D", "A", "B"]
  expect tab.attribute(css(".reserved"), "y") == "730"
  expect tab.attribute(css(".picture .caption", text: "C"), "y") == "{770 + 47}"
}

test "a roll is drawn where it should be, and fades out above a caption's area" {
  // The window is 804 high and the sheet 128, so at 233 frames it moves 4 pixels a frame.
  blocks = [Block { id: 1, kind: :department, names: "Ann\nBo" }]
  captions = [TypedCaption { id: 2, start: "0", end: "5" }]
  tab = open_with(Project { blocks, captions, format: :roll, slot: "233f" })
  tab.type("Playhead", "15")
  expect names_on_screen(tab).is_empty()
  tab.type("Playhead", "21")
  expect names_on_screen(tab) == ["Ann"] and tab.attribute(css(".credit"), "opacity") == "0.5"
  tab.type("Playhead", "31")
  expect tab.attribute(css(".credit"), "opacity") == "1"
  expect tab.attribute(css(".credit"), "y") == "{858 - 124 + 47}"
}

test "each card fades up and down in even steps, between its own In and Out" {
  tab = open_with(four_cards())
  type_fade(tab, "4f")
  expect frames(tab) == "125 125 125 125" and fades(tab) == ["4", "4", "4", "4"]
  expect strengths(tab, [0, 1, 2, 3, 4]) == "0.2 0.4 0.6 0.8 1"
  expect strengths(tab, [120, 121, 122, 123, 124]) == "1 0.8 0.6 0.4 0.2"
  expect tab.texts(css(".credit")) == ["Ann Lee", "WRITTEN BY"]
  expect strengths(tab, [125]) == "0.2" and tab.count(css(".credit")) == 9
  expect names_on_screen(tab) == ["Name 1", "Name 2", "Name 3", "Name 4"]
  expect strengths(tab, [499]) == "0.2" and names_on_screen(tab) == ["Cy Wu"]
}

test "a card fades as it's played, just as it does when it's scrubbed" {
  tab = open_with(fading_cards())
  tab.type("Playhead", "119")
  tab.click("Play")
  var seen = Map<Text, Text>()
  while clock(tab) < "10:00:05:05" {
    seen[clock(tab)] = strength(tab)
    wait(10ms)
  }

  expect seen.values().join(" ") == "1 1 0.8 0.6 0.4 0.2 0.2 0.4 0.6 0.8 1"
}

test "a fade of one frame is at half strength" {
  tab = open_with(Project { ..four_cards(), card_fade: "1f" })
  expect strengths(tab, [0, 1, 123, 124]) == "0.5 1 1 0.5"
}

// Each cue's first and last frames.
fn ends_of_cues(tab: BrowserTab) -> List<(Int, Int)> {
  var ends = List<(Int, Int)>(), start = 0
  for length in column(tab, "Frames") {
    end = start + (length.to_int() else panic("it's a number"))
    ends.push((start, end - 1))
    start = end
  }

  ends
}

test "the cards around a roll fade, and the roll dims only at the ends of its window" {
  tab = open_with(fading_cards())
  tab.click("Roll")
  expect fades(tab) == ["4", "", "4", "4"]
  [ann, (start, end), bo, cy] = ends_of_cues(tab) else panic("there are four")
  for (first, last) in [ann, bo, cy] {
    expect strengths(tab, [first, first + 3, first + 4, last - 4, last - 3, last])
      == "0.2 0.8 1 1 0.8 0.2"
  }

  expect strengths(tab, [(start + end) / 2]) == "1" and tab.count(css(".credit")) == 9
}

test "a roll's first frames aren't dimmed by a long fade" {
  // It moves 4 pixels a frame, so Ann is 20 pixels inside the window at frame 21.
  blocks = [Block { id: 1, kind: :department, names: "Ann\nBo" }]
  tab = open_with(Project { blocks, format: :roll, slot: "275f", card_fade: "100f" })
  expect strengths(tab, [21, 26]) == "0.5 1"
}

test "each part of a long list fades, with its heading" {
  var project = fading_cards()
  project.blocks[1].names = roles(16)
  tab = open_with(project)
  expect fades(tab) == ["4", "4", "4", "4", "4"]
  for (first, last) in ends_of_cues(tab)[1..3] {
    for frame in [first, last] {
      expect strengths(tab, [frame]) == "0.2" and tab.texts(css(".style-heading")) == ["CAST"]
    }
  }
}

test "a caption doesn't fade with the cards" {
  captions = [TypedCaption { id: 5, start: "10:00:04:00", end: "10:00:06:00", text: "Bye." }]
  tab = open_with(Project { ..fading_cards(), captions })
  for frame in [124, 125] {
    expect strengths(tab, [frame]) == "0.2" and tab.texts(css(".picture .caption")) == ["Bye."]
    expect tab.count(css(".picture[opacity], .picture [opacity]:not(.credit)")) == 0
  }
}

// The browser's boxes are rounded out to pixels of the screen, which are larger than the picture's.
const rounding = 5.0

// Past U+017F, a font may lack an ASCII letter with an accent, and its width is another font's.
fn is_measured(letter: Char) -> Bool {
  unicode.is_letter(letter)
    and (Int(letter) < 0x180
      or (unicode.script(letter) is :latin | :greek | :cyrillic
        and unicode.nfd("{letter}")[0] >= 0x80))
}

test "no Latin, Greek or Cyrillic letter is drawn wider than the room that it's given" {
  set_time_limit(5m)
  var names = List<Text>()
  for code in 0..0x10000 {
    letter = Char.of(code) else continue
    if is_measured(letter) { names.push("H{"{letter}".repeat(16)}H") }
  }

  blocks = [Block { id: 1, kind: :cast, names: names.join("\n") }]
  tab = open_with(Project { blocks, slot: "30:00", columns: 2 })
  var seen = 0
  while seen < names.size {
    scale = 1920.0 / tab.bounding_box(css(".picture")).width
    boxes = tab.bounding_boxes(css(".style-name"))
    for i, name in names_on_screen(tab) {
      expect boxes[i].width * scale <= F64(Style.name.width_of(name)) + rounding
    }

    seen += boxes.size
    tab.click("Next cue")
  }
}
