import test_tabs { css, wait }
import unicode
import ../page_helpers { names_on_screen, open_with, small_project }
import ../rules/lettering { Style }
import ../rules/project { Block, Project, TypedCaption }

with test_tabs

test "a caption and its area show only while it's up" {
  tab = open_with(small_project())
  expect tab.count(css(".picture .caption, .reserved")) == 0
  tab.click("Play")
  wait(2s)
  expect tab.texts(css(".picture .caption")) == ["Goodnight."]
  expect tab.attribute(css(".reserved"), "y") == "858"
  tab.click("Guides")
  expect tab.count(css(".reserved")) == 0
  wait(1100ms)
  expect tab.count(css(".picture .caption")) == 0
}

test "captions that share one frame are both drawn in it, inside their area" {
  captions = [
    TypedCaption { id: 8, start: "10:00:02:00", end: "10:00:03:00", text: "C\nD" },
    TypedCaption { id: 9, start: "10:00:01:00", end: "10:00:02:01", text: "A\nB" },
  ]

  tab = open_with(Project { ..small_project(), captions })
  tab.type("Playhead", "50")
  expect tab.texts(css(".picture .caption")) == ["C", "D", "A", "B"]
  expect tab.attribute(css(".reserved"), "y") == "730"
  expect tab.attribute(css(".picture .caption", text: "C"), "y") == "{770 + 47}"
}

test "a roll is drawn where it should be, and fades out above a caption's area" {
  // The window is 804 high and the sheet 128, so at 233 frames it moves 4 pixels a frame.
  blocks = [Block { id: 1, kind: :department, names: "Ann\nBo" }]
  captions = [TypedCaption { id: 2, start: "0", end: "5" }]
  tab = open_with(Project { blocks, captions, format: :roll, slot: "233f" })
  tab.type("Playhead", "15")
  expect names_on_screen(tab).is_empty()
  tab.type("Playhead", "21")
  expect names_on_screen(tab) == ["Ann"] and tab.attribute(css(".credit"), "opacity") == "0.5"
  tab.type("Playhead", "31")
  expect tab.attribute(css(".credit"), "opacity") == "1"
  expect tab.attribute(css(".credit"), "y") == "{858 - 124 + 47}"
}

// The browser's boxes are rounded out to pixels of the screen, which are larger than the picture's.
const rounding = 5.0

// Past U+017F, a font may lack an ASCII letter with an accent, and its width is another font's.
fn is_measured(letter: Char) -> Bool {
  unicode.is_letter(letter)
    and (Int(letter) < 0x180
      or (unicode.script(letter) is :latin | :greek | :cyrillic
        and unicode.nfd("{letter}")[0] >= 0x80))
}

test "no Latin, Greek or Cyrillic letter is drawn wider than the room that it's given" {
  set_time_limit(5m)
  var names = List<Text>()
  for code in 0..0x10000 {
    letter = Char.of(code) else continue
    if is_measured(letter) { names.push("H{"{letter}".repeat(16)}H") }
  }

  blocks = [Block { id: 1, kind: :cast, names: names.join("\n") }]
  tab = open_with(Project { blocks, slot: "30:00", columns: 2 })
  var seen = 0
  while seen < names.size {
    scale = 1920.0 / tab.bounding_box(css(".picture")).width
    boxes = tab.bounding_boxes(css(".style-name"))
    for i, name in names_on_screen(tab) {
      expect boxes[i].width * scale <= F64(Style.name.width_of(name)) + rounding
    }

    seen += boxes.size
    tab.click("Next cue")
  }
}
