import test_tabs { css }
import unicode
import ../page_helpers { names_on_screen, open_with }
import ../rules/lettering { Style }
import ../rules/project { Block, Project }

// The browser's boxes are rounded out to pixels of the screen, which are larger than the picture's.
const rounding = 5.0

// Past U+017F, a font may lack an ASCII letter with an accent, and its width is another font's.
fn is_measured(letter: Char) -> Bool {
  unicode.is_letter(letter)
    and (Int(letter) < 0x180
      or (unicode.script(letter) is :latin | :greek | :cyrillic
        and unicode.nfd("{letter}")[0] >= 0x80))
}

test "no Latin, Greek or Cyrillic letter is drawn wider than the room that it's given"
    with test_tabs {
  set_time_limit(5m)
  var names = List<Text>()
  for code in 0..0x10000 {
    letter = Char.of(code) else continue
    if is_measured(letter) { names.push("H{"{letter}".repeat(16)}H") }
  }

  blocks = [Block { id: 1, kind: :cast, names: names.join("\n") }]
  tab = open_with(Project { blocks, slot: "30:00", columns: 2 })
  var seen = 0
  while seen < names.size {
    scale = 1920.0 / tab.bounding_box(css(".picture")).width
    boxes = tab.bounding_boxes(css(".style-name"))
    for i, name in names_on_screen(tab) {
      expect boxes[i].width * scale <= F64(Style.name.width_of(name)) + rounding
    }

    seen += boxes.size
    tab.click("Next cue")
  }
}
