import test_tabs { css }
import unicode
import ../page_helpers { names_on_screen, open_with }
import ../rules/lettering { Style }
import ../rules/project { Block, Project }

// The browser's boxes are rounded out to pixels of the screen, which are larger than the picture's.
const rounding = 5.0

test "no European letter is drawn wider than the room that it's given" with test_tabs {
  set_time_limit(120s)
  var names = List<Text>()
  for code in 0..0x180 {
    letter = Char.of(code) else continue
    if unicode.is_letter(letter) { names.push("H{"{letter}".repeat(16)}H") }
  }

  blocks = [Block { id: 1, kind: :cast, names: names.join("\n") }]
  tab = open_with(Project { blocks, slot: "10:00", columns: 2 })
  var seen = 0
  while seen < names.size {
    scale = 1920.0 / tab.bounding_box(css(".picture")).width
    boxes = tab.bounding_boxes(css(".style-name"))
    for i, name in names_on_screen(tab) {
      expect boxes[i].width * scale <= F64(Style.name.width_of(name)) + rounding
    }

    seen += boxes.size
    tab.click("Next cue")
  }
}
