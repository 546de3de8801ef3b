import test_tabs { BrowserTab, css }
import ../page_helpers {
  clock, cue_lengths, fourteen_roles, names_on_screen, open_with, small_project,
}
import ../rules/project { Project }

with test_tabs

fn style_of(tab: BrowserTab, selector: Str) -> Text {
  (tab.attribute(css(selector), "style") else "").replace(" ", "")
}

test "each cue and caption is drawn at its time" {
  tab = open_with(small_project())
  expect tab.texts(css(".cue b")) == ["WRITTEN BY", "CREW", "CAST"]
  expect cue_lengths(tab) == ["4.00 s", "6.00 s", "4.00 s"]
  expect style_of(tab, ".cue.kind-department") == "left:28.571%;width:42.857%;"
  expect style_of(tab, ".lane .caption") == "left:7.143%;width:14.286%;"
}

test "a caption that's already up is drawn from the start of the slot" {
  tab = open_with(Project { ..small_project(), start: "10:00:02:00" })
  expect style_of(tab, ".lane .caption") == "left:0%;width:7.143%;"
}

test "the playhead can be put on either side of a cut" {
  tab = open_with(small_project())
  tab.type("Playhead", "99")
  expect clock(tab) == "10:00:03:24" and names_on_screen(tab) == ["Wyn West"]
  tab.type("Playhead", "100")
  expect tab.texts(css(".cue.on-air b")) == ["CREW"] and names_on_screen(tab).size == 4
  expect style_of(tab, ".playhead") == "left:28.571%;"
}

test "the time that's lacking is drawn past the end of the slot" {
  tab = open_with(small_project())
  tab.type("Slot", "3.52")
  expect tab.texts(css(".overrun")) == ["+3.48 s"]
  expect style_of(tab, ".overrun") == "left:50.286%;width:49.714%;"
}

test "a roll leaves a promised card as a card" {
  tab = open_with(small_project())
  tab.click("Roll")
  expect tab.texts(css(".cue b")) == ["WRITTEN BY", "CREW · CAST"]
}

// Whether each label that shows is inside the ruler, and clear of the next.
fn has_whole_labels(tab: BrowserTab) -> Bool {
  (ruler, labels) = (tab.bounding_box(css(".ruler")), tab.bounding_boxes(css(".ruler span")))
  every i, label in labels {
    label.x + label.width <= (labels.get(i + 1)?.x else ruler.x + ruler.width)
      and ruler.y <= label.y
      and label.y + label.height <= ruler.y + ruler.height
  }
}

test "the ruler leaves out a last label that would be cut off" {
  tab = open_with(Project { ..fourteen_roles(), slot: "1", minimum: "7.16" })
  expect tab.has_text(css(".refusal"), "It takes 154 more frames.")
  expect has_whole_labels(tab)
  expect tab.texts(css(".ruler span")) == List.filled_by(7, second => "0:0{second}")
}

// The slot ends at some distance after a round time, which is likely to have a mark.
test "every label on the ruler is whole or not there, in any slot and window" {
  set_time_limit(5m)
  width = each(360, 1000, 1900)
  tab = open_with(fourteen_roles())
  tab.resize(width, 900)
  for seconds in [9, 90, 540, 5400, 54_000, 324_000] {
    for thousandths in [1, 15, 40, 90] {
      tab.type("Slot", "{seconds * 25 + (seconds * 25 * thousandths).ceil_div(1000)}f")
      expect has_whole_labels(tab) and tab.texts(css(".ruler span")).first() == "0:00"

      // With room to spare, none is left out.
      if width == 1900 and thousandths == 90 { expect tab.texts(css(".ruler span")).size == 10 }
    }
  }
}
