import ./helpers { plain_job }
import ./job { Caption }

fn placed(captions: [Caption], edge: Edge, frame: Int) -> List<Text> {
  lines_at(Job { ..plain_job([], 100), captions }, edge, frame).map(it => "{it.top} {it.text}")
}

test "captions are stacked against their edges, and one with no words has a line" {
  captions = [
    Caption { start: 0, end: 9, edge: :bottom, lines: ["One", "Two"] },
    Caption { start: 5, end: 9, edge: :bottom },
    Caption { start: 0, end: 9, edge: :top, lines: ["Three", "Four"] },
  ]

  expect placed(captions, :bottom, 4) == ["898 One", "962 Two"]
  expect placed(captions, :bottom, 5) == ["834 One", "898 Two", "962 [caption]"]
  expect placed(captions, :top, 5) == ["54 Three", "118 Four"]
  expect placed(captions, :top, 9).is_empty()
}

test "captions that meet within a frame take turns, in whichever order they're listed" {
  first = Caption { start: 0, end: 63, edge: :bottom, lines: ["First"] }
  next = Caption { start: 62, end: 99, edge: :bottom, lines: ["Next"], waits_a_frame: true }
  for captions in [[first, next], [next, first]] {
    expect placed(captions, :bottom, 62) == ["962 First"]
    expect placed(captions, :bottom, 63) == ["962 Next"]
  }
}
