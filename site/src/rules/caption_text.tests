import ./helpers { job_from, one_name, plain_job, with_typed_caption }
import ./job { Caption }
import ./lettering { Style }
import ./project { Project }
import ./reading
import ./subtitles

fn placed(captions: [Caption], edge: Edge, frame: Int) -> List<Text> {
  lines_at(Job { ..plain_job([], 100), captions }, edge, frame).map(it => "{it.top} {it.text}")
}

test "captions are stacked against their edges, and one with no words has a line" {
  captions = [
    Caption { start: 0, end: 9, edge: :bottom, lines: ["One", "Two"] },
    Caption { start: 5, end: 9, edge: :bottom },
    Caption { start: 0, end: 9, edge: :top, lines: ["Three", "Four"] },
  ]

  expect placed(captions, :bottom, 4) == ["898 One", "962 Two"]
  expect placed(captions, :bottom, 5) == ["834 One", "898 Two", "962 [caption]"]
  expect placed(captions, :top, 5) == ["54 Three", "118 Four"]
  expect placed(captions, :top, 9).is_empty()
}

test "captions that meet within a frame take turns, in whichever order they're listed" {
  first = Caption { start: 0, end: 63, edge: :bottom, lines: ["First"] }
  next = Caption { start: 62, end: 99, edge: :bottom, lines: ["Next"], waits_a_frame: true }
  for captions in [[first, next], [next, first]] {
    expect placed(captions, :bottom, 62) == ["962 First"]
    expect placed(captions, :bottom, 63) == ["962 Next"]
  }
}

type WordLength = Int where 1 <= it <= 100

test "a caption's lines have all of its letters, and at most 42 characters each" (
  typed: List<List<WordLength>>,
) {
  text = typed.map(words => words.map(length => "é".repeat(length)).join(" ")).join("\n")
  lines = wrap(text, 42)
  expect lines.all(line => 1 <= line.char_count() <= 42)
  expect lines.join("").replace(" ", "") == "é".repeat(typed.sum(words => words.sum()))
  expect lines.size >= typed.count(words => not words.is_empty())
}

test "a caption with no spaces in it still has 42 characters to a line" {
  job = job_from(with_typed_caption(one_name(), "1", "2", text: "語".repeat(85)))
  expect job.captions[0].lines.map(line => line.char_count()) == [42, 42, 1]
  expect job.caption_lines == 3
}

expect wrap("One\u{2028}Two\u{b}Three", 42) == ["One", "Two", "Three"]

const marks: List<Text> = ["\u{200e}", "\u{200f}", "\u{61c}", "\u{202b}", "\u{202c}", "\u{2067}"]

fn without_marks(text: Str) -> Text {
  var plain = Text(text)
  for mark in marks { plain = plain.replace(mark, "") }
  plain
}

type Run = letters(WordLength) | space | line_break | mark(u8)

test "marks of direction take no room, wherever they are in a caption" (
  runs: List<Run>,
  most: LineLength,
) {
  text = runs
    .map(run => match run {
      :letters(length) => "a".repeat(length % 43)
      :space => " "
      :line_break => "\n"
      :mark(which) => marks[Int(which) % marks.size]
    })
    .join("")

  (marked, plain) = (wrap(text, most), wrap(without_marks(text), most))
  expect marked.map(without_marks) == plain
  expect marked.map(it => Style.name.width_of(it)) == plain.map(it => Style.name.width_of(it))
}

// The lines that a file's first caption has on screen.
fn imported_lines(file: Str) -> List<Text> {
  reading.caption_of(subtitles.read(file, 1)[0], reading.clock_of(Project { blocks: [] })).lines
}

table Written | text: Str           | lines: Int {
  words       | "Hello there"       | 1
  indented    | "&nbsp;&nbsp;Hello" | 1
  named       | "&nbsp;"            | 1
  numbered    | "&#160;"            | 1
  hex         | "&#xA0;"            | 1
  itself      | "\u{a0}"            | 1
  narrow      | "\u{202f}"          | 1
  figure      | "&#8199;"           | 1
  spaced      | " &nbsp; \u{a0} "   | 1
  tagged      | "<i>&nbsp;</i>"     | 1
  marked      | "&lrm;&nbsp;"       | 1
  broken      | "&nbsp;<br>&nbsp;"  | 2
  spaces      | "  "                | 0
  no_words    | "<i></i>"           | 0
}

test "a caption is as deep as its lines of words and of no-break spaces" (written: List<Written>) {
  (before, after) = each(("WEBVTT\n\n", "\n\n3 --> 4"), ("1\n", "\n\n2\n3 --> 4"), ("", ""))
  lines = imported_lines("{before}1 --> 2\n{written.map(it => it.text).join("\n")}{after}")
  expect lines.size == written.sum(it => it.lines)
}

expect imported_lines("1 --> 2\n{"&nbsp;".repeat(50)}").size == 1

type Tenths = Int where 0 <= it <= 1000

test "a caption's size gives its lines 0.7 characters for each percent, from 1 to 42" (
  size: Tenths,
  words: List<WordLength>,
) {
  most = (size * 7 / 100).clamp(1, 42)
  percent = if size % 10 == 0 { "{size / 10}" } else { "{size / 10}.{size % 10}" }
  timing = "WEBVTT\n\n1 --> 2 align:start size:{percent}% line:-1"
  expect imported_lines("{timing}\n{"a".repeat(most + 1)}") == ["a".repeat(most), "a"]

  // No line is too long, and none could have taken the next one's word.
  text = words.map(length => "a".repeat((length - 1) % most + 1)).join(" ")
  lines = imported_lines("{timing}\n{text}")
  expect lines.join(" ") == text and lines.all(line => line.size <= most)
  expect every i in 1..lines.size { lines[i - 1].size + 1 + lines[i].cut(' ').0.size > most }
}

test "a size that a player would ignore leaves 42 characters to a line" {
  for (opening, setting) in [
    ("WEBVTT\n\n", "size:30"),
    ("WEBVTT\n\n", "size:-30%"),
    ("WEBVTT\n\n", "size:nan%"),
    ("WEBVTT\n\n", "size:300%"),
    ("WEBVTT\n\n", "size:30% size:100%"),
    ("1\n", "size:30%"),
  ] {
    expect imported_lines("{opening}1 --> 2 {setting}\n{"a".repeat(43)}")[0].size == 42
  }
}
