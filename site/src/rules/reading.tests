import ./lettering { Style }

type WordLength = Int where 1 <= it <= 100

test "a caption's lines have all of its letters, and at most 42 characters each" (
  typed: List<List<WordLength>>,
) {
  text = typed.map(words => words.map(length => "é".repeat(length)).join(" ")).join("\n")
  lines = lines_of(text)
  expect lines.all(line => 1 <= line.char_count() <= 42)
  expect lines.join("").replace(" ", "") == "é".repeat(typed.sum(words => words.sum()))
  expect lines.size >= typed.count(words => not words.is_empty())
}

expect lines_of("One\u{2028}Two\u{b}Three") == ["One", "Two", "Three"]

const marks: List<Text> = ["\u{200e}", "\u{200f}", "\u{61c}", "\u{202b}", "\u{202c}", "\u{2067}"]

fn without_marks(text: Str) -> Text {
  var plain = Text(text)
  for mark in marks { plain = plain.replace(mark, "") }
  plain
}

type Run = letters(WordLength) | space | line_break | mark(u8)

test "marks of direction take no room, wherever they are in a caption" (runs: List<Run>) {
  text = runs
    .map(run => match run {
      :letters(length) => "a".repeat(length % 43)
      :space => " "
      :line_break => "\n"
      :mark(which) => marks[Int(which) % marks.size]
    })
    .join("")

  (marked, plain) = (lines_of(text), lines_of(without_marks(text)))
  expect marked.map(without_marks) == plain
  expect marked.map(it => Style.name.width_of(it)) == plain.map(it => Style.name.width_of(it))
}
