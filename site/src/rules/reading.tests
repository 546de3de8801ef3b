type WordLength = Int where 1 <= it <= 100

test "a caption's lines have all of its letters, and at most 42 characters each" (
  typed: List<List<WordLength>>,
) {
  text = typed.map(words => words.map(length => "é".repeat(length)).join(" ")).join("\n")
  lines = lines_of(text)
  expect lines.all(line => 1 <= line.char_count() <= 42)
  expect lines.join("").replace(" ", "") == "é".repeat(typed.sum(words => words.sum()))
  expect lines.size >= typed.count(words => not words.is_empty())
}

expect lines_of("One\u{2028}Two\u{b}Three") == ["One", "Two", "Three"]
