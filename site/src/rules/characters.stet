// The characters that don't show, and what they count for.
import unicode

// These only say which way text runs, and take no room.
pub fn is_direction_mark(c: Char) -> Bool {
  c is '\u{61c}' | '\u{200e}' | '\u{200f}' | '\u{202a}'..='\u{202e}' | '\u{2066}'..='\u{2069}'
}

// A line of these has no words, but it lifts a caption's other lines.
pub fn has_no_break_space(text: Str) -> Bool {
  text.contains("\u{a0}") or text.contains("\u{2007}") or text.contains("\u{202f}")
}

// Whether anything in this shows. An accent needs a letter to go on.
pub fn is_visible(text: Str) -> Bool {
  for c in text.chars {
    if shows(c) { return true }
  }

  false
}

fn shows(c: Char) -> Bool {
  // Unicode calls these symbols: a blank Braille cell, a lost picture's place and a blank note.
  if c is '\u{2800}' | '\u{fffc}' | '\u{1d159}' { return false }
  not c.is_space()
    and not unicode.is_default_ignorable(c)
    and unicode.mark_category(c) is none
    and unicode.category(c) is not :control | :format
}

// Wherever it's typed, text with nothing visible in it counts as empty.
pub fn visible_or_empty(text: Str) -> Str {
  if is_visible(text) { text } else { "" }
}

// A role, a name or a heading, with one space between its words and none around them.
pub fn tidy(text: Str) -> Text {
  claim result.is_empty() or is_visible(result)

  visible_or_empty(unicode.words(unicode.trim(text)).list().join(" "))
}

// Text that's pasted from a slide or a word processor has line breaks of its own.
pub fn split_at_line_breaks(text: Str) -> List<Str> {
  text.lines().flat_map(line => unicode.split_where(line, is_line_break))
}

fn is_line_break(c: Char) -> Bool { c is '\n'..='\r' | '\u{85}' | '\u{2028}' | '\u{2029}' }
