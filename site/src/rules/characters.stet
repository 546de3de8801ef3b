// The characters that don't show, and what they count for.

// These only say which way text runs, and take no room.
pub fn is_direction_mark(c: Char) -> Bool {
  c is '\u{61c}' | '\u{200e}' | '\u{200f}' | '\u{202a}'..='\u{202e}' | '\u{2066}'..='\u{2069}'
}

// A line of these has no words, but it lifts a caption's other lines.
pub fn has_no_break_space(text: Str) -> Bool {
  text.contains("\u{a0}") or text.contains("\u{2007}") or text.contains("\u{202f}")
}
