// Takes the tags, styles and escapes out of a caption's words.
import html
import ./typed_time { is_exact_time }

// This takes one line, since a tag that ran on to the next would take a line out of the caption.
pub fn without_markup(line: Str) -> Text {
  unescaped(without_styles(without_tags(line)).replace(`\N`, "\n"))
}

// What an escape stands for is never read again, even if that spells another.
fn unescaped(text: Str) -> Text {
  parts = text.split('&').list()
  var plain = Text(parts[0])
  for part in parts[1..] {
    plain.add(match part.cut(';') {
      (name, some(after)) if is_escape(name) => html.unescape("&{name};") + after
      else => "&{part}"
    })
  }

  plain
}

// Whether this, between "&" and ";", is one of WebVTT's names or a character's number.
fn is_escape(name: Str) -> Bool {
  number = name.strip_prefix("#")
    else return name is "amp" | "lt" | "gt" | "quot" | "apos" | "nbsp" | "lrm" | "rlm"
  code = if number.bytes.first() is some('x' | 'X') {
    number[1..].parse_digits(16)
  } else {
    number.parse_digits(10)
  }

  code is some(1..=0xd7ff | 0xe000..=0x10ffff)
}

fn without_tags(line: Str) -> Text {
  parts = line.split('<').list()
  var plain = Text(parts[0])
  for part in parts[1..] {
    plain.add(match part.cut('>') {
      (tag, some(after)) if tag.lower_ascii() is "br" | "br/" | "br /" => "\n{after}"
      (tag, some(after)) if is_tag(tag) => after
      else => "<{part}"
    })
  }

  plain
}

// Whether this, between "<" and ">", is a tag's name or a time, and not some of the words.
fn is_tag(inside: Str) -> Bool {
  inside.bytes.first() is some('/' | 'a'..='z' | 'A'..='Z') or is_exact_time(inside)
}

// SubRip borrows styles such as {\i1} from SubStation.
fn without_styles(line: Str) -> Text {
  var plain = "", rest = line
  loop {
    (before, some(style)) = rest.cut_text(`{\`) else break
    (_, some(after)) = style.cut('}') else break
    plain.add(before)
    rest = after
  }

  plain + rest
}
