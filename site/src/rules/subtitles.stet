// Reads the captions in a SubRip (.srt) or WebVTT (.vtt) file.
import unicode
import ./characters { has_no_break_space }
import ./markup { without_markup }
import ./placement { line_length_of, position_of }
import ./project { TypedCaption }
import ./screen { longest_caption_line }
import ./typed_time { is_exact_time, is_number }

// One bad timing refuses the whole file, since credits might cover a caption that was skipped.
pub data BadTiming { line: Int }

// The captions' ids count up from `first_id`. Times are kept as they're written, so that they're
// only rounded once, to whatever frame rate the project has.
pub fn read(file: Str, first_id: Int) -> List<TypedCaption> {
  lines = file.replace("\r\r\n", "\n").replace("\r\n", "\n").replace("\r", "\n").lines()
  dialect = dialect_of(lines)
  var captions = List<TypedCaption>(), next_number: Int? = 1
  for i, line in lines {
    if not is_timing(line) {
      if is_damaged_timing(lines, i, dialect, next_number) { fail BadTiming { line: i + 1 } }
      continue
    }

    next_number = number_before(lines, i)?.value.checked_add(1)
    (start, some(rest)) = line.cut_text("-->") else fail BadTiming { line: i + 1 }
    words = rest.words().list()
    end = words.first() else ""
    if typed_time.read_ms(start) is none or typed_time.read_ms(end) is none {
      fail BadTiming { line: i + 1 }
    }

    text = words_under(lines[i + 1..], dialect)
    captions.push(TypedCaption {
      id: first_id + captions.size,
      start: start.trim(),
      end,
      text: text.map(without_markup).join("\n"),
      position: position_of(words[1..], text.join("\n")),
      line_length: if dialect is :vtt { line_length_of(words[1..]) } else { longest_caption_line },
    })
  }

  captions
}

type Dialect = vtt | numbered_srt | plain_srt

// The first timing may be damaged, and then its caption is part of the opening.
fn dialect_of(lines: [Str]) -> Dialect {
  first = lines.find_where(is_timing)
  opening = lines[..first else lines.size]
  if opening.any(line => line.starts_with("WEBVTT")) { return :vtt }
  for i, line in opening {
    if is_number(line) and (follows_blank(lines, i) or first == i + 1) { return :numbered_srt }
  }

  :plain_srt
}

// The lines of the caption whose timing comes just before these. In WebVTT, an empty line ends
// them. In SubRip it may not, so they run on to the next caption.
fn words_under(lines: [Str], dialect: Dialect) -> List<Str> {
  end = lines.find_where(line => is_timing(line) or (dialect is :vtt and line.is_empty()))
  var words = lines[..end else lines.size]
  if end is not none and dialect is :numbered_srt { words = without_next_number(words) }
  words.filter(line => not line.is_blank() or has_no_break_space(line))
}

// A number that's closer to what's above it than to the next timing is one of the words.
fn without_next_number(words: [Str]) -> [Str] {
  at = number_before(words, words.size)?.at else return words
  if at == words.size - 1 or (at > 0 and follows_blank(words, at)) { words[..at] } else { words }
}

data NumberLine { at: Int, value: Int }

// The last line before this one that isn't blank, if it's a number.
fn number_before(lines: [Str], line: Int) -> NumberLine? {
  at = try lines[..line].find_last_where(it => not it.is_blank())
  NumberLine { at, value: try lines[at].trim().parse_digits(10) }
}

fn follows_blank(lines: [Str], at: Int) -> Bool { lines.get(at - 1)?.is_blank() else true }

// Words and labels may begin with digits and a colon too, so that's only damage where a timing
// belongs. After any other blank line or SubRip number, it takes an exact time.
fn is_damaged_timing(lines: [Str], at: Int, dialect: Dialect, next_number: Int?) -> Bool {
  (digits, rest) = unicode.split_prefix_where(unicode.trim(lines[at]), c => c is '0'..='9')
  if digits.is_empty() or not rest.starts_with(":") { return false }
  (is_exact, is_after_blank) = (opens_with_exact_time(lines[at]), follows_blank(lines, at))
  if dialect is :vtt {
    is_label = is_after_blank and is_timing(lines.get(at + 1) else "")
    return not is_label and (opens_vtt_cue(lines, at) or (is_after_blank and is_exact))
  }

  if is_after_blank and (dialect is :plain_srt or is_exact) { return true }

  // Words may be a number too. A caption's own is the next in order, or is set apart with its
  // timing.
  number = number_before(lines, at) else return false
  is_exact
    or number.value == next_number
    or (not is_after_blank and follows_blank(lines, number.at))
}

// A WebVTT timing comes after an empty line, perhaps with a label between them.
fn opens_vtt_cue(lines: [Str], at: Int) -> Bool {
  (above, label) = (lines.get(at - 2) else "", lines.get(at - 1) else "")
  label.is_empty()
    or (above.is_empty() and not is_timing(label) and label.words().list().first() != "NOTE")
}

// Wherever it is, a line with an arrow or two exact times is taken for a timing.
fn is_timing(line: Str) -> Bool {
  line.contains("-->") or (exact_times(line).size >= 2 and opens_with_exact_time(line))
}

// In a timing, that has two digits before its first colon.
fn opens_with_exact_time(line: Str) -> Bool {
  exact_times(line).first() is some(time) and line.trim().starts_with(time) and time.find(':') == 2
}

fn exact_times(line: Str) -> List<Str> {
  unicode.split_where(line, c => c is not '0'..='9' | ':' | ',' | '.').filter(is_exact_time)
}
