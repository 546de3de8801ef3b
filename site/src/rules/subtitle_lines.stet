// Tells apart the lines of a caption file: its timings, its captions' numbers and their words.
import unicode
import ./characters { has_no_break_space }
import ./typed_time { is_exact_time }

type Dialect = vtt | numbered_srt | plain_srt

// What a line looks like. A timing may not be one that can be read, and a number may be one of the
// words. A number is next in order if it's one more than the number over the latest timing.
type Look = timing | number(is_next_in_order: Bool) | blank | other

data Line { text: Str, look: Look }

pub type FileLines { lines: List<Line>, dialect: Dialect }

pub fn FileLines.new(text: Str) -> FileLines {
  var lines = List<Line>(), next_number: Int? = 1, number_above: Int? = none
  for line in text.lines() {
    number = line.trim().parse_digits(10)
    look = if number is none { look_of(line) } else { Look.number(number == next_number) }
    lines.push(Line { text: line, look })
    if look is :timing { next_number = number_above?.checked_add(1) }
    if look != :blank { number_above = number }
  }

  dialect = dialect_of(lines)
  FileLines { lines, dialect }
}

pub fn FileLines.size(self) -> Size { @lines.size }

pub fn FileLines.is_vtt(self) -> Bool { @dialect is :vtt }

// Wherever it is, a line that has an arrow, or opens with one of two exact times, is a timing.
fn look_of(line: Str) -> Look {
  if line.is_blank() { return :blank }
  if line.contains("-->") { return :timing }
  if exact_times(line).size >= 2 and opens_with_exact_time(line) { :timing } else { :other }
}

// The first timing may be damaged, and then its caption is part of the opening.
fn dialect_of(lines: [Line]) -> Dialect {
  opening = lines.find_where(line => line.look is :timing) else lines.size
  if lines[..opening].any(line => line.text.starts_with("WEBVTT")) { return :vtt }
  if any at in 0..opening { is_caption_number(lines, at) } { :numbered_srt } else { :plain_srt }
}

pub data Timing { start: Str, end: Str, settings: List<Str> }

// This is none unless the line is a timing that can be read.
pub fn FileLines.timing_at(self, at: Int) -> Timing? {
  if @lines[at].look != :timing { return none }
  (start, some(rest)) = @lines[at].text.cut_text("-->") else return none
  words = rest.words().list()
  end = try words.first()
  if typed_time.read_ms(start) is none or typed_time.read_ms(end) is none { return none }
  Timing { start: start.trim(), end, settings: words[1..] }
}

// The lines of the caption whose timing is here. In WebVTT, an empty line ends them. In SubRip it
// may not, so they run on to the next caption's number or timing.
pub fn FileLines.words_under(self, timing: Int) -> List<Str> {
  var end = timing + 1
  while @lines.get(end) is some(line) and line.look != :timing {
    if @dialect is :vtt and line.text.is_empty() { break }
    end += 1
  }

  if @dialect is :numbered_srt and end < @lines.size and number_over(@lines, end) is some(number) {
    if is_caption_number(@lines, number) { end = number }
  }

  @lines[timing + 1..end]
    .filter(line => line.look != :blank or has_no_break_space(line.text))
    .map(line => line.text)
}

// This is for a line that can't be read as a timing. It's a damaged one in any of three ways, which
// are in README.md's order.
pub fn FileLines.is_damaged_timing(self, at: Int) -> Bool {
  line = @lines[at]
  if line.look is :timing { return true }
  if not begins_with_digits_and_colon(line.text) or @is_vtt_label(at) { return false }
  @timing_belongs_at(at) or (opens_with_exact_time(line.text) and @follows_blank_or_number(at))
}

// A label with a timing under it may begin with a time.
fn FileLines.is_vtt_label(self, at: Int) -> Bool {
  @dialect is :vtt and follows_blank(@lines, at) and is_above_timing(@lines, at)
}

fn FileLines.timing_belongs_at(self, at: Int) -> Bool {
  match @dialect {
    :vtt => follows_empty(@lines, at) or opens_vtt_cue(@lines, at - 1)
    :numbered_srt => follows_sure_number(@lines, at)
    :plain_srt => follows_sure_number(@lines, at) or follows_blank(@lines, at)
  }
}

// WebVTT has no numbers.
fn FileLines.follows_blank_or_number(self, at: Int) -> Bool {
  follows_blank(@lines, at) or (@dialect != :vtt and number_over(@lines, at) is not none)
}

// Whether this line is where a WebVTT cue has its label, and isn't a timing or the start of a note.
fn opens_vtt_cue(lines: [Line], at: Int) -> Bool {
  follows_empty(lines, at)
    and lines[at].look != :timing
    and lines[at].text.words().list().first() != "NOTE"
}

// The position of the last line before this one that isn't blank, if that's a number.
fn number_over(lines: [Line], line: Int) -> Size? {
  at = try lines[..line].find_last_where(it => it.look != :blank)
  if lines[at].look is :number(_) { at } else { none }
}

// A number is a caption's own unless it's closer to the words above it than to a timing.
fn is_caption_number(lines: [Line], at: Int) -> Bool {
  lines[at].look is :number(_) and (follows_blank(lines, at) or is_above_timing(lines, at))
}

// With no timing under it to go by, it takes more to be sure that a number isn't one of the words.
// It has to be the next in order, or have a blank line above it and none below.
fn follows_sure_number(lines: [Line], line: Int) -> Bool {
  at = number_over(lines, line) else return false
  lines[at].look == :number(true) or (follows_blank(lines, at) and at + 1 == line)
}

fn is_above_timing(lines: [Line], at: Int) -> Bool { lines.get(at + 1)?.look == :timing }

// A blank line may have spaces, and an empty one has nothing. The file's start counts as either.
fn follows_blank(lines: [Line], at: Int) -> Bool { at == 0 or lines[at - 1].look is :blank }

fn follows_empty(lines: [Line], at: Int) -> Bool { at == 0 or lines[at - 1].text.is_empty() }

fn begins_with_digits_and_colon(line: Str) -> Bool {
  (digits, rest) = unicode.split_prefix_where(unicode.trim(line), c => c is '0'..='9')
  not digits.is_empty() and rest.starts_with(":")
}

// In a timing, that has two digits before its first colon.
fn opens_with_exact_time(line: Str) -> Bool {
  exact_times(line).first() is some(time) and line.trim().starts_with(time) and time.find(':') == 2
}

fn exact_times(line: Str) -> List<Str> {
  unicode.split_where(line, c => c is not '0'..='9' | ':' | ',' | '.').filter(is_exact_time)
}
