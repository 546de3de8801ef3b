// Reads the captions in a SubRip (.srt) or WebVTT (.vtt) file.
import unicode
import ./project { TypedCaption }
import ./screen { Edge }
import ./typed_time

// One bad timing refuses the whole file, since credits might cover a caption that was skipped.
pub data BadTiming { line: Int }

// The captions' ids count up from `first_id`. Times are kept as they're written, so that they're
// only rounded once, to whatever frame rate the project has.
pub fn read(file: Str, first_id: Int) -> List<TypedCaption> {
  lines = file.replace("\r\n", "\n").replace("\r", "\n").lines()
  var captions = List<TypedCaption>()
  for i, line in lines {
    if not is_timing(line) { continue }
    (start, some(rest)) = line.cut_text("-->") else fail BadTiming { line: i + 1 }
    words = rest.words().list()
    end = words.first() else ""
    if typed_time.read_ms(start) is none or typed_time.read_ms(end) is none {
      fail BadTiming { line: i + 1 }
    }

    after = lines[i + 1..]
    text = after[..after.find_where(it => it.is_blank() or is_timing(it)) else after.size]
    captions.push(TypedCaption {
      id: first_id + captions.size,
      start: start.trim(),
      end,
      text: text.map(without_markup).join("\n"),
      edge: edge_of(words[1..], text.join("\n")),
    })
  }

  captions
}

// A line that opens as a timing does, with two digits and a colon, and has two exact times is one,
// even if its arrow is damaged.
fn is_timing(line: Str) -> Bool {
  if line.contains("-->") { return true }
  times = unicode.split_where(line, c => c is not '0'..='9' | ':' | ',' | '.').filter(is_exact_time)
  times.size >= 2 and line.trim().starts_with(times[0]) and times[0].find(':') == 2
}

// Such as "00:01.500" or "00:00:01,500".
fn is_exact_time(text: Str) -> Bool {
  (clock, fraction) = if text.has(',') { text.cut(',') } else { text.cut('.') }
  clock.has(':') and not (fraction else "").is_empty()
}

// SubRip puts a caption at the top with a tag. WebVTT counts lines down from the top or, if
// they're negative, up from the bottom, or else gives a percentage.
fn edge_of(settings: [Str], text: Str) -> Edge {
  if [`{\an7}`, `{\an8}`, `{\an9}`].any(tag => text.contains(tag)) { return :top }
  for setting in settings {
    place = (setting.strip_prefix("line:") else continue).cut(',').0
    (number, middle) = if place.strip_suffix("%") is some(percent) {
      (percent, 50.0)
    } else {
      (place, 8.0)
    }

    if number.to_float() is some(down) and 0.0 <= down < middle { return :top }
  }

  :bottom
}

// This takes one line, since a tag that ran on to the next would take a line out of the caption.
fn without_markup(line: Str) -> Text {
  without_tags(without_tags(line, "<", ">"), `{\`, "}")
    .replace("&lt;", "<")
    .replace("&gt;", ">")
    .replace("&nbsp;", " ")
    .replace("&amp;", "&")
}

fn without_tags(text: Str, opening: Str, closing: Str) -> Text {
  var plain = "", rest = text
  loop {
    (before, some(tag)) = rest.cut_text(opening) else break
    (_, some(after)) = tag.cut_text(closing) else break
    plain.add(before)
    rest = after
  }

  plain + rest
}
