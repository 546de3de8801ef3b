// Reads the captions in a SubRip (.srt) or WebVTT (.vtt) file.
import ./project { TypedCaption }
import ./screen { Edge }
import ./typed_time

// One bad timing refuses the whole file, since credits might cover a caption that was skipped.
pub data BadTiming { line: Int }

// The captions' ids count up from `first_id`. Times are kept as they're written, so that they're
// only rounded once, to whatever frame rate the project has.
pub fn read(file: Str, first_id: Int) -> List<TypedCaption> {
  lines = file.replace("\r\n", "\n").replace("\r", "\n").lines()
  var captions = List<TypedCaption>()
  for i, line in lines {
    (start, some(rest)) = line.cut_text("-->") else continue
    words = rest.words().list()
    end = words.first() else ""
    if typed_time.read_ms(start) is none or typed_time.read_ms(end) is none {
      fail BadTiming { line: i + 1 }
    }

    after = lines[i + 1..]
    text = after[..after.find_where(it => it.is_blank() or it.contains("-->")) else after.size]
    captions.push(TypedCaption {
      id: first_id + captions.size,
      start: start.trim(),
      end,
      text: text.map(without_markup).join("\n"),
      edge: edge_of(words[1..], text.join("\n")),
    })
  }

  captions
}

// SubRip puts a caption at the top with a tag. WebVTT counts lines down from the top or, if
// they're negative, up from the bottom, or else gives a percentage.
fn edge_of(settings: [Str], text: Str) -> Edge {
  if [`{\an7}`, `{\an8}`, `{\an9}`].any(tag => text.contains(tag)) { return :top }
  for setting in settings {
    place = (setting.strip_prefix("line:") else continue).cut(',').0
    (number, middle) = if place.strip_suffix("%") is some(percent) {
      (percent, 50.0)
    } else {
      (place, 8.0)
    }

    if number.to_float() is some(down) and 0.0 <= down < middle { return :top }
  }

  :bottom
}

// This takes one line, since a tag that ran on to the next would take a line out of the caption.
fn without_markup(line: Str) -> Text {
  without_tags(without_tags(line, "<", ">"), `{\`, "}")
    .replace("&lt;", "<")
    .replace("&gt;", ">")
    .replace("&nbsp;", " ")
    .replace("&amp;", "&")
}

fn without_tags(text: Str, opening: Str, closing: Str) -> Text {
  var plain = "", rest = text
  loop {
    (before, some(tag)) = rest.cut_text(opening) else break
    (_, some(after)) = tag.cut_text(closing) else break
    plain.add(before)
    rest = after
  }

  plain + rest
}
