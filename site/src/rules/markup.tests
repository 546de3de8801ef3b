import ./helpers { words_in }
import ./project { TypedCaption }
import ./subtitles

test "signs on two lines aren't taken for a tag, which would lose a line" {
  expect subtitles.read("1 --> 2\nI <3 you.\n>> I know.", 5)
    == [TypedCaption { id: 5, start: "1", end: "2", text: "I <3 you.\n>> I know." }]
}

test "a line break that's written as markup is kept" {
  expect words_in(`1 --> 2` + "\n" + `One<br>Two\NThree`) == ["One\nTwo\nThree"]
}

test "signs on one line aren't taken for a tag either" {
  expect words_in("1 --> 2\nI <3 you. >> I know.") == ["I <3 you. >> I know."]
}

// With an ampersand, these can spell what would be an escape if it were read again.
table Piece | text: Str  | escape: Str {
  ampersand | "&"        | "&amp;"
  less      | "<"        | "&lt;"
  greater   | ">"        | "&gt;"
  quote     | `"`        | "&quot;"
  single    | "'"        | "&apos;"
  no_break  | "\u{a0}"   | "&nbsp;"
  left      | "\u{200e}" | "&lrm;"
  right     | "\u{200f}" | "&rlm;"
  named     | "lt;"      | "lt;"
  numbered  | "#39;"     | "#39;"
  tag       | "i>"       | "i&gt;"
  accented  | "é"        | "é"
  emoji     | "🎬"       | "🎬"
}

type Spelling = named | decimal | padded | hex | capital_hex

fn spelled(piece: Piece, spelling: Spelling) -> Text {
  if spelling is :named { return piece.escape }
  var written = ""
  for c in piece.text.chars {
    written.add(match spelling {
      :hex => "&#x{Int(c).hex(1)};"
      :capital_hex => "&#X{Int(c).hex(4).upper_ascii()};"
      :padded => "&#{Int(c).zero_pad(12)};"
      else => "&#{Int(c)};"
    })
  }

  written
}

test "words come back as they were, however they're escaped" (pieces: List<(Piece, Spelling)>) {
  opening = each("WEBVTT\n\n", "1\n")
  written = pieces.map(it => spelled(it.0, it.1)).join("")
  expect words_in("{opening}1 --> 2\nSo {written}") == ["So {pieces.map(it => it.0.text).join("")}"]
}

test "what isn't one of WebVTT's escapes stays as it's written" {
  for words in [
    "R&D", "a & b;", "&", "&;", "&amp", "&#39", "&AMP;", "&copy;", "&#;", "&#x;", "&#-39;", "&#3a;",
    "&#0;", "&#xd800;", "&#x110000;", "&#99999999999999999999;",
  ] {
    expect words_in("WEBVTT\n\n1 --> 2\n{words} &&lt;") == ["{words} &<"]
  }
}
