import unicode
import ./helpers { words_in }

fn summary(file: Str) -> List<Text> {
  read(file, 5).map(it => "{it.id} {it.start} {it.end} {it.position.name} {it.text}")
}

test "a SubRip file is read, with its tags taken out" {
  file = "1\r\n00:00:01,000 --> 00:00:02,500\r\n<i>Hello</i>\r\nthere\r\n\r\n"
    + "2\r\n00:00:03,000 --> 00:00:04,000\r\n"
    + `{\an8}1 < 2`
  expect summary(file)
    == ["5 00:00:01,000 00:00:02,500 bottom Hello\nthere", "6 00:00:03,000 00:00:04,000 top 1 < 2"]
}

test "a WebVTT file is read, with its notes skipped" {
  file =
    "WEBVTT\n\nNOTE a remark\n\nintro\n00:01.000 --> 00:02.000 align:start\n<v Ann>Salt &amp; sea\n"
  expect summary(file) == ["5 00:01.000 00:02.000 bottom Salt & sea"]
}

test "no caption or line is lost, however the file's lines end" {
  lines = ["1", "1 --> 2", "One", "Two", "", "2", "3 --> 4", "Three"]
  for ending in ["\n", "\r\n", "\r"] {
    expect summary(lines.join(ending)) == ["5 1 2 bottom One\nTwo", "6 3 4 bottom Three"]
  }
}

test "a timing that can't be read refuses the file" {
  expect read("1\n00:00:01,000 --> soon\nHello", 1) fails BadTiming { line: 2 }
  expect read("00:00:01,000 -->", 1) fails BadTiming { line: 1 }
}

test "any text under a timing can be read, unless a later line begins like a timing" (text: Text) {
  words = text.replace("-", "")
  for line in unicode.split_where(words, c => c is '\n' | '\r')[1..] {
    if unicode.trim(line).cut(':') is (digits, some(_))
        and digits.trim().parse_digits(10) is not none {
      return
    }
  }

  expect read("1 --> 2\n{words}", 1).size == 1
}

expect read("1 --> 2\n\n9:", 1) fails BadTiming { line: 3 }

test "a timing whose arrow is damaged refuses the file" {
  file = "1\n00:00:01,000 --> 00:00:02,000\nOne\n\n2\n00:00:03,000 -> 00:00:04,000\nTwo"
  expect read(file, 1) fails BadTiming { line: 6 }
}

test "words that only have a timing's punctuation aren't taken for one" {
  expect words_in("1 --> 2\n..:,0a:,.") == ["..:,0a:,."]
}

test "a blank line doesn't cost a SubRip caption the rest of its words" {
  expect words_in("1\r\r\n1 --> 2\r\r\nOne\r\r\nTwo\r\r\nThree\r\r\n") == ["One\nTwo\nThree"]
}

test "a line of spaces doesn't end a WebVTT caption" {
  expect words_in("WEBVTT\n\n1 --> 2\n \nOne\nTwo\n\nNOTE the end") == ["One\nTwo"]
}

test "the next caption's number isn't taken for a line" {
  expect words_in("1\n1 --> 2\nOne\n2\n3 --> 4\nTwo") == ["One", "Two"]
}

// The rest of these tests write a file from drawn captions, and see what's read from it.

table Words | written: Str                           | shown: Str {
  plain     | "Goodnight."                           | "Goodnight."
  italic    | "<i>Hello</i> there"                   | "Hello there"
  number    | "1984"                                 | "1984"
  hours     | "10:30 - 11:00"                        | "10:30 - 11:00"
  lap_times | "1:23.456, not 1:22.900"               | "1:23.456, not 1:22.900"
  signs     | "I <3 you. >> I know."                 | "I <3 you. >> I know."
  timed     | "So<00:00.600><c> long</c><00:00.700>" | "So long"
  broken    | "Up<br/>and<BR>down"                   | "Up\nand\ndown"
  escaped   | `Up\Nand down`                         | "Up\nand down"
  after_gap | " \nAt last"                           | "At last"
}

table Ending      | text: Str {
  unix            | "\n"
  windows         | "\r\n"
  old_mac         | "\r"
  converted_twice | "\r\r\n"
}

// SubRip has no standard, and its files are spaced in all these ways.
type Layout =
  | vtt
  | vtt_with_notes
  | vtt_with_timed_notes
  | srt
  | srt_titled
  | srt_unnumbered
  | srt_packed
  | srt_double_spaced

type Lines = List<Words> where 1 <= it.size <= 4
type Captions = List<Lines> where 1 <= it.size <= 5

data Script { layout: Layout, ending: Ending, captions: Captions }

fn Script.is_vtt(self) -> Bool { @layout is :vtt | :vtt_with_notes | :vtt_with_timed_notes }

fn Script.time(self, second: Int) -> Text {
  if @is_vtt() { "00:{second.zero_pad(2)}.500" } else { "00:00:{second.zero_pad(2)},500" }
}

fn Script.timing(self, i: Int) -> Text { "{@time(2 * i)} --> {@time(2 * i + 1)}" }

fn Script.file(self) -> Text {
  var lines: List<Text> = if @is_vtt() { ["WEBVTT", ""] } else { [] }
  if @layout is :srt_titled { lines.extend(["24: Episode 4", ""]) }
  for i, words in @captions {
    if @layout is :vtt_with_notes { lines.extend(["NOTE a remark", "", "cue-{i}"]) }
    if @layout is :vtt_with_timed_notes { lines.extend(["NOTE", "0:15 is late", "", "cue-{i}"]) }
    if @layout is :srt | :srt_titled | :srt_packed | :srt_double_spaced { lines.push("{i + 1}") }
    lines.push(@timing(i))
    lines.append(words.map(it => Text(it.written)))
    if @layout != :srt_packed { lines.push("") }
  }

  lines.join(if @layout is :srt_double_spaced { "\n\n" } else { "\n" }).replace("\n", @ending.text)
}

test "a file that's sound has all of its captions read, line for line" (script: Script) {
  captions = read(script.file(), 0)
  expect captions.size == script.captions.size
  for i, caption in captions {
    expect "{caption.start} --> {caption.end}" == script.timing(i)
    expect caption.text == script.captions[i].map(it => it.shown).join("\n")
  }
}

table Slip | typed: Str {
  nothing  | ""
  space    | " "
  hyphen   | "-"
  dash     | "–"
  arrow    | "→"
  digit    | "7"
  letter   | "O"
}

type Length = Int where 0 <= it <= 3

test "no slip in a timing loses a caption without refusing the file" (
  script: Script,
  which: u8,
  place: u8,
  length: Length,
  slip: Slip,
) {
  timing = script.timing(Int(which) % script.captions.size)
  from = Int(place) % timing.size
  damaged = "{timing[..from]}{slip.typed}{timing[min(from + length, timing.size)..]}"
  captions = read(script.file().replace(timing, damaged), 0) catch _ { return }
  expect captions.size == script.captions.size
}

// The damage is a slip of any length, and the file may end with it.
test "a timing that still begins like one is read, or refuses the file at its own line" (
  script: Script,
  which: u8,
  slip: Slip,
  is_cut_short: Bool,
) {
  at = Int(which) % script.captions.size
  timing = script.timing(at)
  (before, some(after)) = script.file().cut_text(timing) else panic("it's in the file")
  line = before.replace(script.ending.text, "\n").bytes.count(c => c == '\n') + 1
  for from in "00:".size..timing.size {
    for to in from..=timing.size {
      damaged = "{timing[..from]}{slip.typed}{timing[to..]}"
      captions = read("{before}{damaged}{if is_cut_short { "" } else { after }}", 0) catch bad {
        expect bad.line == line
        continue
      }

      expect captions.size == if is_cut_short { at + 1 } else { script.captions.size }
    }
  }
}

test "a damaged timing is seen after a separator of spaces, and without its number" {
  expect read("WEBVTT\n\n1 --> 2\nOne\n \n00:14.000 --", 1) fails BadTiming { line: 6 }
  expect read("1\n1 --> 2\nOne\n\n00:00:14,000\nTwo", 1) fails BadTiming { line: 5 }
}

test "a damaged timing is seen however the captions are numbered" {
  expect read("7\n1 --> 2\nOne\n\n3\n00:1", 1) fails BadTiming { line: 6 }
  expect read("7\n1 --> 2\nOne\n3\n00:00:14,000", 1) fails BadTiming { line: 5 }
}

test "a line that begins like a timing is left alone where none belongs" {
  expect words_in("WEBVTT\n\n10:30\n1 --> 2\nOne\n\n00:03.000\n3 --> 4\nTwo") == ["One", "Two"]
  expect words_in("WEBVTT\n\n1 --> 2\n \n10:30 sharp") == ["10:30 sharp"]
  expect words_in("1\n1 --> 2\nCome at\n\n10:30 sharp") == ["Come at\n10:30 sharp"]
  expect words_in("1\n1 --> 2\n02:03.450 is a record") == ["02:03.450 is a record"]
}

test "it takes more for a number to call for a timing than to be left out of the words" {
  // It's out of order, and has a blank line on each side.
  expect words_in("1\n1 --> 2\nOne\n\n7\n\n3 --> 4\nTwo") == ["One", "Two"]
  expect words_in("1\n1 --> 2\nOne\n\n7\n\n3:1 to them") == ["One\n7\n3:1 to them"]

  // It's the next in order, and close to the words above it.
  expect words_in("1\n1 --> 2\nOne\n2\n\n3 --> 4\nTwo") == ["One\n2", "Two"]
  expect read("1\n1 --> 2\nOne\n2\n\n3:1 to them", 1) fails BadTiming { line: 6 }
}

test "a caption keeps a last line that's a number, if the next has lost its own" {
  expect words_in("1\n1 --> 2\nIt was\n1984\n\n3 --> 4\nTwo") == ["It was\n1984", "Two"]
  expect words_in("1\n1 --> 2\n1984\n\n3 --> 4\nTwo") == ["1984", "Two"]
}
