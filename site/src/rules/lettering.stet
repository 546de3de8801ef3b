// The styles of text in the credits, and how much room each takes. Widths come from a table and
// not from the browser, so that a project fits in the same way on every machine.
import unicode
import ./characters { is_direction_mark }

// `size` is the font's size, `height` the height of a line, and `tracking` the space that's added
// after each letter.
pub table Style | size: Int | height: Int | tracking: Int {
  heading       | 36        | 76          | 6
  role          | 38        | 64          | 0
  name          | 46        | 64          | 0
  solo_heading  | 44        | 90          | 8
  solo_name     | 96        | 130         | 0
}

// The widths of the printable ASCII characters in Arial, Helvetica and Liberation Sans, in
// hundredths of the font's size, rounded up.
const ascii_widths: List<Int> = [
  28, 28, 36, 56, 56, 89, 67, 20, 34, 34, 39, 59, 28, 34, 28, 28, 56, 56, 56, 56, 56, 56, 56, 56,
  56, 56, 28, 28, 59, 59, 59, 56, 102, 67, 67, 73, 73, 67, 62, 78, 73, 28, 50, 67, 56, 84, 73, 78,
  67, 78, 73, 67, 62, 73, 67, 95, 67, 67, 62, 28, 28, 28, 47, 56, 34, 56, 56, 50, 56, 56, 28, 56,
  56, 23, 23, 50, 23, 84, 56, 56, 56, 56, 34, 50, 28, 56, 50, 73, 50, 50, 50, 34, 26, 34, 59,
]

// The Latin, Greek and Cyrillic letters that are wider than a square, each with a width that's
// enough for it. Those that Arial lacks were measured in DejaVu Sans.
const wide_letters: List<(Text, Int)> = [
  ("ʣʥᴔꝏἬᾜὝЊЮҤѩѬѽԂꙍꙐꙧꙭꚙ", 103),
  ("ʤἪἫἭᾚᾛᾝὊὋὪὫᾪᾫЉҖҦӁӜԈԘԠԢꙔꙢꙤ", 110),
  ("ǆǳǶⱲꜴꜶꟿѨѼԊԔꙌꙦ", 121),
  ("ǅǲꜲ", 130),
  ("ǄǱꝎꙬꚘ", 143),
]

const wide_widths: Map<Char, Int> = Map.of(
  wide_letters.flat_map(((letters, width)) => letters.chars.list().map(letter => (letter, width))),
  it => it,
)

// Any other character is taken to be square, which is a guess that mostly errs on the wide side.
const other_width = 100

pub fn Style.width_of(self, text: Str) -> Int {
  var hundredths = 0
  for c in unicode.nfc(text).chars {
    if unicode.mark_category(c) is not none or is_direction_mark(c) { continue }
    hundredths += letter_width(c) * @size + @tracking * 100
  }

  hundredths.ceil_div(100)
}

fn letter_width(letter: Char) -> Int {
  if ascii_widths.get(Int(letter) - 32) is some(width) { return width }
  parts = unicode.nfd("{letter}")
  base = parts[0]
  plain = ascii_widths.get(Int(base) - 32) else return wide_widths.get(letter) else other_width

  // Most accents sit over or under their letter. But a horn is beside it, as is the caron of a tall
  // one, and an i is too narrow for any.
  has_horn = parts.contains("\u{31b}")
  has_side_caron = parts.contains("\u{30c}") and base is 'd' | 'l' | 't'
  plain + if has_horn { 13 } else if has_side_caron { 10 } else if base == 'i' { 5 } else { 0 }
}

expect Style.name.width_of("Ann") == 83  // That's 0.67 + 0.56 + 0.56, times 46.
expect Style.name.width_of("Zoë") == Style.name.width_of("Zoe")
expect Style.heading.width_of("AA") == 61
expect Style.name.width_of("王") == 46

test "no other letter, in any script, is given more than a square" (code: u16) {
  letter = Char.of(Int(code)) else return
  if wide_widths.has(letter) { return }
  expect not unicode.is_letter(letter) or Style.name.width_of("{letter}") <= Style.name.size
}
