import ./helpers { numbered_credits }
import ./job { Kind }

fn set_all(credits: [Credit], most: Columns) -> Sheet {
  sheet_of(credits, grids(credits, most), 0, credits.size)
}

fn cast(role: Str, name: Str) -> Credit {
  Credit { block: 0, kind: :cast, heading: "CAST", role, name }
}

test "names run across and then down, and a short last row is centered" {
  sheet = set_all(numbered_credits([(:department, 5)]), 3)
  expect sheet.names.map(name => name.top) == [0, 0, 0, 64, 64]
  expect sheet.names[1].x == 960 and sheet.names[3].x + sheet.names[4].x == 2 * 960
  expect (sheet.height, sheet.columns, sheet.load()) == (128, 3, 50)
}

test "a column that would save no rows isn't used" {
  expect set_all(numbered_credits([(:department, 4)]), 3).columns == 2
}

test "long names get fewer columns" {
  credit = cast("The lighthouse keeper's daughter", "Anastasia Featherstonehaugh")
  expect set_all([credit, credit, credit], 3).columns == 1
}

test "a role and its name meet in the middle" {
  sheet = set_all([cast("Nurse", "Ann Lee")], 1)
  expect sheet.notes.map(note => (note.text, note.x)) == [("CAST", 960), ("Nurse", 942)]
  expect (sheet.names[0].x, sheet.names[0].top) == (978, 76)
}

test "a block that's continued repeats its heading" {
  credits = [cast("", "Ann"), cast("", "Bo"), cast("", "Cy")]
  sheet = sheet_of(credits, grids(credits, 1), 1, 3)
  expect sheet.notes.map(note => note.text) == ["CAST"]
  expect sheet.names.map(name => name.text) == ["Bo", "Cy"]
}

test "a name or a heading that's wider than the picture is refused" {
  long = "W".repeat(40)
  expect grids([cast("", "Ann"), cast("", long)], 1) fails TooWide { credit: 1, .. }
  expect grids([Credit { ..cast("", "Ann"), heading: long + "WWWW" }], 1) fails TooWide { .. }
}

test "a single card's heading is measured in its own, larger, letters" {
  credit = Credit { ..cast("", "Ann"), heading: "W".repeat(35) }
  expect grids([credit], 1) succeeds
  expect grids([Credit { ..credit, kind: :solo }], 1) fails TooWide { .. }
}

fn sides(label: Label) -> (Int, Int) {
  width = label.style.width_of(label.text)
  left = match label.anchor {
    :start => label.x
    :middle => label.x - width / 2
    :end => label.x - width
  }

  (left, left + width)
}

type Letters = Int where 0 <= it <= 18

test "no text leaves the safe area or touches other text" (
  blocks: List<(Kind, List<(Letters, Letters)>)>,
  most: Columns,
) {
  var credits = List<Credit>()
  for block, (kind, lines) in blocks {
    for (role, name) in lines {
      credits.push(Credit { ..cast("W".repeat(role), "W".repeat(name + 1)), block, kind })
    }
  }

  sheet = set_all(credits, most)
  labels = sheet.names + sheet.notes
  for i, label in labels {
    (left, right) = sides(label)
    expect 96 <= left and right <= 1824 and label.band().bottom <= sheet.height
    for other in labels[..i] {
      expect label.band().misses(other.band()) or right < sides(other).0 or sides(other).1 < left
    }
  }
}

test "a Korean credit that fits the picture isn't refused" {
  expect grids([cast("촬영 감독 겸 조명 감독", "김영훈 박정훈")], 1) succeeds
}

test "a name that its accents make too wide is refused" {
  // In Arial, this is 1,761 pixels wide, and the safe area is 1,728.
  expect grids([cast("", "Víť".repeat(29))], 1) fails TooWide { .. }
}

test "a name of letters that are wider than a square is refused" {
  // In Chromium, this is 2,420 pixels wide.
  expect grids([cast("", "Ǆ".repeat(37))], 1) fails TooWide { .. }
}
