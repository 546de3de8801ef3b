import ./helpers { numbered_credits }
import ./screen { CaptionLines }
import ./typeset

fn rows_of(count: Int) -> Sheet {
  credits = numbered_credits([(:department, count)])
  typeset.sheet_of(credits, typeset.grids(credits, 1), 0, credits.size)
}

test "a name is bright at both ends of its way, so both count" {
  // The rows move 12,800 + 972 pixels, and each is bright from 104 to 932 of its own. So they need
  // 75 × 13,772 / 829 frames, which is just under 1,246.
  expect frames_needed(rows_of(200), screen.safe_band, 75) == 1246
}

test "a roll isn't lengthened if its frames fall so that every name has its time" {
  // At 8 frames it's seen 7 times, from 129 pixels to 906, though its average is only 6.4.
  expect frames_needed(rows_of(1), screen.safe_band, 7) == 8
}

type Rows = Int where 1 <= it <= 60
type Minimum = Int where 1 <= it <= 200

// A roll is timed for one window, and then given the largest that's clear.
test "a larger window never needs a longer roll" (
  count: Rows,
  minimum: Minimum,
  lines: CaptionLines,
) {
  depth = screen.caption_area(:top, lines).height()
  needs = [0, 1, 2].map(edges => {
    frames_needed(rows_of(count), Band { top: 54, bottom: 1026 - edges * depth }, minimum)
  })

  expect needs[0] <= needs[1] <= needs[2]
}
