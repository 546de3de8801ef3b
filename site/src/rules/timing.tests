const always = Span { start: 0, end: 1_000_000 }

// Each row is a turn's need, when it's clear, and how long it lasts to begin with. `exact` is the
// position of the one that's exact.
fn evened(rows: [(Int, Span, Int)], exact: Int? = none) -> List<Int> {
  var turns = List<Turn>(), start = 0
  for i, (need, clear, frames) in rows {
    turns.push(Turn {
      need,
      is_exact: exact == i,
      clear,
      span: Span { start, end: start + frames },
    })

    start += frames
  }

  even_out(turns, start).map(turn => turn.span.frames())
}

test "frames are divided in proportion to need" {
  expect evened([(10, always, 130), (20, always, 20), (30, always, 30)]) == [30, 60, 90]
}

test "frames that don't divide evenly are spread, and none is lost" {
  expect evened([(10, always, 80), (10, always, 10), (10, always, 10)]) == [33, 34, 33]
}

test "what's rounded off doesn't pile up on the last turn" {
  // The exact shares are 10.23 frames for each short turn, and 26.85 for the long one.
  short = (8, always, 8)
  expect evened([short, short, short, short, short, (21, always, 38)]) == [10, 10, 11, 10, 10, 27]
}

test "the turns before a caption share what's there, and those after it get the rest" {
  until_40 = Span { start: 0, end: 40 }
  expect evened([(10, always, 10), (10, until_40, 10), (10, always, 10), (10, always, 130)])
    == [20, 20, 60, 60]
}

test "the turns that wait for a caption to go share the wait" {
  from_90 = Span { start: 90, end: 1000 }
  expect evened([(10, always, 80), (20, always, 20), (10, from_90, 10)]) == [30, 60, 20]
}

test "an exact turn takes no spare frames, and those on each side of it share them" {
  expect evened([(10, always, 10), (40, always, 40), (20, always, 80)], exact: 1) == [30, 40, 60]
}

test "an exact turn doesn't wait for a caption to go, so the turn before it does" {
  from_90 = Span { start: 90, end: 1000 }
  expect evened([(10, always, 80), (20, always, 20), (10, from_90, 10)], exact: 1) == [70, 20, 20]
}
