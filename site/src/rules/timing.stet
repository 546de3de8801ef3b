// Divides the slot's frames among a sequence of cues, in proportion to the time that each needs, as
// far as the captions allow.
import ./cue { Span }
import ./lengths { nearest_passing }

// A cue's turn lasts at least `need` frames, all of them within `clear`. One that's exact takes no
// spare frames.
pub data Turn { need: Int, is_exact: Bool = false, clear: Span, span: Span }

pub fn is_schedule(turns: [Turn], slot: Int) -> Bool {
  not turns.is_empty()
    and turns[0].span.start == 0
    and turns[turns.size - 1].span.end == slot
    and turns.all(is_honored)
    and every i in 1..turns.size { turns[i].span.start == turns[i - 1].span.end }
}

fn is_honored(turn: Turn) -> Bool {
  0 <= turn.span.start <= turn.span.end
    and 1 <= turn.need <= turn.span.frames()
    and (not turn.is_exact or turn.span.frames() == turn.need)
    and turn.clear.start <= turn.span.start
    and turn.span.end <= turn.clear.end
}

// Takes any schedule that works, and moves its cuts to share out the spare frames.
pub fn even_out(turns: [Turn], slot: Int) -> List<Turn> {
  require is_schedule(turns, slot)

  // No frame is lost or gained, no cue is cut short, no exact one is stretched, and none runs into
  // a caption.
  claim is_schedule(result, slot)
  claim result.size == turns.size
  claim every i, turn in result {
    turn.need == turns[i].need
      and turn.is_exact == turns[i].is_exact
      and turn.clear == turns[i].clear
  }

  earliest = earliest_ends(turns, slot)
  latest = latest_ends(turns, slot)

  // `fair` is the latest cut before it was rounded, so that rounding doesn't build up.
  var evened = List<Turn>(), start = 0, fair = 0.0
  for i, turn in turns {
    invariant evened.size == i and evened.all(is_honored)
    invariant if i == 0 { start == 0 } else { start == evened[i - 1].span.end }
    invariant if i > 0 {
      evened[0].span.start == 0 and earliest[i - 1] <= start <= latest[i - 1]
    }

    invariant every j in 1..i { evened[j].span.start == evened[j - 1].span.end }

    fair += F64(turn.need) * fair_pace(turns, earliest, latest, i, fair)
    end = if turn.is_exact {
      start + turn.need
    } else {
      fair.round().to_int_clamped(max(start + turn.need, earliest[i]), latest[i])
    }

    evened.push(Turn { ..turn, span: Span { start, end } })
    start = end
  }

  evened
}

// Takes a schedule in which the turns at these positions are equally long, and makes them exact.
// They get the smallest of their shares, rounded down, or as near to that as a schedule allows.
pub fn equalize(turns: [Turn], equal: [Size], slot: Int) -> List<Turn> {
  require is_schedule(turns, slot)

  first = equal.first() else return turns
  shares = fair_shares(turns, slot)
  share = equal.map(at => shares[at]).min() else panic("there's a first")
  frames = nearest_passing(turns[first].span.frames(), share, it => {
    is_schedule(with_exact(turns, equal, it, slot), slot)
  })

  with_exact(turns, equal, frames, slot)
}

fn fair_shares(turns: [Turn], slot: Int) -> List<Int> {
  (earliest, latest) = (earliest_ends(turns, slot), latest_ends(turns, slot))
  var shares = List<Int>(), fair = 0.0
  for i, turn in turns {
    share = F64(turn.need) * fair_pace(turns, earliest, latest, i, fair)

    // A share that's really whole may have come out a hair under.
    shares.push((share + 1.0e-7).floor().to_int_clamped(turn.need, slot))
    fair += share
  }

  shares
}

// Makes some turns last exactly this long, and ends each of the others as early as it can. If that
// isn't a schedule, there's none.
fn with_exact(turns: [Turn], exact: [Size], frames: Int, slot: Int) -> List<Turn> {
  var changed: List<Turn> = turns, start = 0
  for at in exact {
    changed[at] = Turn { ..turns[at], need: frames, is_exact: true }
  }

  earliest = earliest_ends(changed, slot)
  for i, edit turn in changed {
    end = if turn.is_exact { start + turn.need } else { max(start + turn.need, earliest[i]) }
    turn.span = Span { start, end }
    start = end
  }

  changed
}

// A turn can't end before the next one's stage is clear, and the last has to reach the slot's end.
// An exact turn can't wait, so the one before it has to.
fn earliest_ends(turns: [Turn], slot: Int) -> List<Int> {
  require not turns.is_empty()
  claim result.size == turns.size and result[turns.size - 1] == slot
  claim if is_schedule(turns, slot) {
    every i, turn in turns { result[i] <= turn.span.end }
  }

  claim every i in 1..turns.size {
    turns[i].clear.start <= result[i - 1]
      and (not turns[i].is_exact or result[i] <= result[i - 1] + turns[i].need)
  }

  var earliest = List.filled(turns.size, slot)
  for i in reverse 0..turns.size - 1 {
    next = turns[i + 1]
    earliest[i] = if next.is_exact {
      max(next.clear.start, earliest[i + 1] - next.need)
    } else {
      next.clear.start
    }
  }

  earliest
}

// The latest that each turn can end, and leave enough time for those after it.
fn latest_ends(turns: [Turn], slot: Int) -> List<Int> {
  require is_schedule(turns, slot)
  claim result.size == turns.size and result[turns.size - 1] == slot
  claim every i, turn in turns { turn.span.end <= result[i] <= turn.clear.end }
  claim every i in 1..turns.size { result[i - 1] + turns[i].need <= result[i] }

  var latest = List.filled(turns.size, slot)
  for i in reverse 0..turns.size - 1 {
    latest[i] = min(turns[i].clear.end, latest[i + 1] - turns[i + 1].need)
  }

  latest
}

// How many times its need the turn `next` should get. Each cut ahead allows a range of paces. One
// pace is kept for as many cuts as it can meet, and bends toward the first that it can't.
fn fair_pace(turns: [Turn], earliest: [Int], latest: [Int], next: Size, start: F64) -> F64 {
  if turns[next].is_exact { return 1.0 }
  var least = 0.0, most = F64(latest[next]) - start, need = 0, exact = 0
  for i in next..turns.size {
    if turns[i].is_exact {
      exact += turns[i].need
      continue
    }

    need += turns[i].need
    low = (F64(earliest[i] - exact) - start) / F64(need)
    high = (F64(latest[i] - exact) - start) / F64(need)
    if low > most { return most }
    if high < least { return least }
    (least, most) = (max(least, low), min(most, high))
  }

  least
}
