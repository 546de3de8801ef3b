// Finds a sequence of pieces that has every credit, fills the slot, and steps around the captions.
//
// For each break between two credits, it works out every time at which the credits before that
// break could have finished. The times for the last break are then all the slots that can be
// filled, so a refusal can say exactly how far off the next one is.
import ./cue { Span }
import ./moments { Moments }
import ./pieces { Piece }
import ./stage { Stage }
import ./timing { Turn }

// `count` is the number of credits, and no slot that's over `longest` is looked for.
pub data Search { pieces: List<Piece>, stages: List<Stage>, count: Size, longest: Int }

pub data Step { piece: Piece, turn: Turn }

// A pace is the percentage of its need that every piece is given.
const bare_pace = 100

fn frames_at(piece: Piece, pace: Int) -> Int { (piece.need * pace).ceil_div(100) }

pub fn Search.first_slot_from(self, slot: Int) -> Int? {
  @finishes(bare_pace)[@count].first_from(slot)
}

fn Search.finishes(self, pace: Int) -> List<Moments> {
  var finishes = List.filled(@count + 1, Moments())
  finishes[0].add(Span { start: 0, end: 1 })
  for piece in @pieces {
    for clear in @stages[piece.stage].clear {
      start = finishes[piece.sheet.first].first_from(clear.start) else break
      end = start + frames_at(piece, pace)

      // A piece can be held for as long as its stage stays clear.
      if end <= min(clear.end, @longest) {
        finishes[piece.sheet.end()].add(Span { start: end, end: min(clear.end, @longest) + 1 })
      }
    }
  }

  finishes
}

// The route that gives its most hurried piece the most time. It's none if the slot can't be filled.
pub fn Search.best_route(self, slot: Int) -> List<Step>? {
  if @first_slot_from(slot) != slot { return none }
  var pace = bare_pace, too_slow = slot * 100 / (try @pieces.map(piece => piece.need).min()) + 1
  while too_slow - pace > 1 {
    middle = (pace + too_slow) / 2
    if @finishes(middle)[@count].has(slot) { pace = middle } else { too_slow = middle }
  }

  @route(slot, pace)
}

// Works back from the end of the slot. Where there's a choice, it takes the piece with the most
// names, which comes first in the list.
fn Search.route(self, slot: Int, pace: Int) -> List<Step> {
  finishes = @finishes(pace)
  var steps = List<Step>(), left = @count, end = slot
  while left > 0 {
    step = @step_ending(left, end, finishes, pace)
    (left, end) = (step.piece.sheet.first, step.turn.span.start)
    steps.push(step)
  }

  steps.reversed()
}

// A step that finishes the first `credits` credits at the time `end`, and begins as late as it can.
fn Search.step_ending(self, credits: Size, end: Int, finishes: [Moments], pace: Int) -> Step {
  for piece in @pieces {
    if piece.sheet.end() != credits { continue }
    start = finishes[piece.sheet.first].last_until(end - frames_at(piece, pace)) else continue
    span = Span { start, end }
    clear = @stages[piece.stage].clear_around(span) else continue
    return Step { piece, turn: Turn { need: piece.need, clear, span } }
  }

  panic("a time that can be reached has a piece that reaches it")
}
