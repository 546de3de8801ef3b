// Finds a sequence of pieces that has every credit, fills the slot, keeps the terms, and steps
// around the captions.
//
// For each break between two credits, it works out every time at which the credits before that
// break could have finished. The times for the last break are then all the slots that can be
// filled, so a refusal can say exactly how far off the next one is. If some cards have equal time,
// that's done again for each range of lengths that's tried for them.
import ./cue { Span }
import ./lengths { Lengths, nearest_passing }
import ./moments { Moments }
import ./pieces { Piece }
import ./stage { Stage, forever }
import ./timing { Turn }

// The pieces are for the credits from `first` up to `end`. They begin at the frame `start`, and
// have to be over by the frame `latest`.
pub type Search {
  pieces: List<Piece>,
  pub readonly stages: Frozen<List<Stage>>,
  first: Size = 0,
  end: Size,
  start: Int = 0,
  latest: Int,
}

// The pieces go in order of their ends. Those that are always clear come first, since they usually
// leave the others little to add.
pub fn Search.new(
  take pieces: List<Piece>,
  take stages: List<Stage>,
  end: Size,
  latest: Int,
) -> Search {
  pieces.sort_by(piece => (piece.sheet.end(), piece.stage))
  Search { pieces, stages: Frozen.of(stages), end, latest }
}

// The same search, with another start for the block that begins at this credit.
pub fn Search.with_start(take self, credit: Int, start: Int) -> Search {
  for edit piece in @pieces {
    if piece.sheet.first == credit { piece.starts_at = start }
  }

  self
}

pub data Step { piece: Piece, turn: Turn }

// The times for each break that has any, by the position of the credit after it.
type Finishes = Map<Int, Moments>

// A pace is the percentage of its need that every piece is given, unless it's exact.
const bare_pace = 100

fn at_pace(need: Int, pace: Int) -> Int { (need * pace).ceil_div(100) }

// Here and below, `equal` has the lengths that the equal cards may take, or is none if there are no
// such cards.
fn lengths_of(piece: Piece, pace: Int, equal: Lengths?) -> Lengths {
  match piece.need.sharing {
    :flexible => Lengths { least: at_pace(piece.need.frames, pace), most: forever }
    :exact => Lengths.only(piece.need.frames)
    :equal => equal else panic("a search with an equal card has lengths for it")
  }
}

fn Search.equal_need(self) -> Int? {
  @pieces.first_where(piece => piece.need.sharing is :equal)?.need.frames
}

// The lengths that are worth trying for the equal cards. Once one of them outlasts the captions,
// the starts and the time that's asked about, a longer one only finishes later.
fn Search.equal_lengths(self, time: Int) -> Lengths? {
  least = try @equal_need()
  var most = max(least, time)
  for stage in @stages[..] { most = max(most, stage.clear[stage.clear.size - 1].start) }
  for piece in @pieces {
    if piece.starts_at is some(start) { most = max(most, start) }
  }

  Lengths { least, most }
}

// The least that the finishes can cost, with whichever length is best for any equal cards.
fn Search.least_cost(self, time: Int, cost_of: fn(Finishes) -> Int?) -> Int? {
  range = @equal_lengths(time) else return cost_of(@finishes(bare_pace, none))
  range.cheapest(equal => cost_of(@finishes(bare_pace, equal)))?.cost
}

// The first time, from this one on, at which the credits before a break can have finished.
pub fn Search.first_finish(self, credits: Int, from: Int) -> Int? {
  @least_cost(from, finishes => finishes.get(credits)?.first_from(from))
}

pub fn Search.first_slot_from(self, slot: Int) -> Int? { @first_finish(@end, slot) }

pub fn Search.last_slot_until(self, slot: Int) -> Int? {
  shorter_by = @least_cost(slot, finishes => slot - (try finishes.get(@end)?.last_until(slot)))
  slot - (try shorter_by)
}

// The furthest break, up to this one, that any route gets to.
pub fn Search.furthest_break(self, credits: Int) -> Int {
  left_over = @least_cost(0, finishes => {
    finishes.keys().map(it => credits - it).filter(left => left >= 0).min()
  })

  credits - (left_over else panic("it gets to the first"))
}

// How long after its earliest start it's still worth ending a piece.
//
// A card's fallback can start whenever the card could. Its cards are always clear and can stretch,
// so they can finish the list at every time once they've had their needs. A card that ends later
// than that, with some of the list still to come, can only finish it at one of those times. So
// skipping such ends loses no time at the end of a block, and therefore no slot.
fn worthwhile_frames(piece: Piece, pace: Int) -> Int {
  need = piece.fallback_need else return forever

  // This mustn't be less than the fallback takes. `at_pace` rounds up each of its cards, and those
  // can come to more than their total would. Rounding up the pace instead covers them all.
  need * pace.ceil_div(100)
}

// Each break between blocks gets all of its times. One within a block only gets those that are
// worthwhile, unless it's asked for every time.
fn Search.finishes(self, pace: Int, equal: Lengths?, every_time: Bool = false) -> Finishes {
  var finishes: Finishes = Map(), ends = Moments()
  finishes[@first] = Moments.only(@start)
  for i, piece in @pieces {
    if finishes.get(piece.sheet.first) is some(starts) {
      lengths = lengths_of(piece, pace, equal)
      within = if every_time { forever } else { worthwhile_frames(piece, pace) }
      match piece.starts_at {
        none => @add_ends(edit ends, piece, starts, lengths, within)
        some(start) => if starts.has(start) {
          @add_ends(edit ends, piece, Moments.only(start), lengths, within)
        }
      }
    }

    is_last_for_break = i + 1 == @pieces.size or @pieces[i + 1].sheet.end() != piece.sheet.end()
    if is_last_for_break and not ends.spans.is_empty() {
      finishes[piece.sheet.end()] = replace(edit ends, Moments())
    }
  }

  finishes
}

// Adds the times at which a piece can end, at least those `within` so many frames of its earliest
// start. It can only be up while its stage stays clear.
fn Search.add_ends(
  self,
  edit ends: Moments,
  piece: Piece,
  starts: Moments,
  lengths: Lengths,
  within: Int,
) {
  var limit = min(starts.spans[0].start + within, @latest)
  if ends.spans.last() is some(known) and known.end > @latest {
    limit = min(limit, known.start - 1)
  }

  soonest = starts.spans[0].start + lengths.least
  if soonest > limit { return }

  gaps = @stages[piece.stage].clear
  var next = gaps.partition_point(gap => gap.end < soonest)
  for span in starts.spans {
    if span.start + lengths.least > limit { return }
    while gaps[next].end < span.start + lengths.least { next += 1 }
    for at in next..gaps.size {
      gap = gaps[at]
      first = max(span.start, gap.start) + lengths.least
      if gap.start >= span.end or first > limit { break }
      last = min(span.end - 1 + lengths.most, min(gap.end, @latest))
      if first <= last { ends.add(Span { start: first, end: last + 1 }) }
    }
  }
}

// A route that ends at the latest frame, if there is one. From each start to the next, it gives the
// most hurried piece the most time.
pub fn Search.best_route(self) -> List<Step>? {
  if @first_slot_from(@latest) is none { return none }
  stretches = @stretches()
  equal = @best_equal_length(stretches)
  stretches.flat_map(it => it.route(it.best_pace(pace => it.can_fill(pace, equal)), equal))
}

// Divides the search at each start, so that being hurried on one side doesn't hurry the other.
fn Search.stretches(self) -> List<Search> {
  var found = List<Search>(), from = 0
  for i in 1..=@pieces.size {
    first = @pieces[from].sheet.first
    next: read Piece? = @pieces.get(i)
    latest = (if next is some(piece) { piece.starts_at } else { some(@latest) }) else continue
    end = next?.sheet.first else @end
    if end == first { continue }
    start = @pieces[from].starts_at else @start
    found.push(Search { pieces: @pieces[from..i], stages: @stages, first, end, start, latest })
    from = i
  }

  found
}

fn Search.can_fill(self, pace: Int, equal: Lengths?) -> Bool {
  @finishes(pace, equal).get(@end)?.has(@latest) == true
}

fn Search.best_pace(self, is_possible: fn(Int) -> Bool) -> Int {
  least_need = @pieces.map(piece => piece.need.frames).min() else panic("it has a route")
  nearest_passing(bare_pace, (@latest - @start) * 100 / least_need, is_possible)
}

// A length for the equal cards that gives the most hurried piece among them the most time.
fn Search.best_equal_length(self, stretches: [Search]) -> Lengths? {
  need = try @equal_need()
  shared = stretches.filter(stretch => stretch.equal_need() is not none)
  var frames = @equal_length_from(need, bare_pace, shared) else panic("it has a route")
  _ = @best_pace(pace => {
    // A length that was too short at a lower pace is too short at this one.
    frames = @equal_length_from(max(frames, at_pace(need, pace)), pace, shared) else return false
    true
  })

  Lengths.only(frames)
}

fn Search.equal_length_from(self, least: Int, pace: Int, stretches: [Search]) -> Int? {
  if least > @latest { return none }
  best = Lengths { least, most: @latest }.cheapest(equal => {
    if stretches.all(it => it.can_fill(pace, equal)) { some(0) } else { none }
  })

  best?.frames
}

// Works back from the end. Where there's a choice, it takes the piece with the most names. It asks
// for every time, since skipping a card's later ends would take away some of those choices.
fn Search.route(self, pace: Int, equal: Lengths?) -> List<Step> {
  finishes = @finishes(pace, equal, every_time: true)
  var steps = List<Step>(), left = @end, end = @latest
  while left > @first {
    step = @step_ending(left, end, finishes, pace, equal)
    (left, end) = (step.piece.sheet.first, step.turn.span.start)
    steps.push(step)
  }

  steps.reversed()
}

// A step that finishes the first `credits` credits at the time `end`, and begins as late as it can.
fn Search.step_ending(
  self,
  credits: Size,
  end: Int,
  finishes: Finishes,
  pace: Int,
  equal: Lengths?,
) -> Step {
  from = @pieces.partition_point(piece => piece.sheet.end() < credits)
  to = @pieces.partition_point(piece => piece.sheet.end() <= credits)
  for piece in @pieces[from..to].sorted_by(it => it.sheet.first) {
    lengths = lengths_of(piece, pace, equal)
    start = finishes.get(piece.sheet.first)?.last_until(end - lengths.least) else continue
    span = Span { start, end }
    if span.frames() > lengths.most { continue }
    gap = @stages[piece.stage].clear_around(span) else continue

    // Keeping each turn within its stretch is what keeps the starts as frames are shared out.
    clear = Span { start: max(gap.start, @start), end: min(gap.end, @latest) }
    turn = Turn { need: piece.need.frames, is_exact: piece.need.sharing is :exact, clear, span }
    return Step { piece, turn }
  }

  panic("a time that can be reached has a piece that reaches it")
}
