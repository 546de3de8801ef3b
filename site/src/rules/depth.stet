// How many lines deep the caption area is. It's as deep as the captions in the slot need, so
// another slot may have another depth.
import ./job { Caption, Frames }
import ./screen { CaptionLines, Edge }
import ./stage { forever }

// How many lines a caption shows at this edge and frame. One with no words yet has a line too.
pub fn depth_of(caption: Caption, edge: Edge, frame: Int) -> Size {
  claim result == shown_lines(caption, edge, frame)

  is_shown = caption.edge == edge and caption.first_shown() <= frame < caption.end
  if is_shown { max(caption.lines.size, 1) } else { 0 }
}

spec fn shown_lines(caption: Caption, edge: Edge, frame: Int) -> Int {
  claim result >= 0

  has_come = caption.start < frame or (caption.start == frame and not caption.waits_a_frame)
  if caption.edge != edge or not has_come or caption.end <= frame { return 0 }
  if caption.lines.is_empty() { 1 } else { caption.lines.size }
}

// Captions that are shown together at one edge are stacked.
pub spec fn stacked_lines(captions: [Caption], edge: Edge, frame: Int) -> Int {
  captions.sum(caption => shown_lines(caption, edge, frame))
}

// Whether this many lines are enough for the captions at every frame of the slot.
pub spec fn is_deep_enough(lines: Int, captions: [Caption], slot: Int) -> Bool {
  every frame in 0..slot {
    every edge: Edge { stacked_lines(captions, edge, frame) <= lines }
  }
}

// How many lines are stacked at a caption's edge as it comes in. A stack only grows then, so those
// are the frames to look at. Captions that start later are left to answer for themselves.
fn depth_on_arrival(captions: [Caption], caption: Caption) -> Int {
  claim result == captions.sum(other => lines_met(caption, other))
  claim result <= stacked_lines(captions, caption.edge, arrival(caption))

  frame = max(caption.first_shown(), 0)
  var lines = 0
  for i, other in captions {
    invariant lines == captions[..i].sum(it => lines_met(caption, it))

    if other.start <= max(caption.start, 0) { lines += depth_of(other, caption.edge, frame) }
  }

  lines
}

// The first frame of the credits that could show a caption's words.
spec fn arrival(caption: Caption) -> Int {
  max(caption.start + if caption.waits_a_frame { 1 } else { 0 }, 0)
}

spec fn lines_met(caption: Caption, other: Caption) -> Int {
  if other.start > max(caption.start, 0) { return 0 }
  shown_lines(other, caption.edge, arrival(caption))
}

// No area could hold the stack as the caption at this position comes in.
pub data TooManyLines { caption: Size }

// The caption area is as deep as the operator asked, or as the captions in the slot need. A later
// stack that no area could hold is a mistake all the same, so that a longer slot can be offered.
pub fn lines_to_reserve(asked: CaptionLines, captions: [Caption], slot: Frames) -> CaptionLines {
  claim if succeeds { result >= asked and is_deep_enough(result, captions, slot) }

  claim if succeeds and result > asked { is_ever_full(result, captions, slot) }

  var most = asked
  for i, caption in captions {
    // The area is deep enough as each of the captions so far comes in.
    invariant most >= asked and fits_on_arrival(most, captions, slot, i)

    lines = CaptionLines.of(max(most, depth_on_arrival(captions, caption)))
      else fail TooManyLines { caption: i }

    if caption.start < slot { most = lines }
  }

  prove every frame in 0..slot {
    every edge: Edge { stacked_lines(captions, edge, frame) <= most }
  } by {
    // Each edge has a stack of its own.
    arrivals_suffice(most, captions, slot, :top, frame)
    arrivals_suffice(most, captions, slot, :bottom, frame)
  }

  most
}

// A caption that touches the slot's last frame may not show its words until the next.
pub spec fn is_ever_full(lines: Int, captions: [Caption], slot: Int) -> Bool {
  any frame in 0..=slot {
    any edge: Edge { stacked_lines(captions, edge, frame) >= lines }
  }
}

// Whether the stack fits in `lines` as each of the first `count` captions comes in, if it touches
// the slot.
spec fn fits_on_arrival(lines: Int, captions: [Caption], slot: Int, count: Int) -> Bool {
  every i, caption in captions {
    i >= count or caption.start >= slot or captions.sum(other => lines_met(caption, other)) <= lines
  }
}

proof fn arrivals_suffice(
  lines: CaptionLines,
  captions: [Caption],
  slot: Int,
  edge: Edge,
  frame: Int,
) {
  require 0 <= frame < slot and fits_on_arrival(lines, captions, slot, captions.size)
  claim stacked_lines(captions, edge, frame) <= lines

  // The last caption to start, of those that come in at this frame, has met the whole stack.
  spec arriving = captions.filter(it => it.edge == edge and arrival(it) == frame)
  if arriving.max_by(caption => caption.start) is some(last) {
    prove every other in captions { shown_lines(other, edge, frame) == lines_met(last, other) }
    return
  }

  // No caption comes in at this frame, so the stack is no deeper than it was at the one before.
  if frame > 0 { arrivals_suffice(lines, captions, slot, edge, frame - 1) }
}

// Each slot from `shortest` to `longest` has an area of this many lines.
pub data Depth { lines: CaptionLines, shortest: Int = 1, longest: Int = forever - 1 }

// They're in order of their slots. No more captions may be stacked than an area can hold.
pub fn depths(captions: [Caption], asked: CaptionLines) -> List<Depth> {
  var found = List<Depth>(), depth = Depth { lines: asked }, up = List<Caption>()
  for caption in captions.sorted_by(it => it.start) {
    up.retain(other => other.end > caption.start)
    up.push(caption)
    lines = up.map(it => depth_on_arrival(up, it)).max() else panic("one is up")
    if lines <= depth.lines { continue }
    if caption.start >= depth.shortest { found.push(Depth { ..depth, longest: caption.start }) }
    depth = Depth { lines, shortest: max(caption.start, 0) + 1 }
  }

  found + [depth]
}
