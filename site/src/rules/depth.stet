// The caption area is as deep as the captions in the slot need, so another slot may have another.
import ./job { Caption, depth_on_arrival }
import ./screen { CaptionLines }
import ./stage { forever }

// Each slot from `shortest` to `longest` has an area of this many lines.
pub data Depth { lines: CaptionLines, shortest: Int = 1, longest: Int = forever - 1 }

// They're in order of their slots. No more captions may be stacked than an area can hold.
pub fn depths(captions: [Caption], asked: CaptionLines) -> List<Depth> {
  var found = List<Depth>(), depth = Depth { lines: asked }, up = List<Caption>()
  for caption in captions.sorted_by(it => it.start) {
    up.retain(other => other.end > caption.start)
    up.push(caption)
    lines = up.map(it => depth_on_arrival(up, it)).max() else panic("one is up")
    if lines <= depth.lines { continue }
    if caption.start >= depth.shortest { found.push(Depth { ..depth, longest: caption.start }) }
    depth = Depth { lines, shortest: max(caption.start, 0) + 1 }
  }

  found + [depth]
}
