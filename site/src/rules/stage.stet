// The parts of the picture that credits can use, and when captions leave each of them clear.
import ./cue { Span }
import ./job { Caption }
import ./screen { Band, CaptionLines }

// This stands for the end of a span that has none. It's later than any time that can be typed, and
// than any time that a browser's worth of names could need.
pub const forever = 1 << 48

// `clear` has the spans in which no caption covers the band. They're in order, and don't touch.
pub data Stage { band: Band, clear: List<Span> }

// The clear span that has all of this one, if any does.
pub fn Stage.clear_around(self, span: Span) -> Span? {
  @clear.first_where(clear => clear.start <= span.start and span.end <= clear.end)
}

// The stages that are worth trying, from the smallest, which is always clear, to the whole safe
// area.
pub fn stages(all_captions: [Caption], lines: CaptionLines) -> List<Stage> {
  captions = all_captions.filter(caption => caption.end > 0).sorted_by(caption => caption.start)
  var tops: List<Int> = [screen.safe_top], bottoms: List<Int> = [screen.safe_bottom]
  if captions.any(caption => caption.edge is :top) {
    tops.insert(0, screen.caption_area(:top, lines).bottom)
  }

  if captions.any(caption => caption.edge is :bottom) {
    bottoms.insert(0, screen.caption_area(:bottom, lines).top)
  }

  var found = List<Stage>()
  for top in tops {
    for bottom in bottoms {
      band = Band { top, bottom }
      in_the_way = captions.filter(it => not band.misses(screen.caption_area(it.edge, lines)))
      found.push(Stage { band, clear: gaps_between(in_the_way) })
    }
  }

  found
}

// The captions are in order of their starts, and may overlap.
fn gaps_between(captions: [Caption]) -> List<Span> {
  var gaps = List<Span>(), start = 0
  for caption in captions {
    if caption.start > start { gaps.push(Span { start, end: caption.start }) }
    start = max(start, caption.end)
  }

  gaps.push(Span { start, end: forever })
  gaps
}
