// Where the captions' words go in the picture.
import ./job { Job, is_deep_enough, stacked_lines }
import ./plan { Plan }
import ./screen { Edge, caption_line_height }

pub data CaptionLine { text: Text, top: Int }

// The lines that are shown at one edge in this frame, from the top down.
pub fn lines_at(job: Job, edge: Edge, frame: Int) -> List<CaptionLine> {
  // No line is left out to make room, and they're stacked against the safe area's edge.
  claim result.size == stacked_lines(job.captions, edge, frame)
  claim every i, line in result {
    line.top == if edge is :top { 54 + 64 * i } else { 1026 - 64 * (result.size - i) }
  }

  var texts = List<Text>()
  for i, caption in job.captions {
    invariant texts.size == stacked_lines(job.captions[..i], edge, frame)

    if caption.depth_at(edge, frame) == 0 { continue }
    if caption.lines.is_empty() { texts.push("[caption]") } else { texts.extend(caption.lines) }
  }

  top = match edge {
    :top => screen.safe_top
    :bottom => screen.safe_bottom - texts.size * caption_line_height
  }

  List.filled_by(texts.size, i => CaptionLine {
    text: texts[i],
    top: top + i * caption_line_height,
  })
}

// The rule from a viewer's side, with no mention of an area: no text of the credits comes within 40
// pixels of a line of the captions.
pub proof fn credits_never_touch_captions(plan: Plan, edge: Edge, frame: Size) {
  require frame < plan.job.slot
    and is_deep_enough(plan.job.caption_lines, plan.job.captions, plan.job.slot)

  claim every label in plan.picture(frame) {
    every line in lines_at(plan.job, edge, frame) {
      label.top + label.style.height + 40 <= line.top or line.top + 64 + 40 <= label.top
    }
  }
}
