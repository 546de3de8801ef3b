// How a caption's words are broken into lines, and where those go in the picture.
import unicode
import unicode/wrapping
import ./characters { has_no_break_space, is_direction_mark, split_at_line_breaks }
import ./depth { depth_of, is_deep_enough, stacked_lines }
import ./job { Job }
import ./plan { Plan }
import ./screen { Edge, LineLength, caption_line_height }

// Breaks a caption's words into the lines that it has on screen, of at most this many characters.
pub fn wrap(text: Str, most: LineLength) -> List<Text> {
  split_at_line_breaks(text).flat_map(line => wrap_line(line, most))
}

fn wrap_line(line: Str, most: LineLength) -> List<Text> {
  if unicode.split_where(line, is_direction_mark).all(it => it.is_blank()) {
    return if has_no_break_space(line) { ["\u{a0}"] } else { [] }
  }

  wrapping
    .at_spaces(with_marks_joined(line), F64(most), word => F64(length_of(word)))
    .flat_map(row => cut_to_length(row, most))
}

fn length_of(text: Str) -> Int {
  var length = 0
  for c in text.chars {
    if not is_direction_mark(c) { length += 1 }
  }

  length
}

// A mark that stood as a word of its own would bring a space with it.
fn with_marks_joined(line: Str) -> Text {
  var joined = "", has_words = false
  for word in line.words() {
    if length_of(word) > 0 {
      if has_words { joined.add(" ") }
      has_words = true
    }

    joined.add(word)
  }

  joined
}

// Some languages have no spaces to break at.
fn cut_to_length(line: Str, most: LineLength) -> List<Text> {
  var parts: List<Text> = [""], count = 0
  for c in line.chars {
    if not is_direction_mark(c) {
      if count > 0 and count % most == 0 { parts.push("") }
      count += 1
    }

    parts[parts.size - 1].push_char(c)
  }

  parts
}

pub data CaptionLine { text: Text, top: Int }

// The lines that are shown at one edge in this frame, from the top down.
pub fn lines_at(job: Job, edge: Edge, frame: Int) -> List<CaptionLine> {
  // No line is left out to make room, and they're stacked against the safe area's edge.
  claim result.size == stacked_lines(job.captions, edge, frame)
  claim every i, line in result {
    line.top == if edge is :top { 54 + 64 * i } else { 1026 - 64 * (result.size - i) }
  }

  var texts = List<Text>()
  for i, caption in job.captions {
    invariant texts.size == stacked_lines(job.captions[..i], edge, frame)

    if depth_of(caption, edge, frame) == 0 { continue }
    if caption.lines.is_empty() { texts.push("[caption]") } else { texts.extend(caption.lines) }
  }

  top = match edge {
    :top => screen.safe_top
    :bottom => screen.safe_bottom - texts.size * caption_line_height
  }

  List.filled_by(texts.size, i => CaptionLine {
    text: texts[i],
    top: top + i * caption_line_height,
  })
}

// The rule from a viewer's side, with no mention of an area: no text of the credits comes within 40
// pixels of a line of the captions.
pub proof fn credits_never_touch_captions(plan: Plan, edge: Edge, frame: Size) {
  require frame < plan.job.slot
    and is_deep_enough(plan.job.caption_lines, plan.job.captions, plan.job.slot)

  claim every label in plan.picture(frame) {
    every line in lines_at(plan.job, edge, frame) {
      label.top + label.style.height + 40 <= line.top or line.top + 64 + 40 <= label.top
    }
  }
}
