// Reads a project's typed values, and makes a job of them or says what's wrong.
import unicode/wrapping
import ./job {
  Caption, Frames, Job, Speed, arrival, depth_on_arrival, is_deep_enough, lines_met, shown_lines,
  stacked_lines,
}
import ./project { Project, TypedCaption, lines_in, typed_credits }
import ./screen { CaptionLines, Edge }
import ./timecode { Rate }
import ./typed_time

const caption_line_length = 42

// A block or a caption is known by its id.
pub type Place = slot | start | minimum | speed | block(Int) | caption(Int)

pub data Mistake { place: Place, message: Text }

pub fn job_of(project: Project) -> Job {
  claim if succeeds { is_as_typed(result, project) }
  claim if succeeds {
    is_deep_enough(result.caption_lines, result.captions, result.slot)
  }

  // The area is only deeper than was asked if it's full at some time before the credits have gone.
  claim if succeeds and result.caption_lines > project.caption_lines {
    is_ever_full(result.caption_lines, result.captions, result.slot)
  }

  origin = origin_of(project)
  captions = captions_of(project, origin)
  slot = slot_of(project)
  Job {
    credits: project.credits(),
    rate: project.rate,
    origin,
    slot,
    minimum: minimum_of(project),
    speed: speed_of(project),
    captions: captions.filter(caption => caption.end > 0),
    caption_lines: lines_to_reserve(project, captions, slot),
    departments_share: project.departments_share,
  }
}

// The job has every name that was typed, in order, every caption that isn't over before the credits
// start, and the typed settings, with each time rounded the safe way.
pub spec fn is_as_typed(job: Job, project: Project) -> Bool {
  rate = project.rate
  job.credits == typed_credits(project.blocks)
    and (every typed in project.captions { has_times(typed, rate) })
    and job.captions == typed_captions(project, job.origin).filter(caption => caption.end > 0)
    and job.rate == rate
    and typed_time.read(project.start, rate, :down) == job.origin
    and typed_time.read(project.slot, rate, :down) == job.slot
    and typed_time.read(project.minimum, rate, :up) == job.minimum
    and project.speed.trim().to_int() == job.speed
    and job.caption_lines >= project.caption_lines
    and job.departments_share == project.departments_share
}

// A caption whose times can't be read is never just left out.
spec fn has_times(typed: TypedCaption, rate: Rate) -> Bool {
  start = typed_time.read(typed.start, rate, :down) else return false
  end = typed_time.read(typed.end, rate, :up) else return false
  start < end
}

spec fn typed_captions(project: Project, origin: Int) -> [Caption] {
  project.captions.map(typed => typed_caption(typed, project.rate, origin))
}

spec fn typed_caption(typed: TypedCaption, rate: Rate, origin: Int) -> Caption {
  first = typed_time.read(typed.start, rate, :down) else 0
  first_whole = typed_time.read(typed.start, rate, :up)
  end = typed_time.read(typed.end, rate, :up) else 0
  Caption {
    start: Int.of(first - origin) else 0,
    end: Int.of(end - origin) else 0,
    edge: typed.edge,
    lines: lines_of(typed.text),
    waits_a_frame: first_whole != first and end - first > 1,
  }
}

pub fn origin_of(project: Project) -> Int {
  typed_time.read(project.start, project.rate, :down)
    else fail Mistake { place: :start, message: not_a_time("The start", project.rate) }
}

// A slot is rounded down, so that the credits never overrun it.
pub fn slot_of(project: Project) -> Frames {
  frames = typed_time.read(project.slot, project.rate, :down)
    else fail Mistake { place: :slot, message: not_a_time("The slot", project.rate) }
  Frames.of(frames)
    else fail Mistake { place: :slot, message: "The slot needs at least one frame." }
}

// A minimum is rounded up, so that nobody gets less than it.
pub fn minimum_of(project: Project) -> Frames {
  frames = typed_time.read(project.minimum, project.rate, :up)
    else fail Mistake { place: :minimum, message: not_a_time("The minimum", project.rate) }
  Frames.of(frames) else fail Mistake { place: :minimum, message: "The minimum can't be zero." }
}

pub fn speed_of(project: Project) -> Speed {
  speed = project.speed.trim().to_int() else 0
  if 1 <= speed <= 9999 { return speed }
  fail Mistake { place: :speed, message: "The reading speed is a whole number from 1 to 9999." }
}

fn captions_of(project: Project, origin: Int) -> List<Caption> {
  claim if succeeds { result == typed_captions(project, origin) }
  claim if succeeds {
    every typed in project.captions { has_times(typed, project.rate) }
  }

  project.captions.map(typed => caption_of(typed, project.rate, origin))
}

// A caption is rounded outward, so that it has every frame that it touches.
pub fn caption_of(typed: TypedCaption, rate: Rate, origin: Int) -> Caption {
  claim if succeeds {
    has_times(typed, rate) and result == typed_caption(typed, rate, origin)
  }

  place = Place.caption(typed.id)
  start = typed_time.read(typed.start, rate, :down)
    else fail Mistake { place, message: not_a_time("A caption's in time", rate) }
  end = typed_time.read(typed.end, rate, :up)
    else fail Mistake { place, message: not_a_time("A caption's out time", rate) }
  if end <= start {
    fail Mistake { place, message: "A caption has to go out after it comes in." }
  }

  // One that's shorter than a frame doesn't wait, or it would never be seen.
  waits_a_frame = start + 1 < end and typed_time.read(typed.start, rate, :up) != start
  Caption {
    start: start - origin,
    end: end - origin,
    edge: typed.edge,
    lines: lines_of(typed.text),
    waits_a_frame,
  }
}

// Breaks a caption's text into the lines that it has on screen.
fn lines_of(text: Str) -> List<Text> {
  lines_in(text)
    .filter(line => not line.is_blank())
    .flat_map(
      line => wrapping.at_spaces(
        line.trim(),
        F64(caption_line_length),
        word => F64(word.char_count()),
      )
    )
    .flat_map(cut_to_length)
}

// Some languages have no spaces to break at.
fn cut_to_length(line: Str) -> List<Text> {
  var parts = List<Text>(), count = 0
  for c in line.chars {
    if count % caption_line_length == 0 { parts.push("") }
    parts[parts.size - 1].push_char(c)
    count += 1
  }

  parts
}

// The caption area is as deep as the operator asked, or as the captions in the slot need. A later
// stack that no area could hold is a mistake all the same, so that a longer slot can be offered.
fn lines_to_reserve(project: Project, captions: [Caption], slot: Frames) -> CaptionLines {
  claim if succeeds {
    result >= project.caption_lines and is_deep_enough(result, captions, slot)
  }

  claim if succeeds and result > project.caption_lines { is_ever_full(result, captions, slot) }

  var most = project.caption_lines
  for i, caption in captions {
    // The area is deep enough as each of the captions so far comes in.
    invariant most >= project.caption_lines and fits_on_arrival(most, captions, slot, i)

    if caption.end <= 0 { continue }
    lines = CaptionLines.of(max(most, depth_on_arrival(captions, caption))) else fail Mistake {
      place: :caption(project.captions[i].id),
      message: "At most {screen.most_caption_lines} lines of captions can be up at once.",
    }

    if caption.start < slot { most = lines }
  }

  prove every frame in 0..slot {
    every edge: Edge { stacked_lines(captions, edge, frame) <= most }
  } by {
    // Each edge has a stack of its own.
    arrivals_suffice(most, captions, slot, :top, frame)
    arrivals_suffice(most, captions, slot, :bottom, frame)
  }

  most
}

// A caption that touches the slot's last frame may not show its words until the next.
spec fn is_ever_full(lines: Int, captions: [Caption], slot: Int) -> Bool {
  any frame in 0..=slot {
    any edge: Edge { stacked_lines(captions, edge, frame) >= lines }
  }
}

// Whether the stack fits in `lines` as each of the first `count` captions comes in, if it touches
// the slot.
spec fn fits_on_arrival(lines: Int, captions: [Caption], slot: Int, count: Int) -> Bool {
  every i, caption in captions {
    i >= count
      or caption.end <= 0
      or caption.start >= slot
      or captions.sum(other => lines_met(caption, other)) <= lines
  }
}

proof fn arrivals_suffice(
  lines: CaptionLines,
  captions: [Caption],
  slot: Int,
  edge: Edge,
  frame: Int,
) {
  require 0 <= frame < slot and fits_on_arrival(lines, captions, slot, captions.size)
  claim stacked_lines(captions, edge, frame) <= lines

  // The last caption to start, of those that come in at this frame, has met the whole stack.
  spec arriving = captions.filter(it => it.edge == edge and it.end > 0 and arrival(it) == frame)
  if arriving.max_by(caption => caption.start) is some(last) {
    prove every other in captions { shown_lines(other, edge, frame) == lines_met(last, other) }
    return
  }

  // No caption comes in at this frame, so the stack is no deeper than it was at the one before.
  if frame > 0 { arrivals_suffice(lines, captions, slot, edge, frame - 1) }
}

// A caption that's over before the credits start has no bearing on them.
pub fn is_over(typed: TypedCaption, rate: Rate, origin: Int) -> Bool {
  caption = caption_of(typed, rate, origin) catch _ { return false }
  caption.end <= 0
}

fn not_a_time(what: Str, rate: Rate) -> Text {
  "{what} isn't a time at {rate.label} fps. Try 12.5, 1:30, {rate.timecode_text(312)} or 312f."
}
