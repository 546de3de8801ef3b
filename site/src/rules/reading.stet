// Reads a project's typed values, and makes a job of them or says what's wrong.
import ./caption_clock { CaptionClock, Timing }
import ./caption_text
import ./characters { is_visible }
import ./depth { is_deep_enough, is_ever_full }
import ./entries { DoubtfulLine, is_beyond_doubt, people_in, typed_credits }
import ./job { Caption, Credit, Frames, Hold, Job, Speed, Terms }
import ./project { Block, Project, TypedCaption }
import ./screen { CaptionLines }
import ./timecode { Rate }
import ./typed_time

// A block or a caption is known by its id.
pub type Place =
  | slot
  | start
  | minimum
  | speed
  | card_fade
  | caption_time
  | caption_timecode
  | block(Int)
  | hold(Int)
  | block_start(Int)
  | caption(Int)

pub data Mistake { place: Place, message: Text }

pub fn job_of(project: Project) -> Job {
  claim if succeeds { is_as_typed(result, project) }
  claim if succeeds {
    every credit in result.credits { is_visible(credit.name) }
  }

  claim if succeeds {
    is_deep_enough(result.caption_lines, result.captions, result.slot)
  }

  // The area is only deeper than was asked if it's full at some time before the credits have gone.
  claim if succeeds and result.caption_lines > project.caption_lines {
    is_ever_full(result.caption_lines, result.captions, result.slot)
  }

  clock = clock_of(project)
  to_come = project.captions.filter(typed => not is_over(typed, clock))
  captions = to_come.map(typed => caption_of(typed, clock))
  slot = slot_of(project)
  Job {
    credits: credits_of(project),
    terms: project.blocks.map(block => terms_of(block, clock)),
    rate: project.rate,
    origin: clock.origin,
    slot,
    minimum: minimum_of(project),
    speed: speed_of(project),
    card_fade: card_fade_of(project),
    captions,
    caption_lines: caption_lines_of(project, to_come, captions, slot),
    departments_share: project.departments_share,
  }
}

// The job has every name that was typed, in order and with no guess, each block's terms, every
// caption that isn't over before the credits start by the typed clock, and the typed settings, with
// each time rounded the safe way.
pub spec fn is_as_typed(job: Job, project: Project) -> Bool {
  rate = project.rate
  clock = typed_clock(project) else return false
  to_come = project.captions.filter(typed => not is_over(typed, clock))
  job.credits == typed_credits(project.blocks)
    and (every block in project.blocks { is_beyond_doubt(block) })
    and job.terms.size == project.blocks.size
    and (every i, terms in job.terms { are_terms_as_typed(terms, project.blocks[i], clock) })
    and job.captions.size == to_come.size
    and (every i, caption in job.captions { is_caption_as_typed(caption, to_come[i], clock) })
    and job.rate == rate
    and typed_time.read(project.start, rate, :down) == job.origin
    and typed_time.read(project.slot, rate, :down) == job.slot
    and typed_time.read(project.minimum, rate, :up) == job.minimum
    and project.speed.trim().to_int() == job.speed
    and typed_fade(project) == job.card_fade
    and job.caption_lines >= project.caption_lines
    and job.departments_share == project.departments_share
}

spec fn typed_fade(project: Project) -> Int? {
  if project.card_fade.is_blank() { return 0 }
  typed_time.read(project.card_fade, project.rate, :up)
}

spec fn typed_clock(project: Project) -> CaptionClock? {
  rate = project.rate
  some(:ms(mark_ms)) = typed_time.parse(project.caption_time, rate) else return none
  mark_frame = try typed_time.read_whole_frames(project.caption_timecode, rate)
  CaptionClock {
    rate,
    origin: try typed_time.read(project.start, rate, :down),
    mark_ms,
    mark_frame,
  }
}

spec fn typed_timing(typed: TypedCaption, clock: CaptionClock) -> Timing? {
  start = try typed_time.parse(typed.start, clock.rate)
  clock.timing(start, try typed_time.parse(typed.end, clock.rate))
}

spec fn is_caption_as_typed(caption: Caption, typed: TypedCaption, clock: CaptionClock) -> Bool {
  Caption { start, end, waits_a_frame, .. } = caption
  typed_timing(typed, clock) == Timing { start, end, waits_a_frame }
    and typed.position.edge == caption.edge
    and caption.lines == caption_text.wrap(typed.text, typed.line_length)
}

fn credits_of(project: Project) -> List<Credit> {
  claim if succeeds { result == typed_credits(project.blocks) }
  claim if succeeds {
    every credit in result { is_visible(credit.name) }
  }

  claim succeeds == every block in project.blocks { is_beyond_doubt(block) }

  for block in project.blocks {
    DoubtfulLine { line, doubt } = entries.first_doubt(block) else continue

    // On the page, a tab would pass for a space.
    quoted = line.replace("\t", "<tab>")
    fail Mistake { place: :block(block.id), message: "“{quoted}” {doubt.advice}" }
  }

  entries.credits_in(project.blocks)
}

// A block with no names is left out with its terms.
spec fn are_terms_as_typed(terms: Terms, block: Block, clock: CaptionClock) -> Bool {
  if people_in(block).is_empty() { return terms == Terms {} }
  typed = block.terms
  held = typed_time.read(typed.hold, clock.rate, :up)
  has_its_hold = match terms.hold {
    none => typed.hold.is_blank()
    some(:at_least(frames)) => typed.hold_kind == :at_least and held == frames
    some(:exactly(frames)) => typed.hold_kind == :exactly and held == frames
  }

  has_its_start = match terms.starts_at {
    none => typed.starts_at.is_blank()
    some(start) => typed_time.parse(typed.starts_at, clock.rate) is some(:frames(frame))
      and (clock.origin + start - frame) % clock.rate.day() == 0
      and 0 <= 2 * start <= clock.rate.day()
  }

  has_its_hold
    and has_its_start
    and terms.has_equal_time == (block.kind == :solo and typed.has_equal_time)
}

fn terms_of(block: Block, clock: CaptionClock) -> Terms {
  claim if succeeds { are_terms_as_typed(result, block, clock) }

  if people_in(block).is_empty() { return Terms {} }
  Terms {
    hold: hold_of(block, clock.rate),
    has_equal_time: block.has_equal_time(),
    starts_at: start_of(block, clock),
  }
}

// A hold is rounded up, as the minimum is.
fn hold_of(block: Block, rate: Rate) -> Hold? {
  if block.terms.hold.is_blank() { return none }
  (place, what) = (Place.hold(block.id), "The hold on “{block.title()}”")
  typed = typed_time.read(block.terms.hold, rate, :up)
    else fail Mistake { place, message: not_a_time(what, rate) }
  frames = Frames.of(typed) else fail Mistake { place, message: "{what} can't be zero." }
  match block.terms.hold_kind {
    :at_least => :at_least(frames)
    :exactly => :exactly(frames)
  }
}

// Seconds or a clock could as well mean a time into the credits, so neither is taken for a start.
fn start_of(block: Block, clock: CaptionClock) -> Int? {
  if block.terms.starts_at.is_blank() { return none }
  (place, rate) = (Place.block_start(block.id), clock.rate)
  origin = rate.timecode_text(clock.origin)
  some(:frames(frame)) = typed_time.parse(block.terms.starts_at, rate) else fail Mistake {
    place,
    message: "The start of “{block.title()}” isn't a timecode at {rate.label} fps. Write it like {origin}.",
  }

  start = clock.on_nearest_day(frame - clock.origin)
  if start >= 0 { return start }
  fail Mistake {
    place,
    message: "“{block.title()}” can't start before the credits do, at {origin}.",
  }
}

pub fn origin_of(project: Project) -> Int {
  typed_time.read(project.start, project.rate, :down)
    else fail Mistake { place: :start, message: not_a_time("The start", project.rate) }
}

// Neither of the two values is rounded, so that a caption's times are rounded only once.
pub fn clock_of(project: Project) -> CaptionClock {
  claim if succeeds { typed_clock(project) == result } else { typed_clock(project) is none }

  (rate, origin) = (project.rate, origin_of(project))
  some(:ms(mark_ms)) = typed_time.parse(project.caption_time, rate) else fail Mistake {
    place: :caption_time,
    message: "“Caption time” takes seconds or a clock. Try 0, 1:30 or 01:00:00,000.",
  }

  mark_frame = typed_time.read_whole_frames(project.caption_timecode, rate) else fail Mistake {
    place: :caption_timecode,
    message: "The captions' timecode isn't a frame at {rate.label} fps. Try 10:00:00:00.",
  }

  CaptionClock { rate, origin, mark_ms, mark_frame }
}

// A slot is rounded down, so that the credits never overrun it.
pub fn slot_of(project: Project) -> Frames {
  frames = typed_time.read(project.slot, project.rate, :down)
    else fail Mistake { place: :slot, message: not_a_time("The slot", project.rate) }
  Frames.of(frames)
    else fail Mistake { place: :slot, message: "The slot needs at least one frame." }
}

// A minimum is rounded up, so that nobody gets less than it.
pub fn minimum_of(project: Project) -> Frames {
  frames = typed_time.read(project.minimum, project.rate, :up)
    else fail Mistake { place: :minimum, message: not_a_time("The minimum", project.rate) }
  Frames.of(frames) else fail Mistake { place: :minimum, message: "The minimum can't be zero." }
}

pub fn speed_of(project: Project) -> Speed {
  speed = project.speed.trim().to_int() else 0
  if 1 <= speed <= 9999 { return speed }
  fail Mistake { place: :speed, message: "The reading speed is a whole number from 1 to 9999." }
}

// A fade is rounded up, as the minimum is.
pub fn card_fade_of(project: Project) -> Size {
  if project.card_fade.is_blank() { return 0 }
  typed_time.read(project.card_fade, project.rate, :up)
    else fail Mistake { place: :card_fade, message: not_a_time("The card fade", project.rate) }
}

pub fn caption_of(typed: TypedCaption, clock: CaptionClock) -> Caption {
  claim if succeeds { is_caption_as_typed(result, typed, clock) }

  Timing { start, end, waits_a_frame } = timing_of(typed, clock)
  edge = typed.position.edge else fail Mistake {
    place: :caption(typed.id),
    message: "The caption at {typed.start} isn't placed at an edge. Move it to one in its file, and choose Top or Bottom for it here.",
  }

  Caption {
    start,
    end,
    edge,
    lines: caption_text.wrap(typed.text, typed.line_length),
    waits_a_frame,
  }
}

fn timing_of(typed: TypedCaption, clock: CaptionClock) -> Timing {
  claim if succeeds {
    typed_timing(typed, clock) == result
  } else {
    typed_timing(typed, clock) is none
  }

  (place, rate) = (Place.caption(typed.id), clock.rate)
  start = typed_time.parse(typed.start, rate)
    else fail Mistake { place, message: not_a_time("A caption's in time", rate) }
  end = typed_time.parse(typed.end, rate)
    else fail Mistake { place, message: not_a_time("A caption's out time", rate) }
  clock.timing(start, end)
    else fail Mistake { place, message: "A caption has to go out after it comes in." }
}

// `captions` were read from `typed`, in the same order.
fn caption_lines_of(
  project: Project,
  typed: [TypedCaption],
  captions: [Caption],
  slot: Frames,
) -> CaptionLines {
  depth.lines_to_reserve(project.caption_lines, captions, slot) catch too_many {
    fail Mistake {
      place: :caption(typed[too_many.caption].id),
      message: "At most {screen.most_caption_lines} lines of captions can be up at once.",
    }
  }
}

// A caption that's over before the credits start has no bearing on them, and needs no edge.
pub fn is_over(typed: TypedCaption, clock: CaptionClock) -> Bool {
  // One whose times can't be read is never just left out.
  claim result == (typed_timing(typed, clock) is some(found) and found.end <= 0)

  timing = timing_of(typed, clock) catch _ { return false }
  timing.end <= 0
}

// How many captions are up at some time in the slot. One whose times are mistaken isn't counted.
pub fn count_playing(project: Project) -> Int {
  (clock, slot) = (clock_of(project), slot_of(project))
  project.captions.count(typed => {
    timing = timing_of(typed, clock) catch _ { return false }
    timing.start < slot and timing.end > 0
  })
}

fn not_a_time(what: Str, rate: Rate) -> Text {
  "{what} isn't a time at {rate.label} fps. Try 12.5, 1:30, {rate.timecode_text(312)} or 312f."
}
