// Finds the frames of the credits that a caption's times stand for.
import ./timecode { Rate, Rounding }
import ./typed_time { Written }

const day_ms = 24 * 60 * 60 * 1000

// The captions' clock runs in real time, and reads `mark_ms` at the programme's frame `mark_frame`.
// The credits start at its frame `origin`.
pub data CaptionClock { rate: Rate, origin: Int, mark_ms: Int, mark_frame: Int }

// As in a Caption, these are frames from the start of the credits.
pub data Timing { start: Int, end: Int, waits_a_frame: Bool }

// A caption is rounded outward, and moved by whole days to be near the credits. This is none if it
// doesn't go out after it comes in, unless it has no length and is over as the credits start.
pub fn CaptionClock.timing(self, start: Written, end: Written) -> Timing? {
  spec comes = @frame_of(start, :down)
  spec goes = @frame_of(end, :up)
  spec length = if comes - goes > @rate.day() / 2 {
    goes + @rate.day() - comes
  } else {
    goes - comes
  }

  spec lasts = unrounded_length(self, start, end)
  claim (result is none) == (lasts < 0 or (lasts == 0 and @on_nearest_day(comes) + length > 0))
  claim if result is some(timing) {
    timing.end - timing.start == length
      and timing.waits_a_frame == (length > 1 and @frame_of(start, :up) != comes)
  }

  claim if result is some(timing) {
    timing.start == if comes <= 0 < goes { comes } else { @on_nearest_day(comes) }
  }

  first = @frame_of(start, :down)
  var frames = @frame_of(end, :up) - first, time_up = @moment_of(end) - @moment_of(start)
  if frames < -@rate.day() / 2 {
    frames += @rate.day()
    time_up += @rate.day() * @rate.second_ms()
  }

  // Rounding outward can give a frame to a caption that's never up.
  if time_up < 0 or (time_up == 0 and @on_nearest_day(first) + frames > 0) { return none }

  // One that's been up for twelve hours when the credits start is nearer to them the next day, but
  // it's still in their way on this one.
  at = if first <= 0 < first + frames { first } else { @on_nearest_day(first) }

  // One that's shorter than a frame doesn't wait, or it would never be seen.
  waits_a_frame = frames > 1 and @frame_of(start, :up) != first
  Timing { start: at, end: at + frames, waits_a_frame }
}

// The frame with the same timecode that's nearest the start of the credits, or the later on a tie.
pub fn CaptionClock.on_nearest_day(self, frame: Int) -> Int {
  claim (result - frame) % @rate.day() == 0
  claim -@rate.day() < 2 * result <= @rate.day()

  half = @rate.day() / 2
  half - (half - frame).floor_mod(@rate.day())
}

// How many frames after the start of the credits a time is, on the day that it's written for.
pub fn CaptionClock.frame_of(self, time: Written, rounding: Rounding) -> Int {
  // It's rounded just once, so it's less than a frame from the time itself.
  spec late_by = result * @rate.second_ms() - exactly(self, time)
  claim if rounding is :up { late_by >= 0 } else { late_by <= 0 }
  claim late_by.abs() < @rate.second_ms()

  match time {
    :frames(frame) => frame - @origin
    :ms(ms) => @mark_frame - @origin + @rate.frames_in(@since_mark(ms), rounding)
  }
}

// How long after the start of the credits a time is, in a unit so small that nothing is rounded.
fn CaptionClock.moment_of(self, time: Written) -> Int {
  claim result == exactly(self, time)

  match time {
    :frames(frame) => (frame - @origin) * @rate.second_ms()
    :ms(ms) => (@mark_frame - @origin) * @rate.second_ms() + @since_mark(ms) * @rate.nominal
  }
}

// The captions' clock may pass a midnight of its own. Its day is real time too, and so at 23.976
// fps it's 86 seconds shorter than a day of timecode.
fn CaptionClock.since_mark(self, ms: Int) -> Int {
  ms - @mark_ms + if @mark_ms - ms > day_ms / 2 { day_ms } else { 0 }
}

// How long after the start of the credits a time is, with no rounding. The unit is so small that a
// frame has `second_ms()` of them, and a millisecond has `nominal`.
spec fn exactly(clock: CaptionClock, time: Written) -> Int {
  (frame, millisecond) = (clock.rate.second_ms(), clock.rate.nominal)
  match time {
    :frames(count) => (count - clock.origin) * frame
    :ms(ms) => {
      reading = if ms < clock.mark_ms - 43_200_000 { ms + 86_400_000 } else { ms }
      (clock.mark_frame - clock.origin) * frame + (reading - clock.mark_ms) * millisecond
    }
  }
}

// An out time that's over twelve hours before its in time is the next day's.
spec fn unrounded_length(clock: CaptionClock, start: Written, end: Written) -> Int {
  day = clock.rate.day()
  is_overnight = clock.frame_of(start, :down) - clock.frame_of(end, :up) > day / 2
  exactly(clock, end)
    - exactly(clock, start)
    + if is_overnight { day * clock.rate.second_ms() } else { 0 }
}

// The rule from a viewer's side, with no mention of which day is chosen: whatever day a caption's
// times were written for, it has each frame of the credits in which it's up. That's so long as
// neither it nor the credits go on for over twelve hours.
pub proof fn has_its_frames_on_any_day(
  clock: CaptionClock,
  start: Written,
  end: Written,
  days: Int,
  frame: Int,
) {
  spec day = clock.rate.day()
  spec comes = clock.frame_of(start, :down)
  spec length = (clock.frame_of(end, :up) - comes).floor_mod(day)

  require -day < clock.frame_of(end, :up) - comes < day and length < day / 2
  require unrounded_length(clock, start, end) > 0
  require 0 <= frame < day / 2 and comes + days * day <= frame < comes + days * day + length

  claim clock.timing(start, end) is some(timing) and timing.start <= frame < timing.end
}

// By its times before they're rounded, a caption of no length is over if it's at or before the
// start of the credits, and is a mistake if it's later.
pub proof fn is_over_or_mistaken_if_of_no_length(
  clock: CaptionClock,
  start: Written,
  end: Written,
) {
  spec (comes, frame) = (exactly(clock, start), clock.rate.second_ms())
  spec half_a_day = clock.rate.day() / 2 * frame

  require exactly(clock, end) == comes and frame - half_a_day <= comes <= half_a_day

  claim if comes <= 0 { clock.timing(start, end) is some(timing) and timing.end <= 0 }
  claim if comes > 0 { clock.timing(start, end) is none }
}
