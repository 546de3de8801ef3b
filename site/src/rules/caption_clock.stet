// Finds the frames of the credits that a caption's times stand for.
import ./timecode { Rate, Rounding }
import ./typed_time { Written }

// The captions' clock runs in real time, and reads `mark_ms` at the programme's frame `mark_frame`.
// The credits start at its frame `origin`.
pub data CaptionClock { rate: Rate, origin: Int, mark_ms: Int, mark_frame: Int }

// As in a Caption, these are frames from the start of the credits.
pub data Timing { start: Int, end: Int, waits_a_frame: Bool }

// A caption is rounded outward. This is none if it doesn't go out after it comes in.
pub fn CaptionClock.timing(self, start: Written, end: Written) -> Timing? {
  spec comes = exactly(self, start)
  spec goes = exactly(self, end)
  spec frame = @rate.second_ms()

  // It has every frame that it touches, and no other.
  claim if result is some(timing) {
    0 <= comes - timing.start * frame < frame and 0 <= timing.end * frame - goes < frame
  }

  claim if result is some(timing) {
    timing.start < timing.end
      and timing.waits_a_frame == (comes != timing.start * frame and timing.end - timing.start > 1)
  }

  claim if comes < goes { result is not none }

  (first, last) = (@frame_of(start, :down), @frame_of(end, :up))
  if last <= first { return none }

  // One that's shorter than a frame doesn't wait, or it would never be seen.
  waits_a_frame = first + 1 < last and @frame_of(start, :up) != first
  Timing { start: first, end: last, waits_a_frame }
}

pub fn CaptionClock.frame_of(self, time: Written, rounding: Rounding) -> Int {
  match time {
    :frames(frame) => frame - @origin
    :ms(ms) => @mark_frame - @origin + @rate.frames_in(ms - @mark_ms, rounding)
  }
}

// How long after the start of the credits a time is, with no rounding. The unit is so small that a
// frame has `second_ms()` of them, and a millisecond has `nominal`.
spec fn exactly(clock: CaptionClock, time: Written) -> Int {
  (frame, millisecond) = (clock.rate.second_ms(), clock.rate.nominal)
  match time {
    :frames(count) => (count - clock.origin) * frame
    :ms(ms) => (clock.mark_frame - clock.origin) * frame + (ms - clock.mark_ms) * millisecond
  }
}

// The rule from a viewer's side, with no mention of which day is chosen: whatever day a caption's
// times were written for, it has each frame of the credits in which it's up. That's so long as
// neither it nor the credits go on for over twelve hours.
pub proof fn has_its_frames_on_any_day(
  clock: CaptionClock,
  start: Written,
  end: Written,
  days: Int,
  frame: Int,
) {
  spec day = clock.rate.day()
  spec comes = clock.frame_of(start, :down)
  spec length = (clock.frame_of(end, :up) - comes).floor_mod(day)
  require -day < clock.frame_of(end, :up) - comes < day and length < day / 2
  require 0 <= frame < day / 2 and comes + days * day <= frame < comes + days * day + length

  claim clock.timing(start, end) is some(timing) and timing.start <= frame < timing.end
}
