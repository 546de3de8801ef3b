// One card or one roll, with its place in time.
import ./screen { Band }
import ./sheet { Label, Sheet }

// Rolling text fades in and out over this many pixels at each end of its window.
pub const roll_fade_pixels = 40

// A card holds its sheet still, with its top at this height, and fades for this many frames at each
// end. A roll moves its sheet up through a window, from just below it to just above.
pub type Motion = card(top: Int, fade_frames: Size) | roll(window: Band)

pub data Cue { start: Int, frames: Int, sheet: Sheet, motion: Motion } where frames >= 1

pub fn Cue.end(self) -> Int { @start + @frames }

// Nothing of this cue is ever drawn outside this band.
pub fn Cue.window(self) -> Band {
  match @motion {
    :card(top, _) => Band { top, bottom: top + @sheet.height }
    :roll(window) => window
  }
}

// Text is dimmed outside this part of the window, and that doesn't count as reading time.
spec fn Cue.bright_band(self) -> Band {
  match @motion {
    :card(_, _) => @window()
    :roll(window) => Band {
      top: window.top + roll_fade_pixels,
      bottom: window.bottom - roll_fade_pixels,
    }
  }
}

// How many pixels the sheet moves in all.
pub fn Cue.travel(self) -> Int {
  match @motion {
    :card(_, _) => 0
    :roll(window) => @sheet.height + window.height()
  }
}

// Where the top of the sheet is in the picture.
pub fn Cue.top_at(self, frame: Int) -> Int {
  match @motion {
    :card(top, _) => top
    :roll(window) => window.bottom - (@travel() * (frame - @start)).floor_div(@frames)
  }
}

// A roll is steady: each frame's move is its average speed, rounded one way or the other.
pub proof fn rolls_steadily(cue: Cue, frame: Int, before: Int) {
  require cue.start <= before and frame == before + 1 and frame < cue.end()

  claim ((cue.top_at(before) - cue.top_at(frame)) * cue.frames - cue.travel()).abs() < cue.frames
}

pub fn Cue.placed(self, label: Label, frame: Int) -> Label {
  Label { ..label, top: label.top + @top_at(frame) }
}

// The frames from `start` up to `end`.
pub data Span { start: Int, end: Int }

pub fn Span.frames(self) -> Int { @end - @start }

// The cue's frames, less those in which a card fades up or down.
pub fn Cue.between_fades(self) -> Span {
  frames = if @motion is :card(_, fade_frames) { fade_frames } else { 0 }
  Span { start: @start + frames, end: @end() - frames }
}

// How strongly text is drawn, as a fraction.
pub data Strength { part: Int, whole: Int }

pub fn Strength.is_full(self) -> Bool { @part == @whole }

// The label is at its place in the picture. A card's text all fades together, and rolling text as
// it nears either end of its window.
pub fn Cue.strength(self, label: Label, frame: Int) -> Strength {
  (steps, whole) = match @motion {
    :card(_, fade_frames) => (min(frame - @start + 1, @end() - frame), fade_frames + 1)
    :roll(window) =>
      (min(label.top - window.top, window.bottom - label.band().bottom), roll_fade_pixels)
  }

  Strength { part: min(steps, whole), whole }
}

// When a piece of this cue's text can be read.
pub fn Cue.bright_span(self, label: Label) -> Span {
  require label.top >= 0 and label.band().bottom <= @sheet.height and @window().height() > 0
  claim @start <= result.start and result.end <= @end()
  claim every frame in result.start..result.end {
    @bright_band().holds(@placed(label, frame).band())
      and @strength(@placed(label, frame), frame).is_full()
  }

  // No frame in which it can be read goes uncounted, so nobody is refused for want of one.
  claim every frame in @start..@end() {
    if @strength(@placed(label, frame), frame).is_full() { result.start <= frame < result.end }
  }

  :roll(window) = @motion else return @between_fades()

  // The text is bright from when the sheet has moved `enters` pixels until it has moved `leaves`.
  enters = label.band().bottom + roll_fade_pixels
  leaves = label.top + window.height() - roll_fade_pixels + 1
  Span {
    start: @start + (enters * @frames).ceil_div(@travel()),
    end: @start + (leaves * @frames).ceil_div(@travel()),
  }
}

pub proof fn lower_text_is_later(cue: Cue, higher: Label, lower: Label) {
  require higher.top >= 0 and lower.top >= 0 and cue.window().height() > 0
  require higher.band().bottom <= lower.band().bottom <= cue.sheet.height

  claim cue.bright_span(higher).start <= cue.bright_span(lower).start
}
