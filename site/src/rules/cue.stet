// One card or one roll, with its place in time.
import ./screen { Band }
import ./sheet { Label, Sheet }

// Text fades in and out over this many pixels at each end of a roll's window.
pub const fade = 40

// A card holds its sheet still, with its top at this height. A roll moves its sheet up through a
// window, from just below it to just above.
pub type Motion = card(top: Int) | roll(window: Band)

pub data Cue { start: Int, frames: Int, sheet: Sheet, motion: Motion } where frames >= 1

pub fn Cue.end(self) -> Int { @start + @frames }

// Nothing of this cue is ever drawn outside this band.
pub fn Cue.window(self) -> Band {
  match @motion {
    :card(top) => Band { top, bottom: top + @sheet.height }
    :roll(window) => window
  }
}

// Text is at full strength in this part of the window, and only that counts as reading time.
pub fn Cue.bright_band(self) -> Band {
  match @motion {
    :card(_) => @window()
    :roll(window) => Band { top: window.top + fade, bottom: window.bottom - fade }
  }
}

// How many pixels the sheet moves in all.
pub fn Cue.travel(self) -> Int {
  match @motion {
    :card(_) => 0
    :roll(window) => @sheet.height + window.height()
  }
}

// Where the top of the sheet is in the picture.
pub fn Cue.top_at(self, frame: Int) -> Int {
  match @motion {
    :card(top) => top
    :roll(window) => window.bottom - (@travel() * (frame - @start)).floor_div(@frames)
  }
}

// A roll is steady: each frame's move is its average speed, rounded one way or the other.
pub proof fn rolls_steadily(cue: Cue, frame: Int, before: Int) {
  require cue.start <= before and frame == before + 1 and frame < cue.end()

  claim ((cue.top_at(before) - cue.top_at(frame)) * cue.frames - cue.travel()).abs() < cue.frames
}

pub fn Cue.placed(self, label: Label, frame: Int) -> Label {
  Label { ..label, top: label.top + @top_at(frame) }
}

// The frames from `start` up to `end`.
pub data Span { start: Int, end: Int }

pub fn Span.frames(self) -> Int { @end - @start }

// When a piece of this cue's text can be read.
pub fn Cue.bright_span(self, label: Label) -> Span {
  require label.top >= 0 and label.band().bottom <= @sheet.height and @window().height() > 0
  claim @start <= result.start and result.end <= @end()
  claim every frame in result.start..result.end {
    @bright_band().holds(@placed(label, frame).band())
  }

  // No frame in which it can be read goes uncounted, so nobody is refused for want of one.
  claim every frame in @start..@end() {
    if @bright_band().holds(@placed(label, frame).band()) { result.start <= frame < result.end }
  }

  :roll(window) = @motion else return Span { start: @start, end: @end() }

  // The text is bright from when the sheet has moved `enters` pixels until it has moved `leaves`.
  enters = label.band().bottom + fade
  leaves = label.top + window.height() - fade + 1
  Span {
    start: @start + (enters * @frames).ceil_div(@travel()),
    end: @start + (leaves * @frames).ceil_div(@travel()),
  }
}

pub proof fn lower_text_is_later(cue: Cue, higher: Label, lower: Label) {
  require higher.top >= 0 and lower.top >= 0 and cue.window().height() > 0
  require higher.band().bottom <= lower.band().bottom <= cue.sheet.height

  claim cue.bright_span(higher).start <= cue.bright_span(lower).start
}
