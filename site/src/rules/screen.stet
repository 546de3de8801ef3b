// The picture's geometry, in pixels of a 1920 by 1080 frame.
pub const width = 1920
pub const height = 1080
pub const center = width / 2

// Titles stay inside the middle nine tenths of the picture.
pub const safe_left = 96
pub const safe_width = width - 2 * safe_left
pub const safe_top = 54
pub const safe_bottom = height - safe_top

pub const caption_line_height = 64
pub const most_caption_lines = 4
pub const longest_caption_line = 42

// The space that's left between a caption and the credits.
const caption_margin = 40

pub type CaptionLines = Int where 1 <= it <= most_caption_lines

// In characters.
pub type LineLength = Int where 1 <= it <= longest_caption_line

pub type Edge = bottom | top

// A strip across the picture. It includes the row `top`, and ends just above the row `bottom`.
pub data Band { top: Int, bottom: Int }

pub const safe_band = Band { top: safe_top, bottom: safe_bottom }

pub fn Band.height(self) -> Int { @bottom - @top }

pub fn Band.holds(self, inner: Band) -> Bool {
  claim if result {
    every row in inner.top..inner.bottom { @top <= row < @bottom }
  }

  @top <= inner.top and inner.bottom <= @bottom
}

pub fn Band.misses(self, other: Band) -> Bool {
  // Bands that miss have no row of pixels in common.
  claim if result {
    every row in @top..@bottom { not (other.top <= row < other.bottom) }
  }

  @bottom <= other.top or other.bottom <= @top
}

pub fn caption_area(edge: Edge, lines: CaptionLines) -> Band {
  depth = lines * caption_line_height + caption_margin
  match edge {
    :top => Band { top: safe_top, bottom: safe_top + depth }
    :bottom => Band { top: safe_bottom - depth, bottom: safe_bottom }
  }
}
