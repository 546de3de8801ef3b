// Credits that have been set in type, for one card or one roll.
import ./lettering { Style }
import ./screen { Band }

// Which part of a text is at its `x`.
pub type Anchor = start | middle | end

// One piece of text. On a sheet, `top` is measured from the top of the sheet.
pub data Label { text: Text, style: Style, x: Int, anchor: Anchor, top: Int }

pub fn Label.band(self) -> Band { Band { top: @top, bottom: @top + @style.height } }

// Whether all of it is between the sides of the safe area.
pub fn Label.fits_across(self) -> Bool {
  width = @style.width_of(@text)
  left = match @anchor {
    :start => @x
    :middle => @x - width / 2
    :end => @x - width
  }

  screen.safe_left <= left and left + width <= screen.safe_left + screen.safe_width
}

// People read across a row, and then down.
pub fn Label.is_read_before(self, other: Label) -> Bool {
  (@band().bottom, @x) < (other.band().bottom, other.x)
}

// `names` are the job's credits from the position `first` on. `notes` are their headings and roles.
pub data Sheet {
  first: Size,
  names: List<Label> = [],
  notes: List<Label> = [],
  height: Int = 0,
  columns: Int = 1,
}

// The position of the first credit after this sheet.
pub fn Sheet.end(self) -> Int { @first + @names.size }

// The reading load is the number of characters. A plan's check counts it here, from what was set in
// type, and so shares no slip with `needs`, which counts it from the credits.
pub fn Sheet.load(self) -> Int {
  @names.sum(label => label.text.char_count()) + @notes.sum(label => label.text.char_count())
}
