// How long a roll has to take, for each of its names to be read.
import ./cue { Cue, roll_fade_pixels }
import ./job { Frames }
import ./lettering { Style }
import ./screen { Band }
import ./sheet { Label, Sheet }

// A name's time depends on how the frames fall, so a fast roll may pass where one that's a frame
// longer doesn't. A cue has to be able to take spare frames, so such a lucky length doesn't count.
pub fn frames_needed(sheet: Sheet, window: Band, minimum: Frames) -> Frames {
  require sheet.height >= 0 and bright_places(window) > 0
  require sheet.names.all(name => name.style is :name)

  // Every name has its time at this length and at any longer one, and not at a frame less.
  claim every frames: Frames {
    if frames >= result { is_long_enough(sheet, window, frames, minimum) }
  }

  claim result == 1 or not is_long_enough(sheet, window, result - 1, minimum)

  // This is long enough however the frames fall, and a few less may do.
  sure = (minimum * (sheet.height + window.height())).ceil_div(bright_places(window))
  prove every longer: Frames {
    if longer >= sure { is_long_enough(sheet, window, longer, minimum) }
  } by {
    prove every name in sheet.names { bright_frames(name, sheet, window, longer) >= minimum } by {
      slow_rolls_pass(name, sheet, window, longer, minimum)
    }
  }

  var frames = sure
  while frames > 1 and passes(sheet, window, frames - 1, minimum) { frames -= 1 }

  frames
}

// The number of heights at which a name is clear of both fades.
fn bright_places(window: Band) -> Int {
  window.height() - 2 * roll_fade_pixels - Style.name.height + 1
}

// This counts frames by `bright_span`, just as a plan's check does.
fn passes(sheet: Sheet, window: Band, frames: Frames, minimum: Frames) -> Bool {
  require sheet.height >= 0 and window.height() > 0
  claim result == is_long_enough(sheet, window, frames, minimum)

  roll = Cue { start: 0, frames, sheet, motion: :roll(window) }
  sheet.names.all(name => time_of(name, roll, window) >= minimum)
}

fn time_of(name: Label, roll: Cue, window: Band) -> Int {
  require roll.motion == :roll(window) and roll.start == 0
  claim result == bright_frames(name, roll.sheet, window, roll.frames)

  roll.bright_span(name).frames()
}

spec fn is_long_enough(sheet: Sheet, window: Band, frames: Int, minimum: Int) -> Bool {
  every name in sheet.names { bright_frames(name, sheet, window, frames) >= minimum }
}

spec fn bright_frames(name: Label, sheet: Sheet, window: Band, frames: Int) -> Int {
  height = window.bottom - window.top
  travel = sheet.height + height
  if travel <= 0 { return 0 }
  enters = name.top + name.style.height + roll_fade_pixels
  leaves = name.top + height - roll_fade_pixels + 1
  (leaves * frames).ceil_div(travel) - (enters * frames).ceil_div(travel)
}

// A roll that's slow enough on average gives a name its time however the frames fall.
proof fn slow_rolls_pass(name: Label, sheet: Sheet, window: Band, frames: Frames, minimum: Frames) {
  require sheet.height >= 0 and bright_places(window) > 0 and name.style is :name
  require frames * bright_places(window) >= minimum * (sheet.height + window.height())

  claim bright_frames(name, sheet, window, frames) >= minimum
}
