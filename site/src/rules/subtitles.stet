// Reads the captions in a SubRip (.srt) or WebVTT (.vtt) file.
import ./markup { without_markup }
import ./placement { line_length_of, position_of }
import ./project { TypedCaption }
import ./screen { longest_caption_line }
import ./subtitle_lines { FileLines }

// One bad timing refuses the whole file, since credits might cover a caption that was skipped.
pub data BadTiming { line: Int }

// The captions' ids count up from `first_id`. Times are kept as they're written, so that they're
// only rounded once, to whatever frame rate the project has.
pub fn read(text: Str, first_id: Int) -> List<TypedCaption> {
  plain = text.replace("\r\r\n", "\n").replace("\r\n", "\n").replace("\r", "\n")
  file = FileLines(plain)
  var captions = List<TypedCaption>()
  for at in 0..file.size() {
    timing = file.timing_at(at) else {
      if file.is_damaged_timing(at) { fail BadTiming { line: at + 1 } }
      continue
    }

    words = file.words_under(at)
    captions.push(TypedCaption {
      id: first_id + captions.size,
      start: timing.start,
      end: timing.end,
      text: words.map(without_markup).join("\n"),
      position: position_of(timing.settings, words.join("\n")),
      line_length: if file.is_vtt() {
        line_length_of(timing.settings)
      } else {
        longest_caption_line
      },
    })
  }

  captions
}
