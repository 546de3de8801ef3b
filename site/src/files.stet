// What the page reads from files, and writes to them.
import json
import widgets/toasts
import ./desk
import ./player
import ./rules/cue_sheet
import ./rules/project { Project }
import ./rules/reading
import ./rules/subtitles

// A caption file is far smaller than this, so a larger one was chosen by mistake. A saved project
// has no limit, since whatever the page has saved it has to open.
const largest_file = 2_000_000

// This stands for an odd byte at the end of a file in UTF-16.
const half_a_character: u16 = 0xfffd

// A file's contents say whether it's a project or captions.
pub action open(file: File) {
  queue if running

  name = Files.name(file)
  if Files.size(file) > largest_file and not name.ends_with(".json") {
    return refuse("{name} is too large to be captions.")
  }

  bytes = await Files.read_bytes(file) else return refuse("{name} couldn't be read.")
  text = text_in(bytes).replace("\u{feff}", "")
  if json.try_decode<Project>(text) is some(project) {
    replace_project(project.renumbered(), "Opened {name}.")
  } else if text.trim().starts_with("\{") {
    refuse("{name} isn't a project that this page can read.")
  } else {
    import_captions(text, name)
  }
}

// UTF-16 is known by its byte order mark. An old caption file may not be UTF-8 either, but its
// times can still be read.
fn text_in(bytes: [u8]) -> Text {
  is_big_endian = bytes.be16(0) == 0xfeff
  if not is_big_endian and bytes.le16(0) != 0xfeff { return bytes.utf8_lossy() }
  Text.from_utf16(List.filled_by(bytes.size.ceil_div(2), i => {
    unit = if is_big_endian { bytes.be16(2 * i) } else { bytes.le16(2 * i) }
    unit else half_a_character
  }))
}

fn import_captions(text: Str, name: Str) {
  captions = subtitles.read(text, desk.project.unused_id()) catch bad {
    return refuse(
      "Line {bad.line} of {name} has a time that can't be read, so nothing was imported."
    )
  }

  if captions.is_empty() { return refuse("{name} has no SRT or WebVTT captions in it.") }
  replaced = if desk.project.captions.is_empty() { "" } else { ", in place of the old ones" }
  desk.change(it => it.captions = copy captions)
  news = "Imported {captions.size.with_noun("caption", "captions")}{replaced}."
  playing = reading.count_playing(desk.project) catch mistake {
    return warn("{news} It isn't known yet which play during the credits. {mistake.message}")
  }

  if playing == 0 {
    return warn(
      "{news} No caption plays during the credits. If one should, set “Caption time … is timecode …” under Captions."
    )
  }

  toasts.show("{news} {playing.with_noun("plays", "play")} during the credits.", kind: :success)
}

fn warn(news: Str) { toasts.show(news, kind: :warning, duration: 15s) }

fn refuse(why: Str) { toasts.show(why, kind: :error, duration: 10s) }

pub fn replace_project(project: Project, news: Str) {
  desk.change(it => it = copy project)
  player.seek(0)
  toasts.show("{news} Undo brings back what was here.")
}

pub fn save_project() {
  download("project.json", "application/json", json.pretty(json.encode(desk.project)))
}

pub fn export_cue_sheet() {
  plan = desk.plan else return
  download("cue sheet.csv", "text/csv", cue_sheet.to_csv(plan))
}

fn download(ending: Str, content_type: Str, text: Str) {
  title = desk.project.title.trim()
  name = "{if title.is_empty() { "Credits" } else { title }} {ending}"
  Files.download(Files.from_bytes(name, content_type, text.bytes))
}
