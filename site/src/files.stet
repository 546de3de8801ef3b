// What the page reads from files, and writes to them.
import ./desk
import ./rules/cue_sheet

pub fn export_cue_sheet() {
  plan = desk.plan else return
  download("cue sheet.csv", "text/csv", cue_sheet.to_csv(plan))
}

fn download(ending: Str, content_type: Str, text: Str) {
  title = desk.project.title.trim()
  name = "{if title.is_empty() { "Credits" } else { title }} {ending}"
  Files.download(Files.from_bytes(name, content_type, text.bytes))
}
