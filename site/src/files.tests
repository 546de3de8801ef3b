import test_tabs { BrowserTab, css }
import ./page_helpers {
  choose, drop, eleven_roles, four_cards, fourteen_roles, frames, names_on_screen, open_with,
  save_and_reopen, small_project,
}
import ./rules/project { Block, Project, TypedCaption }

with test_tabs

fn captions_shown(tab: BrowserTab) -> List<Text> { tab.texts(css(".lane .caption")) }

const two_captions =
  "1\n09:59:00,000 --> 09:59:02,000\nEarlier\n\n2\n10:00:05,000 --> 10:00:06,000\nLater"

test "imported captions replace the old ones, until that's undone" {
  tab = open_with(small_project())
  drop(tab, "pilot.srt", two_captions)
  expect tab.is_visible(
    "Imported 2 captions, in place of the old ones. 1 plays during the credits."
  )
  expect captions_shown(tab) == ["Later"]
  tab.click("Undo")
  expect captions_shown(tab) == ["Goodnight."]
}

test "an import counts the captions that touch the slot, and no others" {
  tab = open_with(Project { ..small_project(), captions: [], start: "10" })
  drop(tab, "edges.srt", "9 --> 10\n9 --> 10.01\n23.99 --> 25\n24 --> 25\n15 --> 12")
  expect tab.is_visible("Imported 5 captions. 2 play during the credits.")
}

test "an import with nothing during the credits points to the captions' clock" {
  tab = open_with(Project { ..small_project(), captions: [], start: "10:28:30:00" })
  drop(tab, "pilot.srt", "00:28:31,000 --> 00:28:34,000")
  expect tab.is_visible(
    "Imported 1 caption. No caption plays during the credits. If one should, set “Caption time … is timecode …” under Captions."
  )
}

test "an import doesn't count by a setting that can't be read" {
  tab = open_with(Project { ..small_project(), captions: [], slot: "0" })
  drop(tab, "pilot.srt", two_captions)
  expect tab.is_visible(
    "Imported 2 captions. It isn't known yet which play during the credits. The slot needs at least one frame."
  )
}

test "a caption file that isn't UTF-8 still gives its times" {
  tab = open_with(small_project())
  drop(tab, "old.srt", concat(["10:00:05,000 --> 10:00:06,000\nCaf", [0xe9]]))
  expect captions_shown(tab) == ["Caf\u{fffd}"]
}

type ByteOrder = little | big

fn in_utf16(text: Str, order: ByteOrder) -> List<u8> {
  var bytes = List<u8>()
  for unit in "\u{feff}{text}".to_utf16() {
    if order is :little { bytes.put_le16(unit) } else { bytes.put_be16(unit) }
  }

  bytes
}

test "a caption file in UTF-16 is imported, in either byte order" {
  order = each(ByteOrder.little, ByteOrder.big)
  tab = open_with(small_project())
  drop(tab, "wide.srt", in_utf16("{two_captions} Zoë 王 🎬".replace("\n", "\r\n"), order))
  expect captions_shown(tab) == ["Later Zoë 王 🎬"]
  tab.click("Captions")
  expect tab.value("Caption 1 text") == "Earlier"
}

test "a caption file in UTF-16 that's cut partway through a character keeps that line" {
  tab = open_with(small_project())
  bytes = in_utf16("{two_captions}\nA", :little)
  drop(tab, "cut.srt", bytes[..bytes.size - 1])
  expect captions_shown(tab) == ["Later \u{fffd}"]
}

fn with_instant(time: Str) -> Text {
  "1\n{time} --> {time}\nOh\n\n2\n00:28:31,000 --> 00:28:33,000\nGoodnight.\n"
}

test "a caption of no length stops the fit only if it comes after the credits start" {
  tab = open_with(Project { ..four_cards(), start: "00:28:30:00" })
  early = with_instant("00:01:01,000")
  drop(
    tab,
    "film.srt",
    each(Text(early).into_bytes(), in_utf16(early, :little), in_utf16(early, :big)),
  )
  expect tab.is_visible("Imported 2 captions. 1 plays during the credits.")
  expect tab.count(css(".refusal")) == 0 and frames(tab) == "125 125 125 125"
  drop(tab, "film.srt", with_instant("00:28:35,000"))
  expect tab.is_visible("A caption has to go out after it comes in.")
}

test "a file that can't be used changes nothing, and says why" {
  tab = open_with(small_project())
  for (name, text, message) in [
    (
      "a.srt",
      "1 --> soon",
      "Line 1 of a.srt has a time that can't be read, so nothing was imported.",
    ),
    ("b.txt", "Dear all", "b.txt has no SRT or WebVTT captions in it."),
    ("c.json", `{"name": "c"}`, "c.json isn't a project that this page can read."),
  ] {
    drop(tab, name, text)
    expect tab.is_visible(message) and tab.is_disabled("Undo")
  }
}

const first_vtt_caption = "WEBVTT\n\n00:01.000 --> 00:03.000\nHello\n\n"

fn card_and_roles() -> Project {
  card = Block { id: 2, kind: :solo, names: "Ann Lee" }
  Project { ..fourteen_roles(), blocks: [card] + fourteen_roles().blocks }
}

test "a file with a damaged timing is refused at that line, and the captions stay" {
  file = each(
    "{first_vtt_caption}00:14.000 --",
    "{first_vtt_caption}00:1",
    "{first_vtt_caption}00:14.000 -> 00:16\nGoodbye",
    "1\n00:00:01,000 --> 00:00:03,000\nHello\n\n2\n00:00:14,000\nGoodbye",
  )

  captions = [TypedCaption { id: 3, start: "1", end: "2", text: "Old" }]
  tab = open_with(Project { ..card_and_roles(), captions })
  drop(tab, "cut.txt", file)
  expect tab.is_visible("Line 6 of cut.txt has a time that can't be read, so nothing was imported.")
  expect captions_shown(tab) == ["Old"] and tab.is_disabled("Undo")
}

test "words that begin with a time of day aren't a damaged timing" {
  tab = open_with(card_and_roles())
  drop(tab, "whole.vtt", "{first_vtt_caption}00:14.000 --> 00:16.000\n10:30 sharp")
  expect captions_shown(tab) == ["Hello", "10:30 sharp"] and frames(tab) == "167 166 167"
}

const vtt_with_notes = """
  WEBVTT
  X-TIMESTAMP-MAP=LOCAL:00:00:00.000,MPEGTS:0

  STYLE
  ::cue \{ color: lime }

  NOTE
  Check this
  10:30 is late

  intro
  00:01.000 --> 00:03.000
  3:1 to them
  """

test "a header, a style, a note and words aren't taken for a timing, but a cut one is" {
  tab = open_with(eleven_roles())
  drop(tab, "whole.vtt", vtt_with_notes)
  expect captions_shown(tab) == ["3:1 to them"]
  drop(tab, "cut.vtt", vtt_with_notes.replace("00:01.000 --> 00:03.000", "00:01.000 -"))
  expect tab.is_visible(
    "Line 12 of cut.vtt has a time that can't be read, so nothing was imported."
  )
}

const srt_with_a_number_for_words = """
  1
  00:00:01,000 --> 00:00:03,000

  2
  00:00:04,000 --> 00:00:05,000
  3

  3
  00:00:06,000 --> 00:00:07,000
  Go
  """

test "a caption's number is told from its words, and calls for a timing" {
  tab = open_with(eleven_roles())
  drop(tab, "three.srt", srt_with_a_number_for_words)
  expect tab.is_visible("Imported 3 captions. 3 play during the credits.")
  for (frame, words) in [(25, "[caption]"), (100, "3"), (150, "Go")] {
    tab.type("Playhead", "{frame}")
    expect tab.texts(css(".picture .caption")) == [words]
  }

  drop(tab, "cut.srt", "1\n00:00:01,000\nHello")
  expect tab.is_visible("Line 2 of cut.srt has a time that can't be read, so nothing was imported.")
}

test "a project that's saved to a file opens as it was" {
  tab = open_with(small_project())
  before = tab.texts(css(".reports td"))
  save_and_reopen(tab)
  expect tab.value("Programme") == "Pilot" and tab.texts(css(".reports td")) == before
}

test "blocks that were given the same id by hand stay separate" {
  tab = open_with(small_project())
  block = `{"id": 1, "kind": "solo", "heading": "?", "names": "Ann"}`
  drop(tab, "twins.json", "\{\"blocks\": [{block.replace("?", "A")}, {block.replace("?", "B")}]}")
  tab.click("Remove A")
  expect tab.texts(css(".summary b")) == ["B"]
}

test "opening the sample can be undone" {
  tab = open_with(small_project())
  choose(tab, "Open the sample")
  expect names_on_screen(tab) == ["Ines Calloway"]
  tab.click("Undo")
  expect names_on_screen(tab) == ["Wyn West"]
}

test "a project that's saved to a file opens again, however many captions it has" {
  set_time_limit(120s)
  captions = List.filled_by(11_000, i => TypedCaption {
    id: 100 + i,
    start: "{i}",
    end: "{i + 1}",
    text: "A live programme has a caption for nearly\nevery second, and all of them are imported.",
  })

  tab = open_with(Project { ..small_project(), captions })
  save_and_reopen(tab)
  expect tab.value("Programme") == "Pilot"
}

test "the largest caption file is imported, and its project is saved and opened" {
  set_time_limit(120s)
  caption = "1\n00:00:01,000 --> 00:00:02,000\nYes.\n\n"
  file = caption.repeat(largest_file / caption.size).pad_end(largest_file, fill: '\n')
  tab = open_with(small_project())
  drop(tab, "over.srt", file + "\n")
  expect tab.is_visible("over.srt is too large to be captions.")
  drop(tab, "largest.srt", file)
  expect captions_shown(tab).is_empty()
  save_and_reopen(tab)
  expect tab.value("Programme") == "Pilot"
}
