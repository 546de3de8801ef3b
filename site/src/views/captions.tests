import test_tabs { BrowserTab, css }
import ../page_helpers {
  choose, cue_lengths, cue_outlines, drop, eleven_roles, fourteen_roles, names_on_screen, open_with,
  open_with_json, save_and_reopen, small_project,
}
import ../rules/helpers { with_typed_caption }
import ../rules/project { Block, Project, TypedCaption }

with test_tabs

// Fourteen rows fill the picture, so they fit on one card only if there's no caption.
fn tall_card() -> Project {
  names = List.filled_by(14, i => "N{i}").join("\n")
  Project { blocks: [Block { id: 1, kind: :department, names }], slot: "10" }
}

test "a caption that's added splits a card that would cover it" {
  tab = open_with(tall_card())
  expect cue_lengths(tab) == ["10.00 s"]
  tab.type("Playhead", "30")
  tab.click("Captions")
  tab.click("Add at playhead")
  expect tab.is_focused("Caption 1 in")
  expect (tab.value("Caption 1 in"), tab.value("Caption 1 out")) == ("00:00:01:05", "00:00:03:05")
  expect cue_lengths(tab) == ["5.00 s", "5.00 s"] and names_on_screen(tab).size == 7
  tab.click("Remove caption 1")
  expect cue_lengths(tab) == ["10.00 s"]
}

test "a new caption takes its place in time among the others" {
  tab = open_with(small_project())
  tab.click("Captions")
  for frame in ["200", "0"] {
    tab.type("Playhead", frame)
    tab.click("Add at playhead")
  }

  expect [1, 2, 3].map(n => tab.value("Caption {n} in"))
    == ["10:00:00:00", "10:00:01:00", "10:00:08:00"]
}

test "a caption can be reworded and moved to the top" {
  tab = open_with(small_project())
  tab.type("Playhead", "30")
  tab.click("Captions")
  tab.type("Caption 1 text", "Good\nmorning.")
  tab.type("Caption 1 position", "Top")
  expect tab.texts(css(".picture .caption")) == ["Good", "morning."]
  expect tab.attribute(css(".reserved"), "y") == "54"
  expect tab.attribute(css(".picture .caption", text: "Good"), "y") == "{54 + 47}"
}

test "a caption whose times can't be read stops the fit, and can be found" {
  tab = open_with(small_project())
  tab.click("Captions")
  tab.type("Caption 1 out", "10:00:00:10")
  expect tab.texts(css(".remark")) == ["A caption has to go out after it comes in."]
  tab.click("Credits")
  expect tab.is_disabled("Play")
  tab.click("Show me")
  expect tab.is_focused("Caption 1 in")
}

test "a caption that's outside the credits says so" {
  tab = open_with(Project { ..small_project(), start: "0" })
  tab.click("Captions")
  expect tab.texts(css(".remark")) == ["This comes after the slot ends."]
  tab.click("Settings")
  tab.type("Credits start at", "10:00:03:00")
  tab.click("Captions")
  expect tab.texts(css(".remark")) == ["This is over before the credits start."]
  tab.click("Remove 1 caption from before the credits")
  expect tab.count(css(".caption-row")) == 0
}

// Whether the preview keeps the bottom clear at this frame. A name's last row of pixels is 17 below
// its baseline.
fn is_reserved_at(tab: BrowserTab, frame: Int) -> Bool {
  tab.type("Playhead", "{frame}")
  if tab.count(css(".reserved")) == 0 { return false }
  lowest = tab.attribute(css(".picture .style-name:not(:has(~ .style-name))"), "y")?.to_int()
  tab.attribute(css(".reserved"), "y") == "858" and (lowest else 1080) + 17 <= 858
}

fn has_frames(tab: BrowserTab, first: Int, last: Int) -> Bool {
  (first == 0 or not is_reserved_at(tab, first - 1))
    and is_reserved_at(tab, first)
    and is_reserved_at(tab, last)
    and not is_reserved_at(tab, last + 1)
}

fn import_one(tab: BrowserTab, timing: Str) { drop(tab, "one.srt", "1\n{timing}\nGoodnight.\n") }

fn set_clock(tab: BrowserTab, time: Str, timecode: Str) {
  tab.click("Captions")
  tab.type("Caption time", time)
  tab.type("is timecode", timecode)
}

fn starting_at(start: Str) -> Project { Project { ..fourteen_roles(), start } }

fn late_credits() -> Project { starting_at("10:28:30:00") }

test "a file that counts from the programme's first frame can be put on its clock" {
  tab = open_with(late_credits())
  import_one(tab, "00:28:31,000 --> 00:28:34,000")
  expect tab.is_visible("No captions during the credits")
  set_clock(tab, "0", "10:00:00:00")
  expect has_frames(tab, 25, 99)
  expect (tab.value("Caption 1 in"), tab.value("Caption 1 out")) == ("00:28:31,000", "00:28:34,000")
}

test "a caption that's typed as timecode isn't moved with the clock" {
  tab = open_with(with_typed_caption(late_credits(), "10:28:40:00", "10:28:41:00"))
  expect has_frames(tab, 250, 274)
  set_clock(tab, "0", "10:00:00:00")
  expect has_frames(tab, 250, 274)
}

test "at 23.976 fps, a caption's clock is real time from the moment that's set" {
  tab = open_with(Project { ..fourteen_roles(), rate: :fps_23_976, start: "01:00:00:00" })
  import_one(tab, "01:00:05,000 --> 01:00:07,000")
  expect has_frames(tab, 33, 81)
  set_clock(tab, "01:00:00,000", "01:00:00:00")
  expect has_frames(tab, 119, 167)
}

test "at 23.976 fps, a caption's clock drifts from timecode through the programme" {
  tab = open_with(Project { ..fourteen_roles(), rate: :fps_23_976, start: "01:28:30:00" })
  set_clock(tab, "0", "01:00:00:00")
  import_one(tab, "00:28:33,000 --> 00:28:35,000")
  expect has_frames(tab, 30, 78)
}

test "the captions' clock is undone and saved like any setting, and outlasts an import" {
  tab = open_with(late_credits())
  tab.click("Captions")
  tab.type("is timecode", "10:00:00:00")
  tab.click("Undo")
  expect (tab.value("Caption time"), tab.value("is timecode")) == ("00:00:00,000", "00:00:00:00")
  set_clock(tab, "1:00", "10:01:00:00")
  import_one(tab, "00:28:31,000 --> 00:28:34,000")
  tab.reload()
  expect has_frames(tab, 25, 99)
  save_and_reopen(tab)
  tab.click("Captions")
  expect (tab.value("Caption time"), tab.value("is timecode")) == ("1:00", "10:01:00:00")
  expect has_frames(tab, 25, 99)
}

test "a clock that can't be read stops the fit, and can be found" {
  (field, other) = each(("Caption time", "is timecode"), ("is timecode", "Caption time"))
  tab = open_with(late_credits())
  import_one(tab, "00:28:31,000 --> 00:28:34,000")
  tab.click("Captions")
  tab.type(field, "ten")
  expect tab.count(css(".picture")) == 0 and tab.is_disabled("Export cue sheet")
  expect tab.attribute(field, "aria-invalid") == "true"
  expect tab.attribute(other, "aria-invalid") != "true"

  // Until it can be read, nobody knows which captions are over.
  expect not tab.is_visible("Remove 1 caption from before the credits")
  tab.click("Credits")
  tab.click("Show me")
  expect tab.is_focused(field)
}

test "a new caption takes its place by the clock that's set" {
  tab = open_with(Project { ..late_credits(), caption_timecode: "10:00:00:00" })
  import_one(tab, "00:28:31,000 --> 00:28:34,000")
  tab.click("Captions")
  tab.click("Add at playhead")
  expect [1, 2].map(n => tab.value("Caption {n} in")) == ["10:28:30:00", "00:28:31,000"]
}

// Opens a project that has only this caption, in JSON, and one name.
fn open_with_saved_caption(caption: Str) -> BrowserTab {
  block = `{"id": 1, "kind": "cast", "names": "Ann"}`
  open_with_json("\{\"blocks\": [{block}], \"captions\": [{caption}]}")
}

test "a project that was saved with no clock for its captions has one at zero" {
  caption = `{"id": 2, "start": "1", "end": "2", "edge": "bottom"}`
  tab = open_with_saved_caption(caption)
  expect has_frames(tab, 25, 49)
}

test "a caption has its room on either side of midnight" {
  (credits, start, end, first, last) = each(
    ("23:59:50:00", "00:00:05:00", "00:00:08:00", 375, 449),
    ("23:59:50:00", "24:00:05:00", "24:00:08:00", 375, 449),
    ("23:59:50:00", "23:59:58:00", "00:00:02:00", 200, 299),
    ("00:00:01:00", "23:59:58:00", "00:00:02:00", 0, 24),
  )

  tab = open_with(with_typed_caption(starting_at(credits), start, end))
  expect has_frames(tab, first, last)
}

test "a caption that goes out just before it comes in is still a mistake" {
  tab = open_with(with_typed_caption(starting_at("23:59:50:00"), "00:00:08:00", "00:00:05:00"))
  expect tab.is_visible("A caption has to go out after it comes in.")
}

test "a caption that's added after midnight has that day's timecode, and comes last" {
  tab = open_with(with_typed_caption(starting_at("23:59:50:00"), "23:59:52:00", "23:59:53:00"))
  tab.click("Captions")
  for frame in ["375", "225"] {
    tab.type("Playhead", frame)
    tab.click("Add at playhead")
  }

  expect [1, 2, 3].map(n => "{tab.value("Caption {n} in")} {tab.value("Caption {n} out")}")
    == ["23:59:52:00 23:59:53:00", "23:59:59:00 00:00:01:00", "00:00:05:00 00:00:07:00"]
}

const must_choose = "The caption at 00:01.000 isn't placed at an edge. Move it to one in its file, and choose Top or Bottom for it here."

fn import_placed(tab: BrowserTab, setting: Str, code: Str = "") {
  is_vtt = setting.starts_with("line:") or setting.starts_with("region:")
  opening = if is_vtt { "WEBVTT\n" } else { "1" }
  drop(tab, "placed.txt", "{opening}\n00:01.000 --> 00:04.000 {setting}\n{code}Goodnight.\n")
}

fn asks_for_edge(tab: BrowserTab) -> Bool {
  tab.count(css(".picture, .reports")) == 0
    and tab.is_disabled("Export cue sheet")
    and tab.is_visible(must_choose)
}

test "a caption from mid-screen stops the fit until it's given an edge" {
  tab = open_with(fourteen_roles())
  import_placed(tab, "line:45%")
  expect asks_for_edge(tab) and tab.is_visible("Imported 1 caption. 1 plays during the credits.")
  tab.reload()
  expect asks_for_edge(tab)
  save_and_reopen(tab)
  expect asks_for_edge(tab)
  tab.click("Show me")
  expect tab.is_focused("Caption 1 in") and tab.value("Caption 1 position") == "elsewhere"
  tab.type("Caption 1 position", "Top")
  for frame in ["25", "99"] {
    tab.type("Playhead", frame)
    expect tab.attribute(css(".reserved"), "y") == "54"

    // The first name is the highest text, and its top is 47 pixels above its baseline.
    expect (tab.attribute(css(".picture .style-name:not(.style-name ~ *)"), "y")?.to_int() else 0)
        - 47
      >= 222
  }

  tab.click("Undo")
  expect asks_for_edge(tab) and tab.value("Caption 1 position") == "elsewhere"
  tab.type("Caption 1 position", "Bottom")
  expect has_frames(tab, 25, 99)
}

test "a caption from mid-screen needs no edge if it's over before the credits" {
  tab = open_with(starting_at("00:01:00:00"))
  import_placed(tab, "line:45%")
  expect tab.is_enabled("Export cue sheet")
  tab.click("Captions")
  expect tab.texts(css(".remark")) == ["This is over before the credits start."]
  tab.type("is timecode", "00:01:00:00")
  expect asks_for_edge(tab)
}

test "a caption that's placed by a region, coordinates or a code for mid-screen stops the fit" {
  (setting, code) = each(
    ("region:up", ""),
    ("X1:100 X2:600 Y1:50 Y2:100", ""),
    ("", `{\an5}`),
    ("", `{\pos(960,540)}`),
  )

  tab = open_with(fourteen_roles())
  import_placed(tab, setting, code: code)
  expect asks_for_edge(tab)
}

test "a caption that's within a quarter of an edge is at that edge" {
  (setting, top) = each(("line:25%", "54"), ("line:75%", "858"), ("line:-1", "858"))
  tab = open_with(fourteen_roles())
  import_placed(tab, setting)
  tab.type("Playhead", "25")
  expect tab.attribute(css(".reserved"), "y") == top
}

const long_lines: List<Text> = [
  "I never thought that we would see it end.",
  "But here we are, at the very end of it.",
]

fn import_vtt(tab: BrowserTab, lines: [Text], timing: Str = "00:00.000 --> 00:20.000") {
  drop(tab, "one.vtt", "WEBVTT\n\n{timing}\n{lines.join("\n")}\n")
}

fn caption_lines(tab: BrowserTab) -> List<Text> { tab.texts(css(".picture .caption")) }

test "a mark of direction doesn't break a caption's line, or cost the credits any time" {
  tab = open_with(Project { ..eleven_roles(heading: ""), slot: "3" })
  import_vtt(tab, long_lines.map(line => "&lrm;{line}"), timing: "00:00.000 --> 00:03.000")
  expect caption_lines(tab) == long_lines.map(line => "\u{200e}{line}")
  expect cue_outlines(tab) == ["75f 154-858 11"]
}

test "a caption's escapes are shown as their characters" {
  tab = open_with(eleven_roles(heading: ""))
  import_vtt(tab, ["It&#39;s &quot;fine&quot;", "&amp;lt;", "R&D"])
  expect caption_lines(tab) == [`It's "fine"`, "&lt;", "R&D"]
}

const two_short_cards: List<Text> = ["250f 270-730 6", "250f 334-730 5"]

// The height of each of a caption's first two lines.
fn word_heights(tab: BrowserTab) -> List<Text?> {
  ["Hello there,", "old friend."].map(it => tab.attribute(css(".picture .caption", text: it), "y"))
}

test "a caption that's lifted by lines of no-break spaces has room for them" {
  lift = each("x", "&nbsp;", "&#160;", "\u{a0}")
  tab = open_with(eleven_roles())
  import_vtt(tab, ["Hello there,", "old friend.", lift, lift])
  for _ in 0..2 {
    expect cue_outlines(tab) == two_short_cards
    expect word_heights(tab) == ["{770 + 47}", "{834 + 47}"]
    tab.reload()
  }
}

test "a narrow caption has room for the lines that it breaks into" {
  tab = open_with(eleven_roles())
  import_vtt(tab, long_lines, timing: "00:00.000 --> 00:20.000 size:30%")
  for _ in 0..2 {
    expect caption_lines(tab) == [
      "I never thought that",
      "we would see it end.",
      "But here we are, at",
      "the very end of it.",
    ]
    expect cue_outlines(tab) == two_short_cards
    tab.reload()
  }

  tab.click("Captions")
  expect tab.texts(css(".narrow")) == ["Its file makes it narrow, with 21 characters to a line."]
  import_vtt(tab, long_lines, timing: "00:00.000 --> 00:20.000 size:60%")
  expect tab.count(css(".narrow")) == 0
  expect caption_lines(tab) == long_lines and cue_outlines(tab) == ["500f 78-858 11"]
}

test "a caption that was saved before sizes were read has 42 characters to a line" {
  caption = `{"id": 2, "start": "0", "end": "2", "edge": "bottom", "text": "WORDS"}`.replace(
    "WORDS",
    "a".repeat(43),
  )
  tab = open_with_saved_caption(caption)
  expect caption_lines(tab) == ["a".repeat(42), "a"]
}

test "a narrow caption stays narrow when its words are changed, and one Undo takes them back" {
  tab = open_with(eleven_roles())
  import_vtt(tab, ["Hello"], timing: "00:00.000 --> 00:20.000 size:30%")
  expect cue_outlines(tab) == ["500f 78-858 11"]
  tab.click("Captions")
  tab.type("Caption 1 text", "I never thought that we would see it end.\nGoodnight.")
  expect caption_lines(tab) == ["I never thought that", "we would see it end.", "Goodnight."]
  expect cue_outlines(tab) == ["250f 310-770 6", "250f 342-738 5"]
  tab.click("Undo")
  expect cue_outlines(tab) == ["500f 78-858 11"]
}

test "both edges get the tallest caption's depth, and what's left of a list is cut afresh" {
  captions = [
    TypedCaption { id: 2, start: "0", end: "5", text: "1\n2\n3\n4", position: :top },
    TypedCaption { id: 3, start: "10", end: "20", text: "1" },
  ]

  tab = open_with(Project { ..eleven_roles(), captions })
  expect tab.attribute(css(".reserved"), "height") == "{4 * 64 + 40}"
  tab.type("Playhead", "250")
  expect tab.attribute(css(".reserved"), "height") == "{4 * 64 + 40}"
  expect cue_outlines(tab) == ["250f 374-706 4", "250f 206-730 7"]
}
