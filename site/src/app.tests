import test_tabs { css, open_tab, wait }
import ./page_helpers { clock, names_on_screen, open_with, small_project }

import ./rules/project { Block, Project, TypedCaption, TypedTerms }

with test_tabs

test "a first visit shows the sample, already fitted" {
  tab = open_tab("/")
  expect names_on_screen(tab) == ["Ines Calloway"]
}

test "the preview plays in real time, stops on its last frame, and can be played again" {
  tab = open_with(small_project())
  tab.click("Play")
  wait(3900ms)
  expect names_on_screen(tab) == ["Wyn West"]
  wait(200ms)
  expect names_on_screen(tab).size == 4 and tab.is_visible("Cue 2 of 3")
  wait(11s)
  expect clock(tab) == "10:00:13:24" and names_on_screen(tab) == ["Eve Eng", "Fay Fox"]
  tab.click("Play")
  wait(1s)
  tab.click("Pause")
  wait(1s)
  expect clock(tab) == "10:00:01:00"
}

test "the buttons go from cut to cut" {
  tab = open_with(small_project())
  for expected in ["10:00:04:00", "10:00:10:00", "10:00:13:24"] {
    tab.click("Next cue")
    expect clock(tab) == expected
  }

  for expected in ["10:00:10:00", "10:00:04:00", "10:00:00:00", "10:00:00:00"] {
    tab.click("Previous cue")
    expect clock(tab) == expected
  }
}

test "a caption and its area show only while it's up" {
  tab = open_with(small_project())
  expect tab.count(css(".picture .caption, .reserved")) == 0
  tab.click("Play")
  wait(2s)
  expect tab.texts(css(".picture .caption")) == ["Goodnight."]
  expect tab.attribute(css(".reserved"), "y") == "858"
  tab.click("Guides")
  expect tab.count(css(".reserved")) == 0
  wait(1100ms)
  expect tab.count(css(".picture .caption")) == 0
}

test "captions that share one frame are both drawn in it, inside their area" {
  captions = [
    TypedCaption { id: 8, start: "10:00:02:00", end: "10:00:03:00", text: "C\nD" },
    TypedCaption { id: 9, start: "10:00:01:00", end: "10:00:02:01", text: "A\nB" },
  ]

  tab = open_with(Project { ..small_project(), captions })
  tab.type("Playhead", "50")
  expect tab.texts(css(".picture .caption")) == ["C", "D", "A", "B"]
  expect tab.attribute(css(".reserved"), "y") == "730"
  expect tab.attribute(css(".picture .caption", text: "C"), "y") == "{770 + 47}"
}

test "the keys step, jump, play and undo" {
  tab = open_with(small_project())
  for key in ["l", "l", "j", ",", ",", "."] { tab.press(key) }
  expect clock(tab) == "10:00:03:24"
  tab.press("space")
  expect tab.is_visible("Pause")
  tab.press("k")
  expect tab.is_visible("Play")
  tab.click("Remove Crew")
  tab.press("ctrl+z")
  expect tab.is_visible("Edit Crew")
}

test "a key that's typed in a field isn't a shortcut" {
  tab = open_with(small_project())
  tab.press_in("Programme", "l")
  expect clock(tab) == "10:00:00:00"
}

test "the help opens and closes" {
  tab = open_with(small_project())
  tab.press("?")
  expect tab.is_visible("How it works")
  tab.click("Close")
  expect not tab.is_visible("How it works")
}

test "nothing spills over the side of a phone's screen" {
  tab = open_tab("/")
  tab.resize(360, 740)
  for step in ["Edit Cast", "Captions", "Settings", "Time per name", "1 column"] {
    tab.click(step)
    expect not tab.overflows_horizontally(css("html"))
  }
}

// There are 60 departments of 25 names, and a caption for four of every five seconds in an hour.
fn feature_film() -> Project {
  blocks = List.filled_by(60, id => Block {
    id,
    kind: :department,
    heading: "Unit {id}",
    names: List.filled_by(25, i => "Firstname Lastname {id}-{i}").join("\n"),
  })

  captions = List.filled_by(720, i => TypedCaption {
    id: 100 + i,
    start: "{i * 5}",
    end: "{i * 5 + 4}",
    text: "Line {i}",
  })

  Project { blocks, captions, slot: "15:00" }
}

test "a feature film's credits fit, as cards and as a roll" {
  set_time_limit(120s)
  tab = open_with(feature_film())
  expect tab.texts(css(".total"))[0].ends_with("1,500 names, 22,500 frames in all")
  tab.click("Roll")
  expect tab.texts(css(".total")) == ["1 cue, 1,500 names, 22,500 frames in all"]
}

test "a feature film's cards fade, and the longest fade of all is refused" {
  set_time_limit(120s)
  tab = open_with(Project { ..feature_film(), card_fade: "0.5" })
  expect tab.texts(css(".total"))[0].ends_with("1,500 names, 22,500 frames in all")
  expect tab.texts(css(".reports td:last-child")).all(fade => fade == "13")
  tab.click("Settings")
  tab.type("Card fade", "99:59:59:24")
  expect tab.is_visible("But no slot can reach 100 hours.")
}

// A card fits in each of these gaps, so a search that tried them all would run out of time.
test "a feature film's credits keep their terms among many long gaps between captions" {
  var film = Project { ..feature_film(), slot: "200000f" }
  for i, edit caption in film.captions {
    (caption.start, caption.end) = ("{i * 12}", "{i * 12 + 1}")
    if i % 3 == 0 { caption.position = :top }
  }

  for i, starts_at in ["", "7777f"] {
    terms = TypedTerms { has_equal_time: true, starts_at }
    film.blocks.insert(i, Block { id: 90 + i, kind: :solo, names: "Ann Lee", terms })
  }

  tab = open_with(film)
  expect tab.texts(css(".cue.kind-solo span")) == ["311.08 s", "311.08 s"]
  expect tab.texts(css(".total"))[0].ends_with("1,502 names, 200,000 frames in all")
}

test "a roll is drawn where it should be, and fades out above a caption's area" {
  // The window is 804 high and the sheet 128, so at 233 frames it moves 4 pixels a frame.
  blocks = [Block { id: 1, kind: :department, names: "Ann\nBo" }]
  captions = [TypedCaption { id: 2, start: "0", end: "5" }]
  tab = open_with(Project { blocks, captions, format: :roll, slot: "233f" })
  tab.type("Playhead", "15")
  expect names_on_screen(tab).is_empty()
  tab.type("Playhead", "21")
  expect names_on_screen(tab) == ["Ann"] and tab.attribute(css(".credit"), "opacity") == "0.5"
  tab.type("Playhead", "31")
  expect tab.attribute(css(".credit"), "opacity") == "1"
  expect tab.attribute(css(".credit"), "y") == "{858 - 124 + 47}"
}

test "the preview keeps to real time at another frame rate" {
  tab = open_with(Project { ..small_project(), rate: :fps_50 })
  tab.click("Play")
  wait(2s)
  expect clock(tab) == "10:00:02:00"
}

test "a saved project that can't be read gives way to the sample, and is kept" {
  tab = open_tab("/")
  tab.store(:local, "project", "broken")
  tab.reload()
  tab.type("Slot", "40")
  expect names_on_screen(tab) == ["Ines Calloway"]
  expect tab.stored(:local, "project.unread") == "broken"
}

test "clicking and typing at random breaks nothing" {
  set_time_limit(120s)
  tab = open_with(small_project())
  tab.set_frame_rate(4)
  tab.run_random_steps(150)
}
