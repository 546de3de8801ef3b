import test_tabs { css, open_tab }
import ./page_helpers { choose, names_on_screen, open_with, small_project }
import ./rules/project { Block, Project, TypedCaption, TypedTerms }

with test_tabs

test "a first visit shows the sample, already fitted" {
  tab = open_tab("/")
  expect names_on_screen(tab) == ["Ines Calloway"]
}

const example_cue_sheet = """
  Cue,In,Out,Frames,Frame rate,Type,Columns,Top (px),Bottom (px),Speed (px/frame),Captions,Text,Terms,Fade (frames)
  "1","00:00:00:00","00:00:05:00","125","25","Card","1","438","642","","1","CAST
  Nurse | Ann Lee
  Cook | Bo Wu","","0"
  "2","00:00:05:00","00:00:10:00","125","25","Single card","1","430","650","","0","DIRECTED BY
  Cy Roe","","0"
  """

test "README.md's example runs as it's shown" {
  tab = open_tab("/")
  choose(tab, "Start a new project")
  tab.click("Add Cast list")
  tab.type("Names", "Nurse | Ann Lee\nCook | Bo Wu")
  tab.click("Add Single card")
  tab.type("Heading", "Directed by")
  tab.type("Name", "Cy Roe")
  tab.type("Slot", "10")
  tab.click("Captions")
  tab.click("Add at playhead")
  tab.type("Caption 1 in", "1")
  tab.type("Caption 1 out", "3")
  tab.type("Caption 1 text", "Goodnight.")
  tab.click("Export cue sheet")
  expect tab.downloads()[0].text().lines().join("\n") == example_cue_sheet
  tab.type("Slot", "5")
  expect tab.is_visible("Needs 1.00 s more") and tab.is_visible("Make the slot 00:00:06:00")
}

test "nothing spills over the side of a phone's screen" {
  tab = open_tab("/")
  tab.resize(360, 740)
  for step in ["Edit Cast", "Captions", "Settings", "Time per name", "1 column"] {
    tab.click(step)
    expect not tab.overflows_horizontally(css("html"))
  }
}

// There are 60 departments of 25 names, and a caption for four of every five seconds in an hour.
fn feature_film() -> Project {
  blocks = List.filled_by(60, id => Block {
    id,
    kind: :department,
    heading: "Unit {id}",
    names: List.filled_by(25, i => "Firstname Lastname {id}-{i}").join("\n"),
  })

  captions = List.filled_by(720, i => TypedCaption {
    id: 100 + i,
    start: "{i * 5}",
    end: "{i * 5 + 4}",
    text: "Line {i}",
  })

  Project { blocks, captions, slot: "15:00" }
}

test "a feature film's credits fit, as cards and as a roll" {
  set_time_limit(120s)
  tab = open_with(feature_film())
  expect tab.texts(css(".total"))[0].ends_with("1,500 names, 22,500 frames in all")
  tab.click("Roll")
  expect tab.texts(css(".total")) == ["1 cue, 1,500 names, 22,500 frames in all"]
}

test "a feature film's cards fade, and the longest fade of all is refused" {
  set_time_limit(120s)
  tab = open_with(Project { ..feature_film(), card_fade: "0.5" })
  expect tab.texts(css(".total"))[0].ends_with("1,500 names, 22,500 frames in all")
  expect tab.texts(css(".reports td:last-child")).all(fade => fade == "13")
  tab.click("Settings")
  tab.type("Card fade", "99:59:59:24")
  expect tab.is_visible("But no slot can reach 100 hours.")
}

// A card fits in each of these gaps, so a search that tried them all would run out of time.
test "a feature film's credits keep their terms among many long gaps between captions" {
  var film = Project { ..feature_film(), slot: "200000f" }
  for i, edit caption in film.captions {
    (caption.start, caption.end) = ("{i * 12}", "{i * 12 + 1}")
    if i % 3 == 0 { caption.position = :top }
  }

  for i, starts_at in ["", "7777f"] {
    terms = TypedTerms { has_equal_time: true, starts_at }
    film.blocks.insert(i, Block { id: 90 + i, kind: :solo, names: "Ann Lee", terms })
  }

  tab = open_with(film)
  expect tab.texts(css(".cue.kind-solo span")) == ["311.08 s", "311.08 s"]
  expect tab.texts(css(".total"))[0].ends_with("1,502 names, 200,000 frames in all")
}

test "clicking and typing at random breaks nothing" {
  set_time_limit(120s)
  tab = open_with(small_project())
  tab.set_frame_rate(4)
  tab.run_random_steps(150)
}
