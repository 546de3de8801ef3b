import test_tabs { css, wait }
import ./page_helpers { clock, fading_cards, names_on_screen, open_with, small_project, strength }
import ./rules/project { Project }

with test_tabs

test "the preview plays in real time, stops on its last frame, and can be played again" {
  tab = open_with(small_project())
  tab.click("Play")
  wait(3900ms)
  expect names_on_screen(tab) == ["Wyn West"]
  wait(200ms)
  expect names_on_screen(tab).size == 4 and tab.is_visible("Cue 2 of 3")
  wait(11s)
  expect clock(tab) == "10:00:13:24" and names_on_screen(tab) == ["Eve Eng", "Fay Fox"]
  tab.click("Play")
  wait(1s)
  tab.click("Pause")
  wait(1s)
  expect clock(tab) == "10:00:01:00"
}

test "the preview keeps to real time at another frame rate" {
  tab = open_with(Project { ..small_project(), rate: :fps_50 })
  tab.click("Play")
  wait(2s)
  expect clock(tab) == "10:00:02:00"
}

test "the buttons go from cut to cut" {
  tab = open_with(small_project())
  for expected in ["10:00:04:00", "10:00:10:00", "10:00:13:24"] {
    tab.click("Next cue")
    expect clock(tab) == expected
  }

  for expected in ["10:00:10:00", "10:00:04:00", "10:00:00:00", "10:00:00:00"] {
    tab.click("Previous cue")
    expect clock(tab) == expected
  }
}

test "the playhead stays in a slot that's shortened, and stops if the fit is lost" {
  tab = open_with(small_project())
  for _ in 0..3 { tab.click("Next cue") }
  tab.type("Slot", "8")
  expect clock(tab) == "10:00:07:24"
  tab.click("Play")
  tab.type("Slot", "1")
  wait(100ms)
  expect tab.is_disabled("Play")
}

test "opening a block shows it in the preview" {
  tab = open_with(small_project())
  tab.click("Edit Cast")
  expect clock(tab) == "10:00:10:00" and tab.texts(css(".block.on-air b")) == ["Cast"]
  tab.click("Roll")
  tab.click("Edit Crew")
  expect names_on_screen(tab).has("Annabel Anderson")
}

test "opening a block, or choosing its cue, shows its card at full strength" {
  tab = open_with(fading_cards())
  tab.click("Edit Produced by")
  expect names_on_screen(tab) == ["Bo Wu"] and strength(tab) == "1"
  tab.click("Show cue 2")
  expect clock(tab) == "10:00:05:04" and strength(tab) == "1"
  tab.click("Next cue")
  expect clock(tab) == "10:00:10:00" and strength(tab) == "0.2"
}
