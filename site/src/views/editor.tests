import test_tabs { css, open_tab }
import ../page_helpers { eleven_roles, open_with }
import ../rules/project { Block, Project }

with test_tabs

test "a mistake in a setting can be found from another tab" {
  (field, project) = each(
    ("Fastest reading speed", Project { ..eleven_roles(), speed: "fast" }),
    ("Credits start at", Project { ..eleven_roles(), start: "noon" }),
    ("Minimum for each name", Project { ..eleven_roles(), minimum: "0" }),
  )

  tab = open_with(project)
  expect tab.is_visible("Edit Cast")
  tab.click("Show me")
  expect tab.is_focused(field) and tab.attribute(field, "aria-invalid") == "true"
}

test "the captions can be reached from a list of blocks that's taller than the window" {
  blocks = List.filled_by(30, id => Block { id, kind: :department, names: "Ann" })
  tab = open_with(Project { blocks })
  tab.resize(1400, 900)
  tab.click("Captions")
  expect tab.is_visible("Caption time")
}

test "no row of tabs is squeezed, in any part of the editor or any window" {
  (width, height) = each((1400, 900), (1000, 400), (360, 500))
  tab = open_tab("/")
  tab.resize(1400, 3000)
  rows = [css(".editor [role=tablist]"), css(".reports [role=tablist]")]
  roomy = rows.map(row => tab.bounding_box(row).height)
  for part in ["Credits", "Captions", "Settings"] {
    tab.resize(1400, 3000)
    tab.click(part)
    tab.resize(width, height)
    for i, row in rows { expect tab.bounding_box(row).height >= roomy[i] }
  }
}
