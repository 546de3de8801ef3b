// Sets credits in columns. Names run across each row and then down, so that they're read, and come
// into a roll, in their given order.
import ./job { Credit }
import ./lettering { Style }
import ./screen
import ./sheet { Label, Sheet }

const gutter = 36
const column_gap = 110
const block_gap = 56

pub type Columns = Int where 1 <= it <= 3

// How one block is set. Its credits are those from `first` up to `end`.
pub data Grid { first: Size, end: Size, columns: Int, role_width: Int, name_width: Int }

// This credit, or its heading, doesn't fit across the picture even in one column. With `beside`,
// each line of its block would fit, but the role `text` can't line up with that other line's name.
pub data TooWide { credit: Size, text: Text, beside: Text? = none }

// Gives each block as many columns as its longest names leave room for, up to `most`.
pub fn grids(credits: [Credit], most: Columns) -> List<Grid> {
  var found = List<Grid>(), first = 0
  for i, credit in credits {
    if credit.kind is :solo or credits.get(i + 1)?.block != credit.block {
      found.push(grid_for(credits, first, i + 1, most))
      first = i + 1
    }
  }

  found
}

fn grid_for(credits: [Credit], first: Size, end: Size, most: Columns) -> Grid {
  block = credits[first..end]
  grid = one_column(credits, first, end)
  if grid.cell_width() > screen.safe_width { fail widest_of(credits, first, end) }
  if heading_style(block[0]).width_of(block[0].heading) > screen.safe_width {
    fail TooWide { credit: first, text: block[0].heading }
  }

  // Four names take two rows in either two columns or three, and two look better.
  room = (screen.safe_width + column_gap) / (grid.cell_width() + column_gap)
  rows = block.size.ceil_div(min(room, most))
  Grid { ..grid, columns: block.size.ceil_div(rows) }
}

fn one_column(credits: [Credit], first: Size, end: Size) -> Grid {
  block = credits[first..end]
  role_width = block.map(credit => Style.role.width_of(credit.role)).max() else 0
  name_width = block.map(credit => Style.name.width_of(credit.name)).max() else 0

  // An even width has a middle to center the names on.
  Grid { first, end, columns: 1, role_width, name_width: name_width.round_up(2) }
}

fn widest_of(credits: [Credit], first: Size, end: Size) -> TooWide {
  for credit in first..end {
    if one_column(credits, credit, credit + 1).cell_width() > screen.safe_width {
      return TooWide { credit, text: "{credits[credit].role} {credits[credit].name}".trim() }
    }
  }

  block = credits[first..end]
  role = block.max_by(it => Style.role.width_of(it.role))?.role else panic("it has a credit")
  name = block.max_by(it => Style.name.width_of(it.name))?.name else panic("it has a credit")
  TooWide { credit: first, text: role, beside: name }
}

fn Grid.cell_width(self) -> Int {
  if @role_width > 0 { @role_width + gutter + @name_width } else { @name_width }
}

fn heading_style(credit: Credit) -> Style {
  if credit.kind is :solo { :solo_heading } else { :heading }
}

// How many rows of a block fit in this height, under its heading.
pub fn rows_in(height: Int, credit: Credit) -> Int {
  heading = if credit.heading.is_empty() { 0 } else { heading_style(credit).height }
  (height - heading) / Style.name.height
}

// Sets the credits from `first` up to `end`. A block that's continued has its heading again.
pub fn sheet_of(credits: [Credit], grids: [Grid], first: Size, end: Size) -> Sheet {
  var sheet = Sheet { first }
  for grid in grids[grids.partition_point(grid => grid.end <= first)..] {
    if grid.first >= end { break }
    add_block(edit sheet, credits[max(grid.first, first)..min(grid.end, end)], grid)
  }

  sheet
}

fn add_block(edit sheet: Sheet, block: [Credit], grid: Grid) {
  if sheet.height > 0 { sheet.height += block_gap }
  if not block[0].heading.is_empty() {
    style = heading_style(block[0])
    sheet.notes.push(centered(block[0].heading, style, sheet.height))
    sheet.height += style.height
  }

  if block[0].kind is :solo { return add_solo(edit sheet, block[0]) }
  for row in block.chunks(grid.columns) { add_row(edit sheet, row, grid) }
}

fn add_solo(edit sheet: Sheet, credit: Credit) {
  is_too_wide = Style.solo_name.width_of(credit.name) > screen.safe_width
  style: Style = if is_too_wide { :name } else { :solo_name }
  sheet.names.push(centered(credit.name, style, sheet.height))
  sheet.height += style.height
}

fn add_row(edit sheet: Sheet, row: [Credit], grid: Grid) {
  top = sheet.height
  for column, credit in row {
    left = cell_left(grid, column, row.size)
    if grid.role_width == 0 {
      x = left + grid.name_width / 2
      sheet.names.push(Label { text: credit.name, style: :name, x, anchor: :middle, top })
      continue
    }

    x = left + grid.role_width
    sheet.names.push(Label { text: credit.name, style: :name, x: x + gutter, anchor: :start, top })
    if not credit.role.is_empty() {
      sheet.notes.push(Label { text: credit.role, style: :role, x, anchor: :end, top })
    }
  }

  sheet.height += Style.name.height
  sheet.columns = max(sheet.columns, row.size)
}

// A row is centered, even a short one at the end of its block. If a role and a name are alone in
// theirs, the gutter between them goes as near the center as it can, to line up with other blocks.
fn cell_left(grid: Grid, column: Int, cells: Int) -> Int {
  if grid.columns == 1 and grid.role_width > 0 {
    furthest = screen.safe_left + screen.safe_width - grid.cell_width()
    return (screen.center - gutter / 2 - grid.role_width).clamp(screen.safe_left, furthest)
  }

  step = grid.cell_width() + column_gap
  screen.center - (cells * step - column_gap) / 2 + column * step
}

fn centered(text: Str, style: Style, top: Int) -> Label {
  Label { text, style, x: screen.center, anchor: :middle, top }
}
