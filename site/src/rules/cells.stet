// Divides a typed line into cells, at its tabs and bars. All that's asked about a line is answered
// from those cells.
import ./characters { tidy, visible_or_empty }

// What comes just before a cell.
table Divider | text: Str {
  line_start  | ""
  tab         | "\t"
  bar         | "|"
}

data Cell { divider: Divider, text: Str }

// In a list, the cells before `name_start` are the role's, and the rest are the name's.
pub type Row { pub readonly line: Str, cells: List<Cell>, name_start: Size }

pub fn Row.new(line: Str) -> Row {
  var cells = List<Cell>(), divider = Divider.line_start
  for between_bars in line.split('|') {
    for text in between_bars.split('\t') {
      cells.push(Cell { divider, text: visible_or_empty(text) })
      divider = :tab
    }

    divider = :bar
  }

  name_start = name_start_in(cells)
  Row { line, cells, name_start }
}

fn Cell.is_filled(self) -> Bool { not @text.is_empty() }

fn count_filled(cells: [Cell]) -> Int { cells.count(cell => cell.is_filled()) }

// The dividers between these cells are kept, so a spare bar shows, and a tab is a space.
fn text_of(cells: [Cell]) -> Text {
  var text = ""
  for i, cell in cells {
    if i > 0 { text.add(cell.divider.text) }
    text.add(cell.text)
  }

  tidy(text)
}

// The name begins at the first bar. A row from a spreadsheet has none, and may have empty cells
// anywhere, so there the name follows the first of two filled cells. Otherwise there's no role.
fn name_start_in(cells: [Cell]) -> Size {
  if cells.find_where(cell => cell.divider is :bar) is some(bar) { return bar }
  first = cells.find_where(cell => cell.is_filled()) else return 0
  if count_filled(cells) > 1 { first + 1 } else { 0 }
}

fn Row.role_cells(self) -> [Cell] { @cells[..@name_start] }

fn Row.name_cells(self) -> [Cell] { @cells[@name_start..] }

pub fn Row.role(self) -> Text { text_of(@role_cells()) }

pub fn Row.name(self) -> Text { text_of(@name_cells()) }

// A single card has no roles, so all of its line is the name.
pub fn Row.whole(self) -> Text { text_of(@cells) }

pub fn Row.filled_cells(self) -> Int { count_filled(@cells) }

pub fn Row.has_role_and_name(self) -> Bool {
  count_filled(@role_cells()) > 0 and count_filled(@name_cells()) > 0
}

pub fn Row.has_two_on_one_side(self) -> Bool {
  count_filled(@role_cells()) > 1 or count_filled(@name_cells()) > 1
}

// Whether only the first cell is filled, and a tab follows it.
pub fn Row.ends_at_first_tab(self) -> Bool {
  @cells.get(1)?.divider == :tab and @cells[0].is_filled() and @filled_cells() == 1
}
