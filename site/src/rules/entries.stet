// Reads a block's lines as the people who are credited, and finds any line that's in doubt.
import unicode
import ./cells { Row }
import ./characters { is_visible, split_at_line_breaks, tidy }
import ./job { Credit, Kind }
import ./project { Block }

// What one line says. Either part may be empty.
pub data Entry { role: Text, name: Text }

fn rows_of(block: Block) -> List<Row> { split_at_line_breaks(block.names).map(line => Row(line)) }

fn entry_on(row: Row, kind: Kind) -> Entry {
  claim result.name.is_empty() or is_visible(result.name)

  if kind is :solo { return Entry { role: "", name: row.whole() } }
  Entry { role: row.role(), name: row.name() }
}

fn entries_in(block: Block) -> List<Entry> { rows_of(block).map(row => entry_on(row, block.kind)) }

pub fn people_in(block: Block) -> List<Entry> {
  entries_in(block).filter(entry => not entry.name.is_empty())
}

// The roles that are left out, because they have no name yet.
pub fn unfilled_roles(block: Block) -> List<Text> {
  entries_in(block).filter(it => it.name.is_empty() and not it.role.is_empty()).map(it => it.role)
}

pub fn credits_in(blocks: [Block]) -> List<Credit> {
  claim result == typed_credits(blocks)
  claim every credit in result { is_visible(credit.name) }

  var credits = List<Credit>()
  for at, block in blocks { credits.append(block_credits(block, at)) }

  credits
}

fn block_credits(block: Block, at: Size) -> List<Credit> {
  claim result == typed_in(block, at)
  claim every credit in result { is_visible(credit.name) }

  (kind, heading) = (block.kind, shown_heading(block.heading))
  people_in(block).map(it => Credit { block: at, kind, heading, role: it.role, name: it.name })
}

fn shown_heading(typed: Str) -> Text { unicode.upper(tidy(typed)) }

// There's a credit for each line that has a name, block by block and line by line.
pub spec fn typed_credits(blocks: [Block]) -> [Credit] {
  last = blocks.last() else return []
  typed_credits(blocks[..blocks.size - 1]) + typed_in(last, blocks.size - 1)
}

spec fn typed_in(block: Block, at: Size) -> [Credit] {
  heading = shown_heading(block.heading)
  rows_of(block)
    .map(row => entry_on(row, block.kind))
    .filter(entry => not entry.name.is_empty())
    .map(it => Credit { block: at, kind: block.kind, heading, role: it.role, name: it.name })
}

// Why it would take a guess to read a line, and how to mend it.
pub table Doubt | advice: Str {
  second_name   | "has more than one cell, and a single card is one person's. Put each name on a line of its own, and a role in the heading."
  third_cell    | "has more than a role and a name. Put each person on a line of their own, as Role | Name."
  one_sided     | "has two cells on one side of its bar. Put each person on a line of their own, as Role | Name."
  role_or_name  | "could be a role or a name. If it's a role, type its name after the tab, or put | for the tab to leave it out. If it's a name, take the tab out."
}

pub data DoubtfulLine { line: Text, doubt: Doubt }

pub fn first_doubt(block: Block) -> DoubtfulLine? {
  claim (result is none) == is_beyond_doubt(block)

  rows = rows_of(block)
  has_roles = rows.any(row => row.has_role_and_name())
  for row in rows {
    doubt = doubt_about(row, block.kind, has_roles) else continue
    return DoubtfulLine { line: row.line, doubt }
  }

  none
}

fn doubt_about(row: Row, kind: Kind, is_among_roles: Bool) -> Doubt? {
  if kind is :solo {
    return if row.filled_cells() > 1 { :second_name } else { none }
  }

  if row.filled_cells() > 2 { return :third_cell }
  if row.has_two_on_one_side() { return :one_sided }
  if is_among_roles and row.ends_at_first_tab() { :role_or_name } else { none }
}

// Whether each line can be read without a guess at who it stands for.
pub spec fn is_beyond_doubt(block: Block) -> Bool {
  rows = rows_of(block)
  every row in rows {
    if block.kind is :solo {
      row.filled_cells() <= 1
    } else {
      row.filled_cells() <= 2
        and not row.has_two_on_one_side()
        and not (row.ends_at_first_tab() and rows.any(it => it.has_role_and_name()))
    }
  }
}
