// Checks a sheet's headings and roles, for a plan.
import ./job { Credit }
import ./sheet { Label, Sheet }

// Whether each block has its heading, each name its role, and the sheet has no other note. The
// credits are those whose names it has.
pub fn are_right(credits: [Credit], sheet: Sheet) -> Bool {
  require credits.size == sheet.names.size
  claim if result {
    every note in sheet.notes { belongs(note, credits) }
  }

  claim if result {
    every i, credit in credits { has_role(credit, sheet.names[i], sheet.notes) }
  }

  var next = 0
  for i, credit in credits {
    invariant every j in 0..next { belongs(sheet.notes[j], credits) }

    (name, ahead) = (sheet.names[i], sheet.names.get(i - 1))
    if not credit.heading.is_empty() and credits.get(i - 1)?.block != credit.block {
      heading = sheet.notes.get(next) else return false
      if heading.text != credit.heading or not comes_between(heading, ahead, name) { return false }
      next += 1
    }

    if not credit.role.is_empty() {
      role = sheet.notes.get(next) else return false
      if role.text != credit.role or not comes_between(role, ahead, name) { return false }
      if role.band() != name.band() { return false }
      next += 1
    }
  }

  next == sheet.notes.size
}

// Whether a note is read just before its name, and after the name that's ahead of that.
fn comes_between(note: Label, ahead: Label?, name: Label) -> Bool {
  note.is_read_before(name) and (ahead?.is_read_before(note) else true)
}

pub spec fn belongs(note: Label, credits: [Credit]) -> Bool {
  any credit in credits { note.text == credit.heading or note.text == credit.role }
}

pub spec fn has_role(credit: Credit, name: Label, notes: [Label]) -> Bool {
  credit.role.is_empty() or any note in notes {
    note.text == credit.role and note.top == name.top and note.style.height == name.style.height
  }
}
