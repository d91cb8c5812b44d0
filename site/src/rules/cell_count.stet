// Judges whether a line's count of cells leaves its columns in doubt, by README.md's three rules.
import ./cells { Cells }
import ./headings { Columns, Heading }
import ./reading { Line, Unreadable }

// The row is reported either way. A `suspect` count only suggests a slip, so it's the last thing
// that a row is told.
pub type Miscount = wrong(Unreadable) | suspect(Unreadable)

// The first rule that a row breaks gives its message.
pub fn miscount_in(line: Line, cells: Cells, heading: Heading) -> Miscount? {
  // Rule 1: between spaces, a line has just three cells.
  if not_three_between_spaces(cells) is some(fault) { return :wrong(fault) }

  // Rule 2: a row has as many cells as its heading.
  :known(columns, headings_separator) = heading else return none
  if cells.texts.size != columns.count {
    if not columns.come_first() { return :wrong(unlike_heading(line, cells, columns)) }

    // Rule 3: if the date, the field and the weight come first, it needn't, unless there's a slip.
    if slip_in_short_or_long_row(cells, columns) is some(miscount) { return miscount }
  }

  // The rest of rule 2. A row with commas under a heading that has none was typed, so it won't have
  // quoted 3,850.
  is_typed = cells.separator == ',' and headings_separator != ','
  if is_typed and cells.texts.count(cell => not cell.is_empty()) > 3 {
    return :suspect(Unreadable { message: "A figure may be cut in two here. {use_tabs}" })
  }

  none
}

const use_tabs = "Put tabs or semicolons between the cells."

// Between spaces, a cell of two words such as "CTC 4" can't be told from two cells. This goes for a
// heading too.
pub fn not_three_between_spaces(cells: Cells) -> Unreadable? {
  count = cells.texts.size
  if cells.separator is not none or count == 3 { return none }
  Unreadable {
    message: "Between spaces, a line needs just 3 cells, but this has {count}. {use_tabs}",
  }
}

fn unlike_heading(line: Line, cells: Cells, columns: Columns) -> Unreadable {
  place = if line.has_remark() { " before the #" } else { "" }
  Unreadable {
    message: "Expected {columns.count} cells, but found {cells.texts.size}{place}. Keep the blank ones, and put quotation marks round any that has the separator in it.",
  }
}

fn slip_in_short_or_long_row(cells: Cells, columns: Columns) -> Miscount? {
  // An extra cell may be the second half of a weight such as 3,850, so only a blank one is ignored.
  if cells.texts.find_last_where(cell => not cell.is_empty()) is some(last)
      and last >= columns.count {
    return :wrong(Unreadable {
      message: "Expected {columns.count} cells, but found {last + 1}. Add a row of headings, or put tabs or semicolons between the cells.",
    })
  }

  if not may_have_slid(cells, columns) { return none }
  :suspect(Unreadable {
    message: "Expected {columns.count} cells, but found {cells.texts.size}. {use_tabs}",
  })
}

// Between spaces, a blank cell vanishes. Between commas, the second half of a weight such as 3,850
// can pass for the next column, and push just a blank cell off the end.
fn may_have_slid(cells: Cells, columns: Columns) -> Bool {
  count = cells.texts.size
  if cells.separator is none { return count < columns.count }
  cells.separator == ',' and count > columns.count and columns.weight < columns.count - 1
}
