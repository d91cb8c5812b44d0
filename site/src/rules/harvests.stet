// Reads harvest records, as they're typed or pasted from a spreadsheet.
import csv
import time { Date }
import unicode
import ./cells { cells_of, has_digit, rough_cells, separator_in, separators }
import ./figures { DecimalMark }
import ./headings { Columns, might_be_heading, names_column, read_heading }
import ./reading { Problem, Unreadable }

pub data Harvest { key line: Int, day: Date, number: Text, kilos: Int } where kilos >= 0

pub data Logbook { harvests: List<Harvest> = [], problems: List<Problem> = [] }

// Under a heading that can't be read, a row could have its cells in any order, and in either unit.
type Heading = known(Columns, csv.Separator?) | unclear(line: Int)

// This heading says what rows mean under none, so a file can't take the headings of the one before.
// It's part of the text, and so outlasts a reload, and saving the box.
pub const between_files = "\ndate;field;tonnes # The next file starts here.\n"

// A heading may come anywhere, so that several sheets can be pasted one below another.
pub fn read(text: Str, mark: DecimalMark) -> Logbook {
  var logbook = Logbook {}, heading = Heading.known(Columns {}, none)
  for line in reading.all_lines(text) {
    if not line.has_text() and not passes_for_remark(line.whole) { continue }
    {
      if not line.has_text() { fail reading.stray_hash() }

      cells = cells_in(line)
      if read_heading(cells) is some(columns) {
        separator = separator_in(line.text)
        insist_on_three_if_spaced(cells.size, separator)
        heading = :known(columns, separator)
      } else {
        logbook.harvests.push(read_row(line, cells, heading, mark))
      }
    } catch unreadable {
      logbook.problems.push(Problem { line: line.number, message: unreadable.message })
      if might_be_heading(line) { heading = :unclear(line.number) }
    }
  }

  logbook
}

// A row's first cell may be a ticket such as #41, or a spreadsheet's #N/A, and a heading's may
// be #. But a # before a date is someone setting that row aside.
fn passes_for_remark(line: Str) -> Bool {
  rest = unicode.trim(line).strip_prefix("#") else return false
  cells = rest.split_in(separators)
  if rest.starts_with(" ") or figures.read_date(cells[0]) is not none { return false }
  is_error = rest.starts_with("###") or cells[0].bytes.any(c => c is '/' | '!' | '?')
  cells.count(has_digit) >= (if is_error { 1 } else { 2 }) or cells.count(names_column) >= 2
}

// A # starts a remark even between quotation marks, and so leaves them open.
fn cells_in(line: reading.Line) -> List<Text> {
  cells_of(line.text) catch misquoted {
    if not line.runs_into_hash() { fail misquoted }
    fail cut_short(rough_cells(line.text).last() else "")
  }
}

fn cut_short(cell: Str) -> Unreadable {
  Unreadable {
    message: "A # starts a remark, so it may have cut “{cell}” short. Take it out, or put a space before it if a remark follows.",
  }
}

fn read_row(line: reading.Line, cells: [Text], heading: Heading, mark: DecimalMark) -> Harvest {
  // No harvest comes from a row whose count of cells leaves its columns in doubt.
  claim if succeeds and separator_in(line.text) is none { cells.size == 3 }
  claim if succeeds and heading is :known(above, _) {
    cells.size == above.count or (above.date < 3 and above.field < 3 and above.weight < 3)
  }

  // In a later cell, as in "ticket#55", the # can't have cut anything that's read.
  if line.runs_into_hash() and heading is :known(sheet, _) and cells.size <= sheet.needed() {
    if cells.last() is some(cell) and not cell.is_empty() { fail cut_short(cell) }
  }

  if not cells.any(cell => has_digit(cell)) {
    fail Unreadable {
      message: "If these are headings, they need just one each of “date”, “field”, and “tonnes” or “kg”.",
    }
  }

  separator = separator_in(line.text)
  insist_on_three_if_spaced(cells.size, separator)
  (columns, sheets_separator) = match heading {
    :known(found, between) => (found, between)
    :unclear(above) => fail Unreadable {
      message: "Mend the headings on line {above} first, or put “# ” before that line if it has none.",
    }
  }

  if cells.size != columns.count and not columns.come_first() {
    fail miscounted(line, cells.size, columns)
  }

  // An extra cell may be the second half of a weight such as 3,850, so it isn't ignored.
  if cells.find_last_where(cell => not cell.is_empty()) is some(last) and last >= columns.count {
    fail Unreadable {
      message: "Expected {columns.count} cells, but found {last + 1}. Add a row of headings, or put tabs or semicolons between the cells.",
    }
  }

  harvest = Harvest {
    line: line.number,
    day: reading.date(cells.get(columns.date) else ""),
    number: reading.number(cells.get(columns.field) else ""),
    kilos: reading.amount(cells.get(columns.weight) else "", columns.unit, mark),
  }

  if may_have_slid(cells.size, separator, columns) {
    fail Unreadable {
      message: "Expected {columns.count} cells, but found {cells.size}. Put tabs or semicolons between the cells.",
    }
  }

  // A row with another separator than its heading's was typed, so it won't have quoted 3,850.
  is_typed = separator != sheets_separator and separator == ','
  if is_typed and cells.count(cell => not cell.is_empty()) > 3 {
    fail Unreadable {
      message: "A figure may be cut in two here. Put tabs or semicolons between the cells.",
    }
  }

  harvest
}

// Between spaces, a cell of two words such as "CTC 4" can't be told from two cells.
fn insist_on_three_if_spaced(count: Size, separator: csv.Separator?) {
  if separator is not none or count == 3 { return }
  fail Unreadable {
    message: "Between spaces, a line needs just 3 cells, but this has {count}. Put tabs or semicolons between the cells.",
  }
}

fn miscounted(line: reading.Line, count: Size, columns: Columns) -> Unreadable {
  place = if line.whole.has('#') { " before the #" } else { "" }
  Unreadable {
    message: "Expected {columns.count} cells, but found {count}{place}. Keep the blank ones, and put quotation marks round any that has the separator in it.",
  }
}

// Between spaces, a blank cell vanishes. Between commas, the second half of a weight such as 3,850
// can pass for the next column, and push just a blank cell off the end.
fn may_have_slid(count: Size, separator: csv.Separator?, columns: Columns) -> Bool {
  if separator is none { return count < columns.count }
  separator == ',' and count > columns.count and columns.weight < columns.count - 1
}
