// What a # means in a line of harvests. It starts a remark, wherever it is. But it may have been
// meant as part of a cell, so a line is reported if the remark could hide a whole row, or the end
// of a cell that's read.
import unicode
import ./cells { Cells, cells_of, has_digit, rough_cells, separators }
import ./figures
import ./headings { Heading, names_column }
import ./reading { Line, Unreadable }

// Returns none for a line that's blank, or only a remark.
pub fn cells_before_remark(line: Line) -> Cells? {
  if not line.has_text() {
    if hides_a_row(line.whole) { fail reading.stray_hash() }
    return none
  }

  // A # starts a remark even between quotation marks, and so leaves them open.
  cells_of(line.text) catch misquoted {
    if not line.runs_into_hash() { fail misquoted }
    fail cut_short(rough_cells(line.text).last() else "")
  }
}

// A row's first cell may be a ticket such as #41, or a spreadsheet's #N/A, and a heading's may
// be #. But a # before a date is someone setting that row aside.
fn hides_a_row(line: Str) -> Bool {
  rest = unicode.trim(line).strip_prefix("#") else return false
  cells = rest.split_in(separators)
  if rest.starts_with(" ") or figures.read_date(cells[0]) is not none { return false }
  is_error = rest.starts_with("###") or cells[0].bytes.any(c => c is '/' | '!' | '?')
  cells.count(has_digit) >= (if is_error { 1 } else { 2 }) or cells.count(names_column) >= 2
}

// Refuses a row such as "2019-06-01;1;40#00". In a cell after those that are read, as in
// "ticket#55", the # can't have cut anything that matters.
pub fn insist_on_uncut(line: Line, cells: Cells, heading: Heading) {
  if not line.runs_into_hash() { return }
  :known(columns, _) = heading else return
  last = cells.texts.last() else return
  if cells.texts.size <= columns.needed() and not last.is_empty() { fail cut_short(last) }
}

fn cut_short(cell: Str) -> Unreadable {
  Unreadable {
    message: "A # starts a remark, so it may have cut “{cell}” short. Take it out, or put a space before it if a remark follows.",
  }
}
