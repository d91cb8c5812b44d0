// Reads harvest records, as they're typed or pasted from a spreadsheet.
import time { Date }
import ./cell_count { miscount_in, not_three_between_spaces }
import ./cells { Cells, has_digit, separator_in }
import ./figures { DecimalMark }
import ./headings { Columns, Heading, might_be_heading, read_heading }
import ./reading { Line, Problem, Unreadable }
import ./remarks

pub data Harvest { key line: Int, day: Date, number: Text, kilos: Int } where kilos >= 0

pub data Logbook { harvests: List<Harvest> = [], problems: List<Problem> = [] }

// This heading says what rows mean under none, so a file can't take the headings of the one before.
// It's part of the text, and so outlasts a reload, and saving the box.
pub const between_files = "\ndate;field;tonnes # The next file starts here.\n"

// A heading may come anywhere, so that several sheets can be pasted one below another.
pub fn read(text: Str, mark: DecimalMark) -> Logbook {
  var logbook = Logbook {}, heading = Heading.known(Columns {}, none)
  for line in reading.all_lines(text) {
    {
      cells = remarks.cells_before_remark(line) else continue
      if read_heading(cells.texts) is some(columns) {
        if not_three_between_spaces(cells) is some(fault) { fail fault }
        heading = :known(columns, cells.separator)
      } else {
        logbook.harvests.push(read_row(line, cells, heading, mark))
      }
    } catch unreadable {
      logbook.problems.push(Problem { line: line.number, message: unreadable.message })
      if might_be_heading(line) { heading = :unclear(line.number) }
    }
  }

  logbook
}

// A row gets one message, from the first check that it fails, so their order matters. A check comes
// early if its fault would also fail the later ones, as a # that cuts a row short leaves too few
// cells, and too few cells put something else where the date should be.
fn read_row(line: Line, cells: Cells, heading: Heading, mark: DecimalMark) -> Harvest {
  proved require cells.separator == separator_in(line.text)

  // No harvest comes from a row whose count of cells leaves its columns in doubt.
  claim if succeeds and separator_in(line.text) is none { cells.texts.size == 3 }
  claim if succeeds and heading is :known(above, _) {
    cells.texts.size == above.count or (above.date < 3 and above.field < 3 and above.weight < 3)
  }

  remarks.insist_on_uncut(line, cells, heading)
  insist_on_a_figure(cells)

  miscount = miscount_in(line, cells, heading)
  if miscount is some(:wrong(fault)) { fail fault }

  columns = heading.columns()  // This fails under a heading that can't be read.
  day = reading.date(cells.texts.get(columns.date) else "")
  number = reading.number(cells.texts.get(columns.field) else "")
  kilos = reading.amount(cells.texts.get(columns.weight) else "", columns.unit, mark)

  if miscount is some(:suspect(fault)) { fail fault }
  Harvest { line: line.number, day, number, kilos }
}

fn insist_on_a_figure(cells: Cells) {
  if cells.texts.any(cell => has_digit(cell)) { return }
  fail Unreadable {
    message: "If these are headings, they need just one each of “date”, “field”, and “tonnes” or “kg”.",
  }
}
