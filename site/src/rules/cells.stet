// Takes a line of a sheet apart.
import csv
import unicode
import ./reading { Unreadable }

pub const separators = ascii_set("\t;, ")

// There's no separator if the cells are set apart by spaces.
pub data Cells { texts: List<Text>, separator: csv.Separator? }

pub fn cells_of(line: Str) -> Cells {
  separator = separator_in(line)
    else return Cells { texts: line.words().list().map(word => Text(word)), separator: none }

  rows = csv.rows(line, separator) catch _ {
    fail Unreadable { message: "A quotation mark is out of place." }
  }

  Cells { texts: rows.flat_map(row => row.map(cell => Text(unicode.trim(cell)))), separator }
}

// Returns none if the cells are set apart by spaces, when a comma can only be in a figure.
pub fn separator_in(line: Str) -> csv.Separator? {
  if line.has('\t') { return '\t' }
  if line.has(';') { return ';' }
  (before, some(after)) = line.cut(',') else return none
  if starts_with_spaced_row(line, before, after) { none } else { ',' }
}

// Whether a whole row, with spaces between its cells, comes `before` the line's first comma, as in
// "01/06/2019 12 3,850".
fn starts_with_spaced_row(line: Str, before: Str, after: Str) -> Bool {
  // What's quoted is one cell, however many spaces it has.
  if before.has('"') { return false }

  // The date may come after the comma, as in "12 7 3,850 01/06/2019".
  starts_like_row = has_date(before) or (is_figure(before) and has_date(line))

  // More than three words are a row that's too wide, as in "01/06/2019 12 420 138,5". But if a date
  // comes later they're one cell, as in "burnt on 30/05/2019 at night,01/06/2019,12,7".
  count = before.words().list().size
  starts_like_row and (count == 3 or (count > 3 and not has_date(after)))
}

test "a comma is part of a figure if a row with spaces comes before it" {
  line = each("01/06/2019 12 3,850", "12 7 3,850 01/06/2019", "01/06/2019 12 420 138,5")
  expect separator_in(line) is none
}

test "any other comma is the separator" {
  line = each(
    "01/06/2019, 12, 3850",
    "wet and late,01/06/2019,12,7",
    `"burnt on 30/05/2019",01/06/2019,12,7`,
    "burnt on 30/05/2019 at night,01/06/2019,12,7",
  )
  expect separator_in(line) == ','
}

// Even 31/02/21 marks its line as a row.
pub fn has_date(line: Str) -> Bool {
  line.split_in(separators).any(cell => {
    parts = cell.split_in(ascii_set("-/."))
    parts.size == 3 and is_figure(parts[0]) and is_figure(parts[2])
  })
}

// For a line that can't be read. Its fault may be in its quotation marks, so they aren't heeded.
pub fn rough_cells(line: Str) -> List<Str> { line.split(separator_in(line) else ' ').list() }

// A date, a weight or a field's number.
pub fn is_figure(cell: Str) -> Bool {
  cell.trim_chars(ascii_set(" \"")).bytes.first() is some('0'..='9')
}

pub fn has_digit(cell: Str) -> Bool { cell.bytes.any(byte => byte.is_digit()) }
