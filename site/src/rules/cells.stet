// Takes a line of a sheet apart.
import csv
import unicode
import ./reading { Unreadable }

pub const separators = ascii_set("\t;, ")

// There's no separator if the cells are set apart by spaces.
pub data Cells { texts: List<Text>, separator: csv.Separator? }

pub fn cells_of(line: Str) -> Cells {
  separator = separator_in(line)
    else return Cells { texts: line.words().list().map(word => Text(word)), separator: none }

  rows = csv.rows(line, separator) catch _ {
    fail Unreadable { message: "A quotation mark is out of place." }
  }

  Cells { texts: rows.flat_map(row => row.map(cell => Text(unicode.trim(cell)))), separator }
}

// Returns none if the cells are set apart by spaces, when a comma can only be in a figure.
pub fn separator_in(line: Str) -> csv.Separator? {
  if line.has('\t') { return '\t' }
  if line.has(';') { return ';' }
  (before, after) = line.cut(',')
  starts_like_row = has_date(before) or (is_figure(before) and has_date(line))
  rest = after else return none
  count = before.words().list().size
  has_whole_row = count == 3 or (count > 3 and not has_date(rest))
  if starts_like_row and has_whole_row and not before.has('"') { none } else { ',' }
}

// Even 31/02/21 marks its line as a row.
pub fn has_date(line: Str) -> Bool {
  line.split_in(separators).any(cell => {
    parts = cell.split_in(ascii_set("-/."))
    parts.size == 3 and is_figure(parts[0]) and is_figure(parts[2])
  })
}

// For a line that can't be read. Its fault may be in its quotation marks, so they aren't heeded.
pub fn rough_cells(line: Str) -> List<Str> { line.split(separator_in(line) else ' ').list() }

// A date, a weight or a field's number.
pub fn is_figure(cell: Str) -> Bool {
  cell.trim_chars(ascii_set(" \"")).bytes.first() is some('0'..='9')
}

pub fn has_digit(cell: Str) -> Bool { cell.bytes.any(byte => byte.is_digit()) }
