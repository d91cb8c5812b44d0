// Reads harvest records, as they're typed or pasted from a spreadsheet.
import csv
import text_search
import time { Date }
import unicode
import ./figures { DecimalMark, Unit }
import ./reading { Problem, Unreadable }

pub data Harvest { key line: Int, day: Date, number: Text, kilos: Int } where kilos >= 0

pub data Logbook { harvests: List<Harvest> = [], problems: List<Problem> = [] }

// Where each cell is in a row. The defaults are for rows that have no heading above them.
data Columns {
  date: Size = 0,
  field: Size = 1,
  weight: Size = 2,
  unit: Unit = :tonnes,
  count: Size = 3,
}

// Under a heading that can't be read, a row could have its cells in any order, and in either unit.
type Heading = known(Columns) | unclear(line: Int)

// A heading may come anywhere, so that several sheets can be pasted one below another.
pub fn read(text: Str, mark: DecimalMark) -> Logbook {
  var logbook = Logbook {}, heading = Heading.known(Columns {})
  for line in reading.all_lines(text) {
    if not line.has_text() and not passes_for_remark(line.whole) { continue }
    {
      if not line.has_text() { fail reading.stray_hash() }

      cells = cells_of(line.text)
      if read_heading(cells) is some(columns) {
        heading = :known(columns)
      } else {
        logbook.harvests.push(read_row(line, cells, heading, mark))
      }
    } catch unreadable {
      logbook.problems.push(Problem { line: line.number, message: unreadable.message })
      if might_be_heading(line) { heading = :unclear(line.number) }
    }
  }

  logbook
}

const separators = ascii_set("\t;, ")

// A row's first cell may be a ticket such as #41, or a spreadsheet's #N/A, and a heading's may
// be #. But a # before a date is someone setting that row aside.
fn passes_for_remark(line: Str) -> Bool {
  rest = unicode.trim(line).strip_prefix("#") else return false
  cells = rest.split_in(separators)
  if rest.starts_with(" ") or figures.read_date(cells[0]) is not none { return false }
  is_error = rest.starts_with("###") or cells[0].bytes.any(c => c is '/' | '!' | '?')
  cells.count(has_digit) >= (if is_error { 1 } else { 2 }) or cells.count(names_column) >= 2
}

fn read_row(line: reading.Line, cells: [Text], heading: Heading, mark: DecimalMark) -> Harvest {
  if not cells.any(cell => has_digit(cell)) {
    fail Unreadable {
      message: "If these are headings, they need just one each of “date”, “field”, and “tonnes” or “kg”.",
    }
  }

  columns = match heading {
    :known(found) => found
    :unclear(above) => fail Unreadable {
      message: "Mend the headings on line {above} first, or put “# ” before that line if it has none.",
    }
  }

  // An extra cell may be the second half of a weight such as 3,850, so it isn't ignored.
  if cells.find_last_where(cell => not cell.is_empty()) is some(last) and last >= columns.count {
    fail Unreadable {
      message: "Expected {columns.count} cells, but found {last + 1}. Add a row of headings, or put tabs or semicolons between the cells.",
    }
  }

  harvest = Harvest {
    line: line.number,
    day: reading.date(cells.get(columns.date) else ""),
    number: reading.number(cells.get(columns.field) else ""),
    kilos: reading.amount(cells.get(columns.weight) else "", columns.unit, mark),
  }

  if may_have_slid(cells.size, separator_in(line.text), columns) {
    fail Unreadable {
      message: "Expected {columns.count} cells, but found {cells.size}. Put tabs or semicolons between the cells.",
    }
  }

  harvest
}

// Between spaces, a blank cell vanishes. Between commas, the second half of a weight such as 3,850
// can pass for the next column, and push just a blank cell off the end.
fn may_have_slid(count: Size, separator: csv.Separator?, columns: Columns) -> Bool {
  if separator is none { return count < columns.count }
  separator == ',' and count > columns.count and columns.weight < columns.count - 1
}

fn cells_of(line: Str) -> List<Text> {
  separator = separator_in(line) else return line.words().list().map(word => Text(word))
  rows = csv.rows(line, separator) catch _ {
    fail Unreadable { message: "A quotation mark is out of place." }
  }

  rows.flat_map(row => row.map(cell => Text(unicode.trim(cell))))
}

// Returns none if the cells are set apart by spaces, when a comma can only be in the weight.
fn separator_in(line: Str) -> csv.Separator? {
  if line.has('\t') { return '\t' }
  if line.has(';') { return ';' }
  (before, after) = line.cut(',')
  starts_like_row = has_date(before) or (is_figure(before) and has_date(line))
  is_spaced = starts_like_row and before.words().list().size == 3 and not before.has('"')
  if after is none or is_spaced { none } else { ',' }
}

const date_words: [Str] = ["date", "day", "data", "dia"]
const field_words: [Str] = ["field", "talhao"]
const tonne_words: [Str] = ["tonnes", "tons", "tonnage", "toneladas", "ton", "t"]
const kilo_words: [Str] = ["kg", "kilograms", "kilos", "quilos"]

fn read_heading(cells: [Text]) -> Columns? {
  if cells.any(cell => figures.read_date(cell) is not none) { return none }

  // A cell with a digit names no column, or a row such as "dia 5; talhão 12; 300 t" would be
  // skipped.
  titles = cells.map(cell => if has_digit(cell) { [] } else { words_in(cell) })
  date = try only_column(titles, date_words)
  field = try only_column(titles, field_words)
  unscaled =
    List.filled_by(cells.size, at => if is_scaled(cells[at]) { List<Text>() } else { titles[at] })
  weight = try only_column(unscaled, tonne_words + kilo_words)
  if Set.of([date, field, weight]).size < 3 { return none }
  Columns {
    date,
    field,
    weight,
    unit: if titles[weight].any(word => kilo_words.has(word)) { :kilograms } else { :tonnes },
    count: cells.size,
  }
}

// Tells a heading that can't be read from a faulty row, a subtotal or a caption.
fn might_be_heading(line: reading.Line) -> Bool {
  if is_mostly_titles(line.whole) { return true }

  cells = rough_cells(if line.has_text() { line.text } else { line.whole })
  if cells.any(is_figure) { return cells.count(names_column) >= 2 }
  cells.any(names_column) or cells.count(cell => not has_digit(cell) and has_word(cell)) >= 3
}

// A title may be in any language, and have a year, a numbering or a # in it.
fn is_mostly_titles(line: Str) -> Bool {
  filled = rough_cells(line).filter(cell => not cell.is_blank())
  if filled.size < 3 or has_date(line) { return false }
  if words_in(filled[0]).first() is some("total" | "subtotal") and filled.any(is_figure) {
    return false
  }

  titles = filled.count(could_be_title)
  titles >= 2 and titles > filled.count(cell => has_digit(cell) and not could_be_title(cell))
}

// A field's number may have a letter too, and a spreadsheet's errors start with #.
fn could_be_title(cell: Str) -> Bool {
  words_in(cell).sum(word => word.size) >= 2 and not cell.trim().starts_with("#")
}

// Even 31/02/21 marks its line as a row.
fn has_date(line: Str) -> Bool {
  line.split_in(separators).any(cell => {
    parts = cell.split_in(ascii_set("-/."))
    parts.size == 3 and is_figure(parts[0]) and is_figure(parts[2])
  })
}

// For a line that can't be read. Its fault may be in its quotation marks, so they aren't heeded.
fn rough_cells(line: Str) -> List<Str> { line.split(separator_in(line) else ' ').list() }

fn names_column(cell: Str) -> Bool {
  names = date_words + field_words + tonne_words + kilo_words
  not has_digit(cell) and words_in(cell).any(word => names.has(word))
}

// A date, a weight or a field's number.
fn is_figure(cell: Str) -> Bool {
  cell.trim_chars(ascii_set(" \"")).bytes.first() is some('0'..='9')
}

fn has_word(cell: Str) -> Bool { not words_in(cell).is_empty() }

fn has_digit(cell: Str) -> Bool { cell.bytes.any(byte => byte.is_digit()) }

const not_letters = ascii_set_where(c => c is not 'a'..='z')

fn words_in(title: Str) -> List<Text> {
  text_search.fold(title)
    .split_in(not_letters)
    .filter(word => not word.is_empty())
    .map(word => Text(word))
}

const scaling_words: [Str] = ["per", "por", "thousand", "thousands", "mil", "milhares"]

// A title such as "R$/t" or "mil t" names a unit, but its figures aren't weights in that unit.
fn is_scaled(title: Str) -> Bool {
  title.has('/') or title.has('%') or words_in(title).any(word => scaling_words.has(word))
}

// A title such as "t/ha", "sugar kg/t" or "field area" has one of the words, but is about something
// else.
const other_subjects: [Str] = ["ha", "hectare", "hectares", "area", "atr"]

fn only_column(titles: [List<Text>], names: [Str]) -> Size? {
  var found = List<Size>()
  for at, title in titles {
    if title.any(word => other_subjects.has(word)) { continue }
    if title.has("kg") and title.has("t") { continue }
    if title.any(word => names.has(word)) { found.push(at) }
  }

  if found.size == 1 { found[0] } else { none }
}
