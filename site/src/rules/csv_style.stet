// What the two downloads have in common, so that a spreadsheet reads them alike.
import csv
import decimal
import ./figures { DecimalMark }
import ./reading { Problem }
import ./seasons { Weight }

// Without this mark, Excel misreads the file's encoding.
pub const byte_order_mark = "\u{feff}"

// A spreadsheet that has decimal commas expects semicolons between its cells.
pub fn writer_for(mark: DecimalMark, take formats: List<csv.ColumnFormat>) -> csv.Writer {
  csv.Writer.for_people(if mark == :comma { ';' } else { ',' }, columns: formats)
}

// Unless they're marked as words, a spreadsheet takes field 3-07 or season 2011/12 for a date.
pub fn season_format(years: [Int]) -> csv.ColumnFormat {
  if years.any(year => 1 <= (year + 1) % 100 <= 12) { :words } else { :general }
}

pub fn unreadable_row(problem: Problem, columns: [Text]) -> List<Text> {
  columns.map(it => if it == "field" { "unreadable line {problem.line}" } else { "" })
}

// Takes a figure such as "1234.50". Unlike on the page, its thousands aren't grouped.
pub fn figure_cell(plain: Str, mark: DecimalMark) -> Text { plain.replace(".", mark.symbol) }

pub fn area_cell(area: Int, mark: DecimalMark) -> Text { figure_cell(decimal.text(area, 4), mark) }

pub fn yield_cell(yield: F64, mark: DecimalMark) -> Text { figure_cell(yield.to_fixed(2), mark) }

pub fn estimate_cell(weight: Weight) -> Text {
  if weight.is_estimate { "yes" } else { "no" }
}
