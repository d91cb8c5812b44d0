// Draws whole sheets of harvests, writes them out as a spreadsheet or a typist would, and pastes
// them one below another. Nothing here is written by the page's own code.
import sim
import ./figures { DecimalMark }
import ./harvests { Harvest }
import ./helpers { date }

table Separator | symbol: Str {
  tab           | "\t"
  semicolon     | ";"
  comma         | ","
  space         | " "
}

type Column = date | field | weight | extra

// A sheet with no titles has no row of headings.
data Layout { separator: Separator, columns: List<Column>, titles: List<Text>, is_in_kilos: Bool }

// `harvests` is what the rows were meant to say.
data Paste { mark: DecimalMark, lines: List<Text> = [], harvests: List<Harvest> = [] }

type Kilos = Int where 0 <= it <= 1_000_000_000_000
type Weights = List<Kilos> where 1 <= it.size <= 6
data Sheet { separator: Separator, weights: Weights }
type Sheets = List<Sheet> where 1 <= it.size <= 12

const date_titles: [Str] = ["date", "DIA", "Data do corte", "Date/time"]
const field_titles: [Str] = ["field", "Talhão", "Field no.", "Talhão/Gleba"]
const tonne_titles: [Str] = ["t", "Toneladas", "Peso (t)", "Net tonnes, cane"]
const kilo_titles: [Str] = ["kg", "Quilos", "Peso líquido (KG)"]

const extra_titles: [Str] = [
  "Variedade", "t/ha", "ATR kg/t", "R$/t", "kg per ton", "t/alq", "Field area", "loads",
  "Safra 2021",
]

const extra_cells: [Str] = ["RB867515", "850", "80.5", "80,5", "wet, late", "2020-01-01", "t", ""]

const numbers: [(Str, Str)] = [
  ("12", "12"), ("012a", "12A"), ("3-07", "3-07"), ("300", "300"), ("t12", "T12"),
]

fn one_in(chances: Int) -> Bool { Sim.below(chances) == chances - 1 }

// Between spaces, a cell has to be one word.
fn Separator.one_of(self, choices: [Str]) -> Text {
  sim.one_of(
    choices.filter(it => self != :space or (it.words().list().size == 1 and not it.has(',')))
  )
}

fn draw_layout(separator: Separator) -> Layout {
  var columns = List<Column>()
  for column in List.filled(Sim.below(4), Column.extra) + [Column.date, :field, :weight] {
    columns.insert(Sim.below(columns.size + 1), column)
  }

  is_in_kilos = one_in(2)
  titles = columns.map(column => separator.one_of(match column {
    :date => date_titles
    :field => field_titles
    :weight => if is_in_kilos { kilo_titles } else { tonne_titles }
    :extra => extra_titles
  }))

  Layout { separator, columns, titles, is_in_kilos }
}

// Only the first sheet can do without headings, since a later one would come under those above it.
fn Paste.start_sheet(edit self, separator: Separator) -> Layout {
  if @lines.is_empty() and one_in(3) {
    return Layout { separator, columns: [:date, :field, :weight], titles: [], is_in_kilos: false }
  }

  layout = draw_layout(separator)
  @lines.push(separator.join(layout.titles))
  layout
}

fn Separator.join(self, cells: [Text]) -> Text {
  quotes_all = self != :space and one_in(4)
  cells
    .map(cell => if quotes_all or cell.contains(@symbol) { "\"{cell}\"" } else { cell })
    .join(@symbol)
}

fn grouped(number: Int, gap: Str) -> Text {
  if number < 1000 { return "{number}" }
  "{grouped(number / 1000, gap)}{gap}{(number % 1000).zero_pad(3)}"
}

fn written_weight(kilos: Int, is_in_kilos: Bool, mark: DecimalMark) -> Text {
  (point, thousands) = if mark == :point { (".", ",") } else { (",", ".") }
  gap = if one_in(2) { "" } else { thousands }
  if is_in_kilos { return grouped(kilos, gap) }
  if kilos % 1000 == 0 { return grouped(kilos / 1000, gap) }
  decimals = if kilos % 100 == 0 { "{kilos % 1000 / 100}" } else { (kilos % 1000).zero_pad(3) }
  "{grouped(kilos / 1000, gap)}{point}{decimals}"
}

// Draws the harvest that the next line is to have, and returns its cells.
fn Paste.draw_row(edit self, layout: Layout, weight: Kilos) -> List<Text> {
  if one_in(6) {
    @lines.push(sim.one_of(["", " \t", "# second cut", "# 2021-08-31;12;5"]))
  }

  day = date("2019-01-01").plus_days(Sim.below(2000)) else panic("that's a date")
  (spelling, number) = sim.one_of(numbers)
  kilos = sim.one_of([Int(weight), weight % 100_000 * 100, Sim.below(9_000_000)])
  @harvests.push(Harvest { line: @lines.size + 1, day, number, kilos })
  layout.columns.map(column => match column {
    :date => if one_in(2) { "{day.day}/{Int(day.month).zero_pad(2)}/{day.year}" } else { "{day}" }
    :field => Text(spelling)
    :weight => written_weight(kilos, layout.is_in_kilos, @mark)
    :extra => layout.separator.one_of(extra_cells)
  })
}

// Each row has to be either read as it was meant, or reported. Returns the lines that were
// reported.
fn Paste.expect_none_misread(self) -> ignorable List<Text> {
  text = sim.one_of(["", "\u{feff}"]) + @lines.join(sim.one_of(["\n", "\r\n"]))
  logbook = harvests.read(text, @mark)
  reported = logbook.problems.map(problem => problem.line)
  expect (@lines, logbook.harvests) == (@lines, @harvests.filter(it => not reported.has(it.line)))
  reported.map(line => @lines[line - 1])
}

test "every row of a tidy sheet is read at its weight" (sheets: Sheets, mark: DecimalMark) {
  var paste = Paste { mark }, unclear = List<Text>(), too_wide = List<Text>()
  for sheet in sheets {
    layout = paste.start_sheet(sheet.separator)
    is_too_wide = sheet.separator == :space and layout.columns.size > 3
    if is_too_wide { too_wide.push(layout.titles.join(" ")) }
    for weight in sheet.weights {
      cells = paste.draw_row(layout, weight)
      row = sheet.separator.join(cells)
      paste.lines.push(row)

      // Among spaces, a comma is only known to be part of a figure after a date and a field.
      is_usual = layout.columns[2] == :weight and not layout.columns[..2].has(:extra)
      if is_too_wide {
        too_wide.push(row)
      } else if sheet.separator == :space and row.has(',') and not is_usual {
        unclear.push(row)
      }
    }
  }

  reported = paste.expect_none_misread()
  expect reported.filter(line => not unclear.has(line)) == too_wide
}

// Titles that a person would understand, and the page may not.
fn odd_titles(column: Column, is_in_kilos: Bool) -> [Str] {
  match column {
    :date => ["when", "Data 2021", "Fecha"]
    :field => ["plot", "Field #", "Field#", "Talhões"]
    :weight if is_in_kilos => ["weight", "kg 2021", "kgs", "\"Peso (kg)"]
    :weight => ["Produção", "t 2021", "TC"]
    :extra => ["tare kg", "day", "5\""]
  }
}

test "no row is read by the wrong headings" (sheets: Sheets, mark: DecimalMark) {
  var paste = Paste { mark }
  for sheet in sheets {
    var layout = draw_layout(sheet.separator)
    at = Sim.below(layout.columns.size)
    layout.titles[at] = sheet.separator.one_of(odd_titles(layout.columns[at], layout.is_in_kilos))
    paste.lines.push(sheet.separator.join(layout.titles))
    for weight in sheet.weights {
      cells = paste.draw_row(layout, weight)
      paste.lines.push(sheet.separator.join(cells))
    }
  }

  paste.expect_none_misread()
}

// Each has the word that a column is known by, but is about something else.
table lookalike_titles(column: Column) -> List<Text> {
  :date  => ["Data de plantio", "Invoice date", "Dia da queima", "payment_date"]
  :field => ["Talhão atual", "New field", "Field yield", "old_field"]
  else   => ["tara (t)", "Açúcar (kg)", "Gross tonnes", "Estimativa t", "R$ ton", "$ t", "milhões de t", "short_tons"]
}

test "no row is read from a column that only looks right" (sheets: Sheets, mark: DecimalMark) {
  var paste = Paste { mark }
  for sheet in sheets {
    var layout = draw_layout(sheet.separator)
    column = sim.one_of([Column.date, :field, :weight])
    if one_in(2) {
      layout.titles[layout.columns.find(column) else panic("each is there")] = "Colheita"
    }

    lookalike = sheet.separator.one_of(lookalike_titles(column).map(it => it[..]))
    paste.lines.push(sheet.separator.join(layout.titles + [lookalike]))
    for weight in sheet.weights {
      var cells = paste.draw_row(layout, weight)
      cells.push(if column == :date { "2001-01-01" } else { "77" })
      paste.lines.push(sheet.separator.join(cells))
    }
  }

  paste.expect_none_misread()
}

type DatePart = day | month | year

// The page knows the first two of each.
table spellings(part: DatePart) -> List<Str> {
  :day   => ["dd", "dia", "DD", "day", "d"]
  :month => ["mm", "MM", "month", "mês", "m"]
  :year  => ["yyyy", "aaaa", "yy", "year", "ano"]
}

test "dates are read in the order that their title gives, or reported" (
  sheets: Sheets,
  mark: DecimalMark,
) {
  var paste = Paste { mark }, out_of_order = List<Text>(), unknown = List<Text>()
  for sheet in sheets {
    var order = List<DatePart>()
    for part in DatePart.all { order.insert(Sim.below(order.size + 1), part) }

    is_known = one_in(2)
    parts = order.map(part => sim.one_of(spellings(part)[..if is_known { 2 } else { 5 }]))
    name = sim.one_of(["Date", "DIA", "day_of_harvest", "Data/hora"])
    var layout = draw_layout(if sheet.separator == :space { :tab } else { sheet.separator })
    at = layout.columns.find(:date) else panic("each is there")
    layout.titles[at] = "{name} ({parts.join(sim.one_of(["/", "-", ".", " "]))})"
    var lines: List<Text> = [layout.separator.join(layout.titles)]
    paste.lines.push(lines[0])
    for weight in sheet.weights {
      var cells = paste.draw_row(layout, weight)
      day = paste.harvests[paste.harvests.size - 1].day
      cells[at] = order
        .map(part => match part {
          :day => Int(day.day).zero_pad(2)
          :month => Int(day.month).zero_pad(2)
          :year => "{day.year}"
        })
        .join(if order[0] == :year { "-" } else { "/" })
      lines.push(layout.separator.join(cells))
      paste.lines.push(lines[lines.size - 1])
    }

    if order[1] != :month {
      out_of_order.append(lines)
    } else if not is_known {
      unknown.append(lines)
    }
  }

  reported = paste.expect_none_misread()
  expect out_of_order.filter(line => not reported.has(line)) == []
  expect reported.filter(line => not out_of_order.has(line) and not unknown.has(line)) == []
}

// What else a title may have in it.
fn Separator.dressed(self, title: Str, place: Int) -> Text {
  gap = if self == :space { "" } else { " " }
  match Sim.below(4) {
    0 => title
    1 => "{title}{gap}2021"
    2 => "{place}.{gap}{title}"
    else => "{title}{gap}#"
  }
}

test "no row is read by the headings before its own" (sheets: Sheets, mark: DecimalMark) {
  var paste = Paste { mark }
  for sheet in sheets {
    var layout = draw_layout(sheet.separator)
    for at, column in copy layout.columns {
      odd = sheet.separator.one_of(odd_titles(column, layout.is_in_kilos))
      title = if column != :extra and one_in(2) { odd } else { layout.titles[at] }
      layout.titles[at] = sheet.separator.dressed(title, at + 1)
    }

    paste.lines.push(sheet.separator.join(layout.titles))
    for weight in sheet.weights {
      cells = paste.draw_row(layout, weight)
      paste.lines.push(sheet.separator.join(cells))
    }
  }

  paste.expect_none_misread()
}

test "no row is read from cells that have slid along" (sheets: Sheets, mark: DecimalMark) {
  var paste = Paste { mark }
  for sheet in sheets {
    layout = paste.start_sheet(sheet.separator)
    for weight in sheet.weights {
      // Between spaces a blank cell vanishes, and with no quotation marks a comma cuts one in two.
      var cells = paste.draw_row(layout, weight)
      if sheet.separator != :comma { cells[Sim.below(cells.size)] = "" }
      paste.lines.push(cells.join(sheet.separator.symbol))
    }
  }

  paste.expect_none_misread()
}

// Returns the first place at which a cell could shift one that's read. In a sheet that starts with
// the three that are read, a slip among them can't be told from a short row, or a long one.
fn Layout.first_place_to_slip(self) -> Size {
  if @separator == :space or @columns[..3].has(:extra) { 0 } else { 3 }
}

test "a row that has lost or gained cells is reported, wherever that could matter" (
  sheets: Sheets,
  mark: DecimalMark,
) {
  var paste = Paste { mark }, miscounted = List<Text>()
  for sheet in sheets {
    layout = paste.start_sheet(sheet.separator)
    first = layout.first_place_to_slip()
    for weight in sheet.weights {
      var cells = paste.draw_row(layout, weight)
      loses = one_in(2)
      for _ in 0..=Sim.below(2) {
        if not loses {
          cells.insert(first + Sim.below(cells.size - first + 1), sim.one_of(["850", "Rui"]))
        } else if cells.size > max(first, 2) {
          _ = cells.remove(first + Sim.below(cells.size - first))
        }
      }

      row = sheet.separator.join(cells)
      paste.lines.push(row)
      if first == 0 { miscounted.push(row) }
    }
  }

  reported = paste.expect_none_misread()
  expect miscounted.filter(row => not reported.has(row)) == []
}

test "no row is misread once a sheet's tabs have become spaces" (
  sheets: Sheets,
  mark: DecimalMark,
) {
  var paste = Paste { mark }
  for sheet in sheets {
    layout = paste.start_sheet(:tab)
    for weight in sheet.weights {
      var cells = paste.draw_row(layout, weight)
      for at, column in layout.columns {
        if column == :extra and one_in(2) { cells[at] = sim.one_of(["CTC 4", "1 050", "Ana Lima"]) }
      }

      paste.lines.push(cells.join("\t"))
    }
  }

  paste.lines = paste.lines.map(line => line.replace("\"", "").replace("\t", " "))
  paste.expect_none_misread()
}

test "no row that's typed below a pasted sheet is misread" (sheets: Sheets, mark: DecimalMark) {
  var paste = Paste { mark }
  for sheet in sheets {
    layout = paste.start_sheet(sheet.separator)
    for weight in sheet.weights {
      // A typist uses no quotation marks, and stops once the three cells that matter are there.
      cells = paste.draw_row(layout, weight)
      last = layout.columns.find_last_where(column => column != :extra) else panic("each is there")
      typed = sim.one_of(Separator.all.filter(it => it != sheet.separator))
      paste.lines.push(cells[..last + 1].join(typed.symbol))
    }
  }

  paste.expect_none_misread()
}

const hashed_cells: [Str] = ["#41", "#N/A", "#REF!", "########"]

test "no row is lost to a # in one of its cells" (sheets: Sheets, mark: DecimalMark) {
  var paste = Paste { mark }
  for sheet in sheets {
    layout = paste.start_sheet(sheet.separator)
    for weight in sheet.weights {
      var cells = paste.draw_row(layout, weight)
      cells[Sim.below(cells.size)] = sim.one_of(hashed_cells)
      paste.lines.push(sheet.separator.join(cells))
    }
  }

  paste.expect_none_misread()
}

test "a # anywhere in a date, a field or a weight is reported, and named" (
  separator: Separator,
  weight: Kilos,
  mark: DecimalMark,
) {
  var paste = Paste { mark }
  layout = paste.start_sheet(separator)
  var cells = paste.draw_row(layout, weight)
  column = sim.one_of([Column.date, :field, :weight])
  edit cell = cells[layout.columns.find(column) else panic("each is there")]
  at = 1 + Sim.below(cell.size)
  cell = "{cell[..at]}#{cell[at..]}"
  row = separator.join(cells)
  paste.lines.push(row)
  reported = paste.expect_none_misread()
  expect reported.last() == row

  // These have another mistake to name: too many cells for spaces, or commas that pass for cells.
  before = row.cut('#').0
  if separator == :space and cells.size > 3 { return }
  if separator == :space and before.has(',') and layout.columns[2] != :weight { return }
  if separator != :comma and before.has(',') and cells[0].has('#') { return }
  problems = harvests.read(paste.lines.join("\n"), mark).problems
  expect (row, problems.map(it => it.message.starts_with("A # "))) == (row, [true])
}

test "no weight is lost, however many cells beside it are errors" (
  sheets: Sheets,
  mark: DecimalMark,
) {
  var paste = Paste { mark }
  for sheet in sheets {
    layout = paste.start_sheet(sheet.separator)
    for weight in sheet.weights {
      var cells = paste.draw_row(layout, weight)
      for at, column in layout.columns {
        if column != :weight and not one_in(3) { cells[at] = sim.one_of(hashed_cells + [""]) }
      }

      paste.lines.push(sheet.separator.join(cells))
    }
  }

  paste.expect_none_misread()
}

// A file may have good headings, faulty ones or none, and any slip in its rows.
fn draw_file(sheet: Sheet, mark: DecimalMark) -> Text {
  var paste = Paste { mark }
  if one_in(4) {
    paste.lines.push(sim.one_of(["Fazenda Luzia 2021", "date;field;t/ha", "\"", ""]))
  }

  layout = paste.start_sheet(sheet.separator)
  for weight in sheet.weights {
    var cells = paste.draw_row(layout, weight)
    if one_in(4) {
      cells[Sim.below(cells.size)] = sim.one_of(hashed_cells + extra_cells)
    }

    if one_in(4) { cells.push(sim.one_of(extra_cells)) }
    separator = if one_in(4) { sim.one_of(Separator.all) } else { sheet.separator }
    paste.lines.push(if one_in(2) { separator.join(cells) } else { cells.join(separator.symbol) })
  }

  if one_in(4) { _ = paste.start_sheet(sheet.separator) }
  paste.lines.join("\n") + sim.one_of(["", "\n"])
}

// What's made of a text, wherever its lines are: the harvests, and the lines to mend.
fn outcome_of(text: Str, mark: DecimalMark) -> (List<Harvest>, List<Text>) {
  logbook = harvests.read(text, mark)
  lines = text.lines()
  (
    logbook.harvests.map(harvest => Harvest { ..harvest, line: 0 }),
    logbook.problems.map(problem => Text(lines[problem.line - 1])),
  )
}

test "files that are opened together are each read as if alone" (
  sheets: Sheets,
  mark: DecimalMark,
) {
  files = sheets.map(sheet => draw_file(sheet, mark))
  alone = files.map(file => outcome_of(file, mark))
  expect outcome_of(files.join(harvests.between_files), mark)
    == (alone.flat_map(it => it.0), alone.flat_map(it => it.1))
}
