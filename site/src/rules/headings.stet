// Finds a sheet's columns by their titles.
import csv
import text_search
import ./cells { has_date, has_digit, is_figure, rough_cells }
import ./figures { Unit }
import ./reading { Unreadable }

// Where each cell is in a row. The defaults are for rows that have no heading above them.
pub data Columns {
  date: Size = 0,
  field: Size = 1,
  weight: Size = 2,
  unit: Unit = :tonnes,
  count: Size = 3,
}

// How many cells a row needs, to have its date, its field and its weight.
pub fn Columns.needed(self) -> Int { max(@date, max(@field, @weight)) + 1 }

// In such a sheet, a cell too few or too many among the other columns can't shift these three.
pub fn Columns.come_first(self) -> Bool { @needed() == 3 }

// What a row is read by. Under a heading that can't be read, a row could have its cells in any
// order, and in either unit.
pub type Heading = known(Columns, csv.Separator?) | unclear(line: Int)

pub fn Heading.columns(self) -> Columns {
  match self {
    :known(columns, _) => columns
    :unclear(line) => fail Unreadable {
      message: "Mend the headings on line {line} first, or put “# ” before that line if it has none.",
    }
  }
}

const date_words: [Str] = ["date", "day", "data", "dia"]
const field_words: [Str] = ["field", "talhao"]
const tonne_words: [Str] = ["tonnes", "tons", "tonnage", "toneladas", "ton", "t"]
const kilo_words: [Str] = ["kg", "kilograms", "kilos", "quilos"]

// Any other word may make a title about something else, as in "tara (t)" or "planting date".
const harmless_words: [Str] = [
  "of", "the", "in", "de", "do", "da", "em", "cane", "sugarcane", "cana", "harvest", "harvested",
  "colheita", "colhida", "colhidas", "colhido", "cut", "corte", "cortada", "cortadas", "delivery",
  "delivered", "entrega", "entregue", "entregues", "weighing", "pesagem",
]

const date_details: [Str] = ["time", "hora", "and", "e", "dd", "mm", "yyyy", "aaaa"]

const field_details: [Str] = [
  "number", "numero", "num", "no", "nr", "n", "code", "codigo", "cod", "id", "gleba",
]

const weight_details: [Str] = [
  "weight", "peso", "net", "liquido", "liquida", "liquidas", "liq", "metric", "total", "production",
  "producao", "quantity", "quantidade", "qtd", "qtde",
]

fn insist_on_plain(title: Str, known: [Str], meaning: Str, plain: Str) {
  words = words_in(title.replace("º", " ").replace("°", " ").replace("\u{a0}", " "))
  is_known = words.all(word => known.has(word) or harmless_words.has(word))
  if is_known and not title.has('$') { return }
  fail Unreadable {
    message: "If “{title}” is {meaning}, call it {plain}. If not, give that title to the right column, and rename this one.",
  }
}

// A title may give only the start of an order, as in "dd/mm", or both orders.
fn insist_on_known_order(title: Str) {
  orders = order_in(title).bytes.chunks(3).list()
  if orders.all(order => "dmy".bytes.starts_with(order) or "ymd".bytes.starts_with(order)) {
    return
  }

  fail Unreadable {
    message: "The page only reads dates as day, month, year (31/08/2021) or year, month, day (2021-08-31). Rewrite those under “{title}”, and then their title.",
  }
}

// Returns "mdy" for "Date (mm/dd/yyyy)".
fn order_in(title: Str) -> Text {
  words = words_in(title).filter(word => not date_parts_in(word).is_empty())
  order = words.map(word => date_parts_in(word)).join("")

  // In "Day (yyyy-mm-dd)", the first word only names the column.
  starts_with_name = words.first() is some("day" | "dia") and order[1..].has('d')
  if starts_with_name { order[1..] } else { order }
}

// Parts may be spelled out, or run together as in "mmddaa".
fn date_parts_in(word: Str) -> Text {
  match word {
    "day" | "dia" => "d"
    "month" | "mes" => "m"
    "year" | "ano" => "y"
    else => date_parts_in_pattern(word)
  }
}

// Returns "mdy" for "mmddaa", and nothing for a word that isn't such a pattern.
fn date_parts_in_pattern(word: Str) -> Text {
  // The "da" in "Data da colheita" isn't a day and a year.
  if harmless_words.has(word) { return "" }

  var parts = ""
  for letter in word.bytes {
    part = match letter {
      'd' => "d"
      'm' => "m"
      'y' | 'a' => "y"  // In Portuguese, the year is "ano".
      else => return ""
    }

    // A part has a letter for each of its digits, but only counts once.
    if not parts.contains(part) { parts.add(part) }
  }

  parts
}

pub fn read_heading(cells: [Text]) -> Columns? {
  if cells.any(cell => figures.read_date(cell) is not none) { return none }

  // A cell with a digit names no column, or a row such as "dia 5; talhão 12; 300 t" would be
  // skipped.
  titles = cells.map(cell => if has_digit(cell) { [] } else { words_in(cell) })
  date = try only_column(titles, date_words)
  field = try only_column(titles, field_words)
  unscaled =
    List.filled_by(cells.size, at => if is_scaled(cells[at]) { List<Text>() } else { titles[at] })
  weight = try only_column(unscaled, tonne_words + kilo_words)
  if Set.of([date, field, weight]).size < 3 { return none }

  // This comes first, since just calling the column "date" would hide its order.
  insist_on_known_order(cells[date])
  insist_on_plain(cells[date], date_words + date_details, "the day of the harvest", "“date”")
  insist_on_plain(
    cells[field],
    field_words + field_details,
    "the field's number on that day",
    "“field”",
  )
  insist_on_plain(
    cells[weight],
    tonne_words + kilo_words + weight_details,
    "the cane that was cut",
    "“tonnes” or “kg”",
  )
  Columns {
    date,
    field,
    weight,
    unit: if titles[weight].any(word => kilo_words.has(word)) { :kilograms } else { :tonnes },
    count: cells.size,
  }
}

// Tells a heading that can't be read from a faulty row, a subtotal or a caption.
pub fn might_be_heading(line: reading.Line) -> Bool {
  if is_mostly_titles(line.whole) { return true }

  cells = rough_cells(if line.has_text() { line.text } else { line.whole })
  if cells.any(is_figure) { return cells.count(names_column) >= 2 }
  cells.any(names_column) or cells.count(cell => not has_digit(cell) and has_word(cell)) >= 3
}

// A title may be in any language, and have a year, a numbering or a # in it.
fn is_mostly_titles(line: Str) -> Bool {
  filled = rough_cells(line).filter(cell => not cell.is_blank())
  if filled.size < 3 or has_date(line) { return false }
  if words_in(filled[0]).first() is some("total" | "subtotal") and filled.any(is_figure) {
    return false
  }

  titles = filled.count(could_be_title)
  titles >= 2 and titles > filled.count(cell => has_digit(cell) and not could_be_title(cell))
}

// A field's number may have a letter too, and a spreadsheet's errors start with #.
fn could_be_title(cell: Str) -> Bool {
  words_in(cell).sum(word => word.size) >= 2 and not cell.trim().starts_with("#")
}

pub fn names_column(cell: Str) -> Bool {
  names = date_words + field_words + tonne_words + kilo_words
  not has_digit(cell) and words_in(cell).any(word => names.has(word))
}

fn has_word(cell: Str) -> Bool { not words_in(cell).is_empty() }

const not_letters = ascii_set_where(c => c is not 'a'..='z')

fn words_in(title: Str) -> List<Text> {
  text_search.fold(title)
    .split_in(not_letters)
    .filter(word => not word.is_empty())
    .map(word => Text(word))
}

const scaling_words: [Str] = ["per", "por", "thousand", "thousands", "mil", "milhares"]

// A title such as "R$/t" or "mil t" names a unit, but its figures aren't weights in that unit.
fn is_scaled(title: Str) -> Bool {
  title.has('/') or title.has('%') or words_in(title).any(word => scaling_words.has(word))
}

// A title such as "t/ha", "sugar kg/t" or "field area" has one of the words, but is about something
// else.
const other_subjects: [Str] = ["ha", "hectare", "hectares", "area", "atr"]

fn only_column(titles: [List<Text>], names: [Str]) -> Size? {
  var found = List<Size>()
  for at, title in titles {
    if title.any(word => other_subjects.has(word)) { continue }
    if title.has("kg") and title.has("t") { continue }
    if title.any(word => names.has(word)) { found.push(at) }
  }

  if found.size == 1 { found[0] } else { none }
}
