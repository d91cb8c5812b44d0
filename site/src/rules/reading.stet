// What the readers of notes and of harvests have in common.
import time { Date }
import unicode
import ./field_number
import ./figures { DecimalMark, Unit }

// Something to mend, on a line that counts from 1.
pub data Problem { line: Int, message: Text }

pub data Unreadable { message: Text }

// `remark` is whatever follows a #, and `text` is what comes before it.
pub data Line { number: Int, whole: Str, text: Str, remark: Str }

pub fn Line.has_text(self) -> Bool { not unicode.trim(@text).is_empty() }

pub fn Line.has_remark(self) -> Bool { @whole.has('#') }

// Whether its remark starts with no space before the #.
pub fn Line.runs_into_hash(self) -> Bool {
  @has_remark() and @has_text() and @text.ends_with(unicode.trim(@text))
}

pub fn all_lines(text: Str) -> List<Line> {
  var lines = List<Line>()
  for index, whole in text.trim_prefix("\u{feff}").lines() {
    (before, remark) = whole.cut('#')
    lines.push(Line { number: index + 1, whole, text: before, remark: (remark else "").trim() })
  }

  lines
}

pub fn expected(wanted: Str, found: Str) -> Unreadable {
  instead = if found.is_empty() { "it's missing" } else { "found “{found}”" }
  Unreadable { message: "Expected {wanted}, but {instead}." }
}

pub fn stray_hash() -> Unreadable {
  Unreadable {
    message: "A # starts a remark. Take it out if this line counts, or else put a space after it.",
  }
}

pub fn date(text: Str) -> Date {
  figures.read_date(text) else fail expected("a date such as 2021-08-31 or 31/08/2021", text)
}

pub fn number(text: Str) -> Text {
  field_number.read(text) else fail expected("a field number such as 12 or 12A", text)
}

pub fn amount(text: Str, unit: Unit, mark: DecimalMark) -> Int {
  if figures.read_amount(text, unit, mark) is some(found) { return found }

  wanted = match unit {
    :kilograms => "whole kilograms"
    else => "{unit.name} written like {mark.example}, to {unit.places} decimals at most"
  }

  fail expected(wanted, text)
}
