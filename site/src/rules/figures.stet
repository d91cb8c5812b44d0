// Reads and writes weights, areas and dates. Weights are whole kilograms and areas are whole square
// metres, so that every sum is exact.
import decimal
import json { Json }
import time { Date }

// "3.850" is under four tonnes to one reader and nearly four thousand to another, so the page never
// guesses which mark is the decimal one.
pub table DecimalMark | symbol: Str | thousands: Str | example: Str {
  point               | "."         | ","            | "1,234.5"
  comma               | ","         | "."            | "1.234,5"
}

pub DecimalMark is Json

pub fn DecimalMark.other(self) -> DecimalMark {
  if self == :point { :comma } else { :point }
}

// `places` is how many decimals it takes to reach a kilogram or a square metre.
pub table Unit | places: decimal.Places {
  kilograms    | 0
  tonnes       | 3
  hectares     | 4
}

// This is more kilograms than Brazil cuts in a year, and it keeps sums far from overflowing.
const max_amount = 1_000_000_000_000

// Returns the kilograms or square metres in a figure such as "1.234,5". A figure that would have to
// be rounded is refused.
pub fn read_amount(text: Str, unit: Unit, mark: DecimalMark) -> Int? {
  claim if result is some(amount) { amount >= 0 }

  (whole, fraction) = text.cut_text(mark.symbol)
  groups = whole.split_text(mark.thousands)
  decimals = fraction else "0"
  if not is_well_grouped(groups) or not is_digits(decimals) { return none }

  digits = "{groups.join("")}.{decimals}".without_trailing_zeros()
  amount = try decimal.read(digits, unit.places)
  if 0 <= amount <= max_amount { amount } else { none }
}

fn is_well_grouped(groups: [Str]) -> Bool {
  if not groups.all(is_digits) { return false }
  if groups.size == 1 { return true }
  groups[0].size <= 3 and not groups[0].starts_with("0") and groups[1..].all(it => it.size == 3)
}

fn is_digits(text: Str) -> Bool {
  not text.is_empty() and text.bytes.all(byte => byte.is_digit())
}

// Reads 2021-08-31, or 31/08/2021 with the day first, as it's written in Brazil.
pub fn read_date(text: Str) -> Date? {
  [day, month, year] = text.split_text("/") else return Date.parse(text)
  if year.size != 4 { return none }
  Date.of(try year.parse_digits(10), try month.parse_digits(10), try day.parse_digits(10))
}

// Rewrites a plain number, such as "1234.5", with the estate's marks.
pub fn DecimalMark.write(self, plain: Str) -> Text {
  (whole, fraction) = plain.cut('.')
  grouped = whole.with_commas().replace(",", @thousands)
  if fraction is some(digits) { "{grouped}{@symbol}{digits}" } else { grouped }
}

// Writes every decimal that isn't a trailing zero, so nothing is rounded.
pub fn write_amount(amount: Int, unit: Unit, mark: DecimalMark) -> Text {
  mark.write(decimal.text(amount, unit.places).without_trailing_zeros())
}

pub fn hectares(area: Int, mark: DecimalMark) -> Text { "{write_amount(area, :hectares, mark)} ha" }

pub fn tonnes(kilos: Int, mark: DecimalMark) -> Text { "{write_amount(kilos, :tonnes, mark)} t" }

// As in "7, 8 and 9".
pub fn listed(items: [Text]) -> Text {
  if items.size < 2 { return items.join("") }
  "{items[..items.size - 1].join(", ")} and {items[items.size - 1]}"
}
