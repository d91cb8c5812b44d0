// Writes the history as a CSV file. Retired land and held-back harvests have rows too, so that each
// season adds up to what was recorded.
import csv
import decimal
import time { Month }
import ./figures { DecimalMark }
import ./history { Field }
import ./seasons { Season, Weight }
import ./succession { Succession }

const headings: List<Text> = [
  "season", "field", "total_t", "measured_t", "apportioned_t", "is_estimate", "area_ha",
  "recorded_ha", "yield_t_per_ha",
]

pub fn write(
  land: Succession,
  by_season: Map<Int, Season>,
  fields: [Field],
  first_month: Month,
  mark: DecimalMark,
) -> Text {
  // A spreadsheet that has decimal commas expects semicolons between its cells.
  var sheet = csv.Writer.for_people(if mark == :comma { ';' } else { ',' })
  sheet.write_row(headings)
  for year in by_season.keys().sorted() {
    for (name, cells) in rows_for(year, by_season[year].balance(land), fields) {
      row: List<Text> = [seasons.label(year, first_month), name]
      sheet.write_row(row + cells.map(cell => cell.replace(".", mark.symbol)))
    }
  }

  // Without this mark, Excel misreads the file's encoding.
  "\u{feff}{sheet.take_text()}"
}

fn rows_for(year: Int, balance: seasons.Balance, fields: [Field]) -> List<(Text, List<Text>)> {
  var rows = List<(Text, List<Text>)>()
  for field in fields {
    figure = field.figures.get(year) else continue
    areas: List<Text> = [
      decimal.text(field.area, 4),
      (F64(field.area) * figure.coverage / 10_000.0).to_fixed(4),
      field.yield_of(figure).to_fixed(2),
    ]
    rows.push((field.number, cells_for(figure.weight) + areas))
  }

  no_areas = List.filled(3, Text(""))
  if balance.retired.total() > 0 {
    rows.push(("retired land", cells_for(balance.retired) + no_areas))
  }

  if balance.held_back > 0 {
    held_back = Weight { measured: balance.held_back, apportioned: 0, is_estimate: false }
    rows.push(("held back", cells_for(held_back) + no_areas))
  }

  rows
}

fn cells_for(weight: Weight) -> List<Text> {
  [
    decimal.text(weight.total(), 3),
    decimal.text(weight.measured, 3),
    decimal.text(weight.apportioned, 3),
    if weight.is_estimate { "yes" } else { "no" },
  ]
}
