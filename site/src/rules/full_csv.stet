// Writes the history as a CSV file. Retired land and held-back harvests have rows too, so that each
// season adds up to what was recorded. A line that can't be read is in no season, so it's named
// first.
import decimal
import time { Month }
import ./csv_style {
  area_cell, byte_order_mark, estimate_cell, figure_cell, season_format, unreadable_row, writer_for,
  yield_cell,
}
import ./estate { Estate }
import ./figures { DecimalMark }
import ./harvests { Harvest }
import ./history { Field, Figure, adds_up, kilos_of }
import ./reading { Problem }
import ./seasons { Season, Weight, is_on_retired_land, is_sound, is_weight_of, kilos_in }
import ./succession { Succession }

const headings: List<Text> = [
  "season", "field", "total_t", "measured_t", "apportioned_t", "is_estimate", "area_ha",
  "recorded_ha", "yield_t_per_ha",
]

pub fn write(
  land: Succession,
  by_season: Map<Int, Season>,
  fields: [Field],
  unreadable: [Problem],
  first_month: Month,
  mark: DecimalMark,
) -> Text {
  var writer = writer_for(mark, [season_format(by_season.keys()), :words])
  writer.write_row(headings)
  for problem in unreadable { writer.write_row(unreadable_row(problem, headings)) }

  for year in by_season.keys().sorted() {
    for row in rows_for(land, year, by_season[year], fields, mark) {
      writer.write_row(cells_for(seasons.label(year, first_month), row, mark))
    }
  }

  "{byte_order_mark}{writer.take_text()}"
}

// Only a field has the last three cells.
data Row { name: Text, weight: Weight, area: Text = "", recorded_area: Text = "", yield: Text = "" }

spec fn kilos_in_rows(rows: [Row]) -> Int {
  rows.sum(row => row.weight.measured + row.weight.apportioned)
}

// Through all the stages together, a season's rows have exactly the kilograms that were recorded.
pub proof fn rows_add_up(
  estate: Estate,
  harvests: [Harvest],
  first_month: Month,
  year: Int,
  mark: DecimalMark,
) {
  claim if seasons.convert(estate.land, harvests, first_month) returns by_season {
    if history.of_fields(estate, by_season) returns fields {
      recorded = seasons.recorded(harvests, year, first_month)
      if by_season.get(year) is some(season) {
        if rows_for(estate.land, year, season, fields, mark) returns rows {
          kilos_in_rows(rows) == recorded
        }
      } else {
        recorded == 0
      }
    }
  }
}

fn rows_for(
  land: Succession,
  year: Int,
  season: Season,
  fields: [Field],
  mark: DecimalMark,
) -> List<Row> {
  claim if is_sound(land, season) and adds_up(fields, land, year, season) {
    kilos_in_rows(result) == kilos_in(season)
  }

  // Each field's figure has a row under its number, with its estimate mark.
  claim every field in fields {
    if field.figures.get(year) is some(figure) {
      result.any(row => row.name == field.number and row.weight == figure.weight)
    }
  }

  // So has retired land's, unless it's no kilograms.
  spec retired = season.portions.filter(it => is_on_retired_land(land, it))
  claim if retired.sum(portion => portion.kilos) > 0 {
    any row in result {
      row.name == "retired land" and is_weight_of(row.weight, retired)
    }
  }

  // A field's row has the very yield that yields_csv.stet claims to write.
  claim every field in fields {
    if field.figures.get(year) is some(figure) {
      any row in result {
        row.name == field.number
          and row.yield == field.yield_of(figure).to_fixed(2).replace(".", mark.symbol)
      }
    }
  }

  var rows = List<Row>()
  for at, field in fields {
    invariant kilos_in_rows(rows) == fields[..at].sum(it => kilos_of(it, year))

    figure = field.figures.get(year) else continue
    rows.push(row_for(field, figure, mark))
  }

  balance = season.balance(land)
  if balance.retired.total() > 0 {
    rows.push(Row { name: "retired land", weight: balance.retired })
  }

  if balance.held_back > 0 {
    weight = Weight { measured: balance.held_back, apportioned: 0, is_estimate: false }
    rows.push(Row { name: "held back", weight })
  }

  rows
}

fn row_for(field: Field, figure: Figure, mark: DecimalMark) -> Row {
  recorded_hectares = F64(field.area) * figure.coverage / 10_000.0
  Row {
    name: field.number,
    weight: figure.weight,
    area: area_cell(field.area, mark),
    recorded_area: figure_cell(recorded_hectares.to_fixed(4), mark),
    yield: yield_cell(field.yield_of(figure), mark),
  }
}

// In the order of the headings.
fn cells_for(season: Str, row: Row, mark: DecimalMark) -> List<Text> {
  [
    season,
    row.name,
    tonnes_cell(row.weight.total(), mark),
    tonnes_cell(row.weight.measured, mark),
    tonnes_cell(row.weight.apportioned, mark),
    estimate_cell(row.weight),
    row.area,
    row.recorded_area,
    row.yield,
  ]
}

fn tonnes_cell(kilos: Int, mark: DecimalMark) -> Text { figure_cell(decimal.text(kilos, 3), mark) }
