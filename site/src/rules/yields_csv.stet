// Writes the yields as a CSV file that's laid out as History is, with a row for each field.
import time { Month }
import ./csv_style {
  area_cell, byte_order_mark, estimate_cell, season_format, unreadable_row, writer_for, yield_cell,
}
import ./estate { Estate }
import ./figures { DecimalMark }
import ./history { Field }
import ./reading { Problem }
import ./seasons { Season }

pub fn write(
  years: [Int],
  fields: [Field],
  unreadable: [Problem],
  first_month: Month,
  mark: DecimalMark,
) -> Text {
  headings = headings_for(years, first_month, has_estimates(fields))

  // The headings have their own writer, since a column of words would put a ' on its yields too.
  var top = writer_for(mark, List.filled(headings.size, season_format(years)))
  top.write_row(headings)

  var body = writer_for(mark, [:words])
  for problem in unreadable { body.write_row(unreadable_row(problem, headings)) }
  for row in rows_for(years, fields, mark) { body.write_row(row) }

  "{byte_order_mark}{top.take_text()}{body.take_text()}"
}

// A figure has to be a bare number, so estimates are marked in columns after the mean.
fn has_estimates(fields: [Field]) -> Bool { fields.any(field => field.weight().is_estimate) }

fn headings_for(years: [Int], first_month: Month, has_marks: Bool) -> List<Text> {
  labels = years.map(year => seasons.label(year, first_month))
  var headings: List<Text> = ["field", "area_ha"]
  headings.extend(labels)
  headings.push("mean_t_per_ha")
  if has_marks {
    for label in labels { headings.push("is_estimate_{label}") }
    headings.push("is_estimate_mean")
  }

  headings
}

// The row begins with the field's number, and has History's yields and mean. Where there's no
// record, the cell is empty, and so is never a zero.
spec fn has_figures(row: [Text], field: Field, years: [Int], mark: DecimalMark) -> Bool {
  row.size >= years.size + 3
    and row[0] == field.number
    and (every at, year in years {
      row[2 + at]
        == if field.figures.get(year) is some(figure) {
          field.yield_of(figure).to_fixed(2).replace(".", mark.symbol)
        } else {
          ""
        }
    })
    and row[2 + years.size]
      == if field.mean_yield() is some(mean) {
        mean.to_fixed(2).replace(".", mark.symbol)
      } else {
        ""
      }
}

// After the mean, the row says of each of its figures whether it's an estimate.
spec fn is_marked(row: [Text], field: Field, years: [Int]) -> Bool {
  marks = years.size + 3
  row.size == marks + years.size + 1
    and (every at, year in years {
      if field.figures.get(year) is some(figure) {
        row[marks + at] == if figure.weight.is_estimate { "yes" } else { "no" }
      }
    })
    and if not field.figures.is_empty() {
      row[marks + years.size] == if field.weight().is_estimate { "yes" } else { "no" }
    }
}

// Neither a yield nor a mean goes unmarked if an estimated share came to rest on its field.
pub proof fn marks_every_estimate(
  estate: Estate,
  by_season: Map<Int, Season>,
  years: [Int],
  mark: DecimalMark,
) {
  claim if history.of_fields(estate, by_season) returns fields {
    if rows_for(years, fields, mark) returns rows {
      every at, field in fields {
        every i, year in years {
          if by_season.get(year) is some(season)
              and season.portions.any(it => it.plot == field.plot and it.is_estimate) {
            rows[at].get(years.size + 3 + i) == "yes" and rows[at].last() == "yes"
          }
        }
      }
    }
  }

  if history.of_fields(estate, by_season) returns fields {
    prove every field in fields {
      every year, season in by_season {
        if season.portions.any(it => it.plot == field.plot and it.is_estimate) {
          field.figures.get(year) is some(figure)
            and figure.weight.is_estimate
            and field.weight().is_estimate
        }
      }
    } by {
      history.keeps_estimate(field, estate.land, by_season, year)
    }
  }
}

fn rows_for(years: [Int], fields: [Field], mark: DecimalMark) -> List<List<Text>> {
  claim result.size == fields.size
  claim every at, field in fields { has_figures(result[at], field, years, mark) }
  claim if has_estimates(fields) {
    every at, field in fields { is_marked(result[at], field, years) }
  } else {
    every row in result { row.size == years.size + 3 }
  }

  has_marks = has_estimates(fields)
  fields.map(field => {
    cells = figures_of(field, years, mark)
    if has_marks { cells + marks_of(field, years) } else { cells }
  })
}

fn figures_of(field: Field, years: [Int], mark: DecimalMark) -> List<Text> {
  var cells: List<Text> = [field.number, area_cell(field.area, mark)]
  for year in years {
    cells.push(
      if field.figures.get(year) is some(figure) {
        yield_cell(field.yield_of(figure), mark)
      } else {
        ""
      }
    )
  }

  cells.push(if field.mean_yield() is some(mean) { yield_cell(mean, mark) } else { "" })
  cells
}

fn marks_of(field: Field, years: [Int]) -> List<Text> {
  var cells = List<Text>()
  for year in years {
    cells.push(if field.figures.get(year) is some(it) { estimate_cell(it.weight) } else { "" })
  }

  cells.push(if field.figures.is_empty() { "" } else { estimate_cell(field.weight()) })
  cells
}
