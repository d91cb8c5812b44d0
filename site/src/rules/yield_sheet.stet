// Writes the yields as a CSV file that's laid out as History is, with a row for each field.
import decimal
import time { Month }
import ./figures { DecimalMark }
import ./history { Field }
import ./reading { Problem }
import ./seasons
import ./sheet { byte_order_mark, estimate_cell, season_format, unreadable_row, writer_for }

pub fn write(
  years: [Int],
  fields: [Field],
  unreadable: [Problem],
  first_month: Month,
  mark: DecimalMark,
) -> Text {
  // A figure has to be a bare number, so estimates are marked in columns after the mean.
  has_marks = fields.any(field => field.weight().is_estimate)
  headings = headings_for(years, first_month, has_marks)

  // The headings have their own writer, since a column of words would put a ' on its yields too.
  var top = writer_for(mark, List.filled(headings.size, season_format(years)))
  top.write_row(headings)

  var body = writer_for(mark, [:words])
  for problem in unreadable { body.write_row(unreadable_row(problem, headings)) }
  for field in fields {
    cells = figures_of(field, years, mark)
    body.write_row(if has_marks { cells + marks_of(field, years) } else { cells })
  }

  "{byte_order_mark}{top.take_text()}{body.take_text()}"
}

fn headings_for(years: [Int], first_month: Month, has_marks: Bool) -> List<Text> {
  labels = years.map(year => seasons.label(year, first_month))
  var headings: List<Text> = ["field", "area_ha"]
  headings.extend(labels)
  headings.push("mean_t_per_ha")
  if has_marks {
    for label in labels { headings.push("is_estimate_{label}") }
    headings.push("is_estimate_mean")
  }

  headings
}

fn figures_of(field: Field, years: [Int], mark: DecimalMark) -> List<Text> {
  var cells: List<Text> = [field.number, decimal.text(field.area, 4).replace(".", mark.symbol)]
  for year in years {
    cells.push(
      if field.figures.get(year) is some(figure) {
        yield_cell(field.yield_of(figure), mark)
      } else {
        ""
      }
    )
  }

  cells.push(if field.mean_yield() is some(mean) { yield_cell(mean, mark) } else { "" })
  cells
}

fn yield_cell(yield: F64, mark: DecimalMark) -> Text { yield.to_fixed(2).replace(".", mark.symbol) }

fn marks_of(field: Field, years: [Int]) -> List<Text> {
  var cells = List<Text>()
  for year in years {
    cells.push(if field.figures.get(year) is some(it) { estimate_cell(it.weight) } else { "" })
  }

  cells.push(if field.figures.is_empty() { "" } else { estimate_cell(field.weight()) })
  cells
}
