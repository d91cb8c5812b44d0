// Writes the yields as a CSV file that's laid out as History is, with a row for each field.
import decimal
import time { Month }
import ./figures { DecimalMark }
import ./history { Field }
import ./reading { Problem }
import ./seasons
import ./sheet { byte_order_mark, season_format, unreadable_row, writer_for }

pub fn write(
  years: [Int],
  fields: [Field],
  unreadable: [Problem],
  first_month: Month,
  mark: DecimalMark,
) -> Text {
  var headings: List<Text> = ["field", "area_ha"]
  for year in years { headings.push(seasons.label(year, first_month)) }
  headings.push("mean_t_per_ha")

  // The headings have their own writer, since a column of words would put a ' on its yields too.
  var top = writer_for(mark, List.filled(headings.size, season_format(years)))
  top.write_row(headings)

  var body = writer_for(mark, [:words])
  for problem in unreadable { body.write_row(unreadable_row(problem, headings)) }
  for field in fields { body.write_row(figures_of(field, years, mark)) }

  "{byte_order_mark}{top.take_text()}{body.take_text()}"
}

fn figures_of(field: Field, years: [Int], mark: DecimalMark) -> List<Text> {
  var cells: List<Text> = [field.number, decimal.text(field.area, 4).replace(".", mark.symbol)]
  for year in years {
    cells.push(
      if field.figures.get(year) is some(figure) {
        yield_cell(field.yield_of(figure), mark)
      } else {
        ""
      }
    )
  }

  cells.push(if field.mean_yield() is some(mean) { yield_cell(mean, mark) } else { "" })
  cells
}

fn yield_cell(yield: F64, mark: DecimalMark) -> Text { yield.to_fixed(2).replace(".", mark.symbol) }
