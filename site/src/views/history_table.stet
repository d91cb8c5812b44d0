// Today's fields down the side, and the seasons along the top.
import fields
import extra/data_table
import ../rules/figures
import ../rules/history { Field }
import ../rules/seasons { Weight }
import ../state
import ./selection
import ./shown { Marked }

pub table Measure | unit: Str {
  yield           | "t/ha"
  weight          | "tonnes"
}

pub fn Measure.text(self, weight: Weight, yield: F64) -> Text {
  if self == :yield { shown.rounded(yield, 1) } else { shown.whole_tonnes(weight.total()) }
}

// What the table sorts by. `at` is the field's position in the history.
data Row { at: Size, number: Text, area: Int, overall: F64? }
Row is fields.Fields

fn row_for(at: Size, field: Field, measure: Measure) -> Row {
  Row {
    at,
    number: field.number,
    area: field.area,
    overall: if measure == :yield { field.mean_yield() } else { F64(field.weight().total()) },
  }
}

fn columns_for(measure: Measure) -> List<data_table.Column> {
  var columns: List<data_table.Column> = [
    data_table.column("number", "Field"),
    data_table.column("area", "ha", searchable: false),
  ]
  for year in state.years {
    label = shown.season(year)
    columns.push(
      data_table.column("{year}", label, numeric: true, cell_class: "season", has_data: false)
    )
  }

  columns.push(
    data_table.column(
      "overall",
      if measure == :yield { "Mean" } else { "Total" },
      searchable: false,
    )
  )
  columns
}

live yields = state.fields.flat_map(field => field.figures.map((_, it) => field.yield_of(it)))
live yield_range = (@yields.min_by(it => it) else 0.0, @yields.max_by(it => it) else 0.0)

// Where a yield lies between the estate's worst and its best, from 0 to 1.
fn shade_of(yield: F64) -> F64 {
  (least, most) = @yield_range
  if most > least { (yield - least) / (most - least) } else { 0.5 }
}

pub view HistoryTable(measure: Measure) {
  live rows = List.filled_by(state.fields.size, at => row_for(at, state.fields[at], measure))
  live columns = columns_for(measure)
  live table = data_table.table(@rows, row => row.number, @columns)

  is_long = @rows.size > shown.page_size

  if is_long { <data_table.Search table={@table} label="Find a field"/> }
  <data_table.Table
    table={@table}
    label="History"
    empty="All the land has been retired."
    cards={false}
    class="history pin-first"
  >
    view cell(row, column) {
      field = state.fields.get(row.at) else return
      match column {
        "number" => <FieldButton number={field.number}/>
        "area" => "{figures.write_amount(field.area, :hectares, state.mark)}"
        "overall" => <Overall field={field} measure={measure}/>
        else => {
          year = column.to_int() else return
          <SeasonCell field={field} year={year} measure={measure}/>
        }
      }
    }
  </data_table.Table>
  if is_long { <data_table.Footer table={@table}/> }
  <ul class="legend">
    <li><i class="ramp"></i>"Low to high yield"</li>
    <li><i class="hatched"></i>"≈ Estimate, carried through a split"</li>
    <li>"* Only part of the ground has a record"</li>
    <li>"– No record"</li>
  </ul>
}

view FieldButton(number: Str) {
  <button
    class="plain field"
    aria-label="Field {number}"
    aria-pressed={selection.field?.number == number}
    on.click={selection.choose_field(number)}
  >
    {number}
  </button>
}

// The keyboard skips these cells, since it can reach each season from the field's chart.
view SeasonCell(field: Field, year: Int, measure: Measure) {
  fn choose() {
    selection.choose_field(field.number)
    selection.choose_year(year)
  }

  if field.figures.get(year) is some(figure) {
    (weight, yield) = (figure.weight, field.yield_of(figure))
    <button
      class="plain figure shaded"
      class.hatched={weight.is_estimate}
      class.chosen={selection.field?.plot == field.plot and selection.year == year}
      style.--shade={shade_of(yield)}
      tabindex="-1"
      on.click={choose()}
    >
      <Marked text={measure.text(weight, yield)} is_estimate={weight.is_estimate}/>
      if figure.is_partial() { "*" }
    </button>
  } else {
    <span class="figure muted">"–"</span>
  }
}

view Overall(field: Field, measure: Measure) {
  if field.mean_yield() is some(mean) {
    weight = field.weight()
    <b><Marked text={measure.text(weight, mean)} is_estimate={weight.is_estimate}/></b>
  } else {
    <span class="muted">"–"</span>
  }
}
