// The third stage, which accounts for every hectare.
import fields
import time { Date }
import extra/data_table
import ../rules/estate { Difference, Step }
import ../rules/figures
import ../state
import ./shown
import ./notices { WhenSurveyed }

pub view AreasStage() {
  <WhenSurveyed>
    <Balance/>
    <Steps/>
  </WhenSurveyed>
}

view Balance() {
  balance = state.estate.area_balance()

  <section class="sheet">
    <h2>"From the first surveys to today"</h2>
    <dl class="stats">
      <div><dt>"Surveyed or added"</dt><dd>{shown.hectares(balance.brought_in)}</dd></div>
      <div><dt>"Retired"</dt><dd>"{signed(-balance.retired)} ha"</dd></div>
      <div><dt>"Survey differences"</dt><dd>"{signed(balance.difference)} ha"</dd></div>
      <div><dt>"In today's fields"</dt><dd>{shown.hectares(balance.today)}</dd></div>
    </dl>
    <p class="muted">
      "A split, a merger or each field of a redrawing may differ from the area on record by {state.tolerance}%. Its harvests are still shared out in full."
    </p>
  </section>
}

fn plain(area: Int) -> Text { figures.write_amount(area, :hectares, state.mark) }

fn signed(area: Int) -> Text {
  if area < 0 { "−{plain(-area)}" } else if area > 0 { "+{plain(area)}" } else { "0" }
}

data Row {
  line: Int,
  day: Date,
  note: Text,
  remark: Text,
  before: Int,
  new_ground: Int,
  retired: Int,
  difference: Int,
  after: Int,
}

Row is fields.Fields

fn row_for(step: Step) -> Row {
  Row {
    line: step.note.line,
    day: step.note.day,
    note: step.note.change.describe(state.mark),
    remark: step.note.remark,
    before: step.area_before,
    new_ground: step.new_ground(),
    retired: step.retired,
    difference: step.difference,
    after: step.area_after(),
  }
}

view Steps() {
  live rows = state.estate.steps.map(step => row_for(step))
  live differences =
    Map.of(state.estate.steps, step => (step.note.line, step.differences(state.estate.land)))
  live columns = [
    data_table.column("day", "Date", cell_class: "card-top"),
    data_table.column("note", "Note", cell_class: "wrap", also_shows: ["remark"]),
    data_table.column("before", "Before", searchable: false),
    data_table.column("new_ground", "New", searchable: false),
    data_table.column("retired", "Retired", searchable: false),
    data_table.column("difference", "Difference", searchable: false),
    data_table.column("after", "After", searchable: false),
  ]
  live table = data_table.table(@rows, row => "{row.line}", @columns)

  <section class="sheet">
    <header>
      <h2>"Note by note " <small>"in hectares"</small></h2>
      <data_table.Search table={@table} label="Find a note"/>
    </header>
    <data_table.Table table={@table} label="Areas" class="areas">
      view cell(row, column) {
        <Cell row={row} differences={@differences.get(row.line) else []} column={column}/>
      }
    </data_table.Table>
    if @rows.size > shown.page_size { <data_table.Footer table={@table}/> }
  </section>
}

view Cell(row: Row, differences: [Difference], column: Str) {
  match column {
    "day" => "{row.day}"
    "note" => <span>
      {row.note}
      if not row.remark.is_empty() { <span class="muted">" ({row.remark})"</span> }
    </span>
    "before" => if row.before > 0 { {plain(row.before)} }
    "new_ground" => if row.new_ground > 0 { {signed(row.new_ground)} }
    "retired" => if row.retired > 0 { {signed(-row.retired)} }
    "difference" => if not differences.is_empty() { <Differences differences={differences}/> }
    else => "{plain(row.after)}"
  }
}

view Differences(differences: [Difference]) {
  <span class="differences">
    for at, difference in differences key at {
      part = F64(difference.area.abs()) * 100.0 / F64(difference.before)
      <span class="badge warning">
        if difference.number is some(number) { "Field {number}: " }
        "{signed(difference.area)} ({shown.rounded(part, 1)}%)"
      </span>
      " "
    }
  </span>
}
