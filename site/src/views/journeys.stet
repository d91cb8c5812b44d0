// Each harvest record, and where its kilograms went.
import fields
import time { Date }
import extra/data_table
import ../rules/figures
import ../rules/harvests { Harvest }
import ../rules/seasons { Portion }
import ../state
import ./shown { Marked }

data Row { line: Int, day: Date, number: Text, kilos: Int, fate: Text }
Row is fields.Fields

live portions_by_line = state.by_season.values()
  .flat_map(season => season.portions)
  .group_by(portion => portion.harvest.line)

fn row_for(harvest: Harvest) -> Row {
  fate = match @portions_by_line.get(harvest.line)?.first() {
    none => "Held back"
    some(portion) => if portion.is_estimate { "Apportioned" } else { "Whole" }
  }

  Row { line: harvest.line, day: harvest.day, number: harvest.number, kilos: harvest.kilos, fate }
}

pub view Journeys() {
  live rows = state.logbook.harvests.map(harvest => row_for(harvest))
  live columns = [
    data_table.column("day", "Date", cell_class: "card-top"),
    data_table.column("number", "Field then", filter: true),
    data_table.column("kilos", "Tonnes", searchable: false),
    data_table.column("fate", "Carried", filter: true),
    data_table.column("to", "Where it is today", cell_class: "wrap", has_data: false),
  ]
  live table = data_table.table(@rows, row => "{row.line}", @columns, default_sort: "day")

  <section class="sheet">
    <h2>"Harvest by harvest"</h2>
    <data_table.Toolbar table={@table}/>
    <data_table.Table table={@table} label="Journeys" class="journeys">
      view cell(row, column) {
        match column {
          "day" => "{row.day}"
          "number" => <b>{row.number}</b>
          "kilos" => "{shown.exact(row.kilos)}"
          "fate" => "{row.fate}"
          else => <Destinations portions={@portions_by_line.get(row.line) else []}/>
        }
      }
    </data_table.Table>
    if @rows.size > shown.page_size { <data_table.Footer table={@table}/> }
  </section>
}

view Destinations(portions: [Portion]) {
  <span class="destinations">
    if portions.is_empty() { <span class="warning">"No field had that number"</span> }
    for portion in portions.sorted_by(it => -it.kilos) key portion.plot {
      plot = state.estate.land.plots.get(portion.plot) else continue
      <span class="destination">
        <b>{plot.number else "Retired"}</b>
        " "
        <Marked text={figures.tonnes(portion.kilos, state.mark)} is_estimate={portion.is_estimate}/>
      </span>
      " "
    }
  </span>
}
