// The fourth stage, which accounts for every kilogram.
import fields
import extra/data_table
import ../rules/seasons { Balance }
import ../state
import ./journeys { Journeys }
import ./shown { Marked, Tonnes }
import ./notices { WhenConverted }

pub view CarryingStage() {
  <WhenConverted>
    <Balances/>
    <Journeys/>
  </WhenConverted>
}

data Row { year: Int, season: Text, recorded: Int }
Row is fields.Fields

// This adds up the records afresh, so that the last column compares two separate sums.
fn recorded_in(year: Int) -> Int {
  state.logbook.harvests
    .filter(harvest => seasons.season_of(harvest.day, state.first_month) == year)
    .sum(harvest => harvest.kilos)
}

fn worked_out(name: Str, label: Str) -> data_table.Column {
  data_table.column(name, label, numeric: true, has_data: false)
}

view Balances() {
  live rows =
    state.years.map(year => Row { year, season: shown.season(year), recorded: recorded_in(year) })
  live balances =
    Map.of(state.years, year => (year, state.by_season[year].balance(state.estate.land)))
  live columns = [
    data_table.column("season", "Season"),
    data_table.column("mix", "Shares", has_data: false),
    data_table.column("recorded", "Recorded"),
    worked_out("measured", "Measured"),
    worked_out("apportioned", "Apportioned"),
    worked_out("retired", "On retired land"),
    worked_out("held_back", "Held back"),
    worked_out("missing", "Unaccounted for"),
  ]
  live table = data_table.table(@rows, row => "{row.year}", @columns)

  <section class="sheet">
    <header>
      <h2>"Every kilogram, season by season " <small>"in tonnes"</small></h2>
      <ul class="legend">
        <li><i class="measured"></i>"Measured on today's fields"</li>
        <li><i class="apportioned"></i>"Apportioned to them"</li>
        <li><i class="retired"></i>"Retired"</li>
        <li><i class="held-back"></i>"Held back"</li>
      </ul>
    </header>
    <data_table.Table table={@table} label="Balances" class="balances">
      view cell(row, column) {
        balance = @balances.get(row.year) else return
        <Cell row={row} balance={balance} column={column}/>
      }
    </data_table.Table>
    if @rows.size > shown.page_size { <data_table.Footer table={@table}/> }
  </section>
}

view Cell(row: Row, balance: Balance, column: Str) {
  on_fields = balance.on_fields

  match column {
    "season" => <b>{row.season}</b>
    "mix" => <Mix balance={balance}/>
    "recorded" => <b>{shown.exact(row.recorded)}</b>
    "measured" => "{shown.exact(on_fields.measured)}"
    "apportioned" => <Marked
      text={shown.exact(on_fields.apportioned)}
      is_estimate={on_fields.is_estimate}
    />
    "retired" => <Tonnes weight={balance.retired}/>
    "held_back" => <span class.warning={balance.held_back > 0}>
      {shown.exact(balance.held_back)}
    </span>
    else => <span class="badge success">"{row.recorded - balance.total()} kg"</span>
  }
}

view Mix(balance: Balance) {
  <span class="mix">
    <i class="measured" style.flex-grow={balance.on_fields.measured}></i>
    <i class="apportioned" style.flex-grow={balance.on_fields.apportioned}></i>
    <i class="retired" style.flex-grow={balance.retired.total()}></i>
    <i class="held-back" style.flex-grow={balance.held_back}></i>
  </span>
}
