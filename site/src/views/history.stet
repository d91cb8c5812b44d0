// The last stage, which compares today's fields across the seasons.
import icons { Icon }
import ../rules/full_csv
import ../rules/history { Field }
import ../rules/yields_csv
import ../state
import ./field_card { FieldCard }
import ./history_table { HistoryTable, Measure }
import ./notices { WhenConverted }
import ./river { RiverChart }
import ./selection
import ./shown
import ./text_files

var measure = Measure.yield

pub view HistoryStage() {
  <WhenConverted>
    <div class="results">
      <Comparison/>
      if selection.field is some(field) { <FieldCard field={field}/> }
    </div>
    if selection.field is some(field) { <Ancestry field={field}/> }
  </WhenConverted>
}

fn download() {
  text = full_csv.write(
    state.estate.land, state.by_season, state.fields, state.logbook.problems, state.first_month,
    state.mark,
  )
  text_files.download(text, "harvest-history.csv")
}

fn download_yields() {
  text = yields_csv.write(
    state.years, state.fields, state.logbook.problems, state.first_month, state.mark,
  )
  text_files.download(text, "harvest-yields.csv")
}

fn span_of(years: [Int]) -> Text {
  if years.size < 2 { return "" }
  "{shown.season(years[0])} to {shown.season(years[years.size - 1])}"
}

view Comparison() {
  <section class="sheet">
    <header>
      <h2>"Today's fields " <small>{span_of(state.years)}</small></h2>
      <div class="row">
        <div class="segmented" role="group" aria-label="Measure">
          for choice in Measure.all {
            <button aria-pressed={choice == @measure} on.click={@measure = choice}>
              {choice.unit}
            </button>
          }
        </div>
        <div class="row">
          <button on.click={download()}><Icon name={icons.download}/>"Download CSV"</button>
          <button on.click={download_yields()}>
            <Icon name={icons.download}/>"Download yields"
          </button>
        </div>
      </div>
    </header>
    <HistoryTable measure={@measure}/>
  </section>
}

view Ancestry(field: Field) {
  <section class="sheet">
    <h2>"The ground that's now field {field.number}"</h2>
    <RiverChart key={field.plot} label="Ancestry" plots={state.kin.ancestors(field.plot)}/>
  </section>
}
