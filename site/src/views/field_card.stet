// One field's history: how much was measured, how much was apportioned, and from which records.
import ../rules/figures
import ../rules/history { Field, Figure }
import ../rules/seasons { Portion, Weight }
import ../state
import ./selection
import ./shown { Marked }

pub view FieldCard(field: Field) {
  <section class="sheet card-of-field" aria-label="Field {field.number}">
    <h2>
      "Field {field.number} "
      <small>
        "{shown.hectares(field.area)} since {state.estate.land.plots[field.plot].since}"
      </small>
    </h2>
    if field.figures.is_empty() {
      <p class="muted">"No harvest has been recorded on this ground."</p>
    } else {
      <Totals weight={field.weight()}/>
      <Chart field={field}/>
      if selection.year is some(year) { <Sources field={field} year={year}/> }
    }
  </section>
}

view Totals(weight: Weight) {
  <dl class="totals">
    <div>
      <dt><i class="measured"></i>"Measured directly"</dt>
      <dd>
        "{tonnes(weight.measured)} " <small>{part_of(weight.measured, weight.total())}</small>
      </dd>
    </div>
    <div>
      <dt><i class="apportioned"></i>"Apportioned"</dt>
      <dd>
        <Marked text={tonnes(weight.apportioned)} is_estimate={weight.is_estimate}/>
        " "
        <small>{part_of(weight.apportioned, weight.total())}</small>
      </dd>
    </div>
  </dl>
}

fn tonnes(kilos: Int) -> Text { figures.tonnes(kilos, state.mark) }

fn part_of(part: Int, whole: Int) -> Text {
  if whole == 0 { "" } else { shown.percent(F64(part) / F64(whole)) }
}

view Chart(field: Field) {
  tallest = max(field.figures.values().map(figure => figure.weight.total()).max() else 0, 1)

  <div class="chart" role="group" aria-label="Tonnes in each season">
    for year in state.years {
      weight = field.figures.get(year)?.weight
      <button
        class="plain column"
        aria-label="{shown.season(year)}: {describe(weight)}"
        aria-pressed={year == selection.year}
        on.click={selection.choose_year(year)}
      >
        <span class="pile">
          if weight is some(found) { <Bar weight={found} tallest={tallest}/> }
        </span>
        <span class="year">{short_label(year)}</span>
      </button>
    }
  </div>
}

view Bar(weight: Weight, tallest: Int) {
  <small>
    <Marked text={shown.whole_tonnes(weight.total())} is_estimate={weight.is_estimate}/>
  </small>
  <i class="apportioned" style.height="{F64(weight.apportioned) * 100.0 / F64(tallest)}%"></i>
  <i class="measured" style.height="{F64(weight.measured) * 100.0 / F64(tallest)}%"></i>
}

fn describe(found: Weight?) -> Text {
  weight = found else return "no record"
  if not weight.is_estimate { return "{tonnes(weight.measured)} measured" }
  "{tonnes(weight.measured)} measured and an estimated {tonnes(weight.apportioned)} apportioned"
}

fn short_label(year: Int) -> Text {
  label = shown.season(year)
  if label.has('/') { label.last_bytes(5) } else { label }
}

view Sources(field: Field, year: Int) {
  <div class="sources">
    <h3>"Where {shown.season(year)} comes from"</h3>
    if field.figures.get(year) is some(figure) {
      <ul>
        for portion in figure.portions key portion.harvest.line { <Source portion={portion}/> }
      </ul>
      if figure.is_partial() {
        <p class="muted">
          "Only {shown.percent(figure.coverage)} of the ground has a record, so the yield is for that part."
        </p>
      }
    } else {
      <p class="muted">"None of this ground has a record in that season."</p>
    }
  </div>
}

view Source(portion: Portion) {
  harvest = portion.harvest

  <li>
    <span>
      "Field {harvest.number} on {harvest.day} "
      <small>
        if portion.is_estimate {
          "{part_of(portion.kilos, harvest.kilos)} of {tonnes(harvest.kilos)}"
        } else {
          "all of it"
        }
      </small>
    </span>
    " "
    <b><Marked text={tonnes(portion.kilos)} is_estimate={portion.is_estimate}/></b>
  </li>
}
