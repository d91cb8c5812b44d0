// The second stage, which shows how the fields followed one another, and what a number meant when.
import time { Date }
import ../rules/carrying
import ../rules/doubts
import ../rules/field_number
import ../rules/figures
import ../rules/succession { Plot }
import ../state
import ./river { RiverChart }
import ./shown
import ./notices { WhenSurveyed }

// A larger estate is too fine to read all at once, so its drawing starts with one field's
// relatives.
const max_legible_plots = 80

pub view SuccessionStage() {
  // Positions shift when another tab edits the records, so what was picked starts over.
  <WhenSurveyed><Explorer key="{state.estate.steps.size} {state.notes_text}"/></WhenSurveyed>
}

// The most reused number makes the best first question.
fn first_pick() -> Size {
  number = state.reused_numbers.first() else return 0
  state.estate.land.plots_numbered(number)[0]
}

view Explorer() {
  var typed = state.estate.land.plots[first_pick()].number else ""
  var day: Date? = state.estate.land.plots[first_pick()].since
  var clicked: Size? = none
  var is_narrowed = state.estate.land.plots.size > max_legible_plots

  live number = field_number.read(@typed.trim())
  live picked = @clicked else look_up(@number, @day)

  fn pick(plot: Size) {
    @clicked = plot
    @typed = state.estate.land.plots[plot].number else ""
    @day = state.estate.land.plots[plot].since
  }

  <section class="sheet lookup">
    <div class="question">
      <h2>"Which ground was it?"</h2>
      <div class="row">
        <label>"Field" <input size="6" value={edit @typed} on.input={@clicked = none}/></label>
        <label>"On" <input type="date" value={edit @day} on.input={@clicked = none}/></label>
      </div>
      if @number is some(known) {
        <Holders number={known} picked={@picked} on.pick={pick(value)}/>
      }
    </div>
    <div class="answer" role="status">
      if @picked is some(plot) {
        <Story at={plot}/>
      } else if @number is some(known) and @day is some(date) {
        <p>"{doubts.absence(state.estate.land, known, date)}."</p>
      } else {
        <p class="muted">"Give a field's number and a date."</p>
      }
    </div>
  </section>
  <section class="sheet">
    <header>
      <h2>
        "The succession of fields "
        <small>"Bands are as thick as their hectares. Click one to follow its ground."</small>
      </h2>
      <label><input type="checkbox" checked={edit @is_narrowed}/>"Only related fields"</label>
    </header>
    if plots_to_draw(@picked, @is_narrowed) is some(plots) {
      <RiverChart
        key={plots.size}
        label="Succession"
        plots={plots}
        picked={@picked}
        on.pick={pick(value)}
      />
    } else {
      <p class="muted">"Find a field above to see the ones that it's related to."</p>
    }
  </section>
}

fn plots_to_draw(picked: Size?, is_narrowed: Bool) -> List<Size>? {
  if is_narrowed {
    state.kin.close_relatives(try picked)
  } else {
    state.estate.land.plots_where(_ => true)
  }
}

fn look_up(number: Text?, day: Date?) -> Size? { state.estate.land.plot_on(try number, try day) }

view Holders(number: Str, picked: Size?, on.pick: Size) {
  <div class="holders" role="group" aria-label="Every field {number}">
    for at in state.estate.land.plots_numbered(number) {
      <button class="small" aria-pressed={at == picked} on.click={on.pick(at)}>
        {lifetime(state.estate.land.plots[at])}
      </button>
    }
  </div>
}

fn lifetime(plot: Plot) -> Text {
  if plot.ending is some(ending) { "{plot.since} to {ending.day}" } else { "Since {plot.since}" }
}

view Story(at: Size) {
  plot = state.estate.land.plots.get(at) else return

  <h2>"{name_of(plot)} " <small>{shown.hectares(plot.area)}</small></h2>
  <dl class="story">
    <Event plot={at}/>
    if plot.heirs().first() is some(heir) {
      <Event plot={heir.plot}/>
      <div><dt>"Today"</dt>" "<dd>{whereabouts(at)}</dd></div>
    }
  </dl>
}

fn name_of(plot: Plot) -> Text {
  if plot.number is some(number) { "Field {number}" } else { "Retired land" }
}

// The note that drew a plot.
view Event(plot: Size) {
  note = state.estate.origin_of(plot).note

  <div>
    <dt>"{note.day}"</dt>
    " "
    <dd>
      {note.change.describe(state.mark)}
      if not note.remark.is_empty() { <span class="muted">" ({note.remark})"</span> }
    </dd>
  </div>
}

// Square metres are carried forward just as kilograms are.
fn whereabouts(at: Size) -> Text {
  area = state.estate.land.plots[at].area
  carried = carrying.carry(state.estate.land, at, area)
  figures.listed(carried.shares.keys().sorted_by(plot => -carried.shares[plot]).map(plot => {
    part = shown.percent(F64(carried.shares[plot]) / F64(area))
    place = state.estate.land.plots[plot].number.map(number => "in field {number}") else "retired"
    "{shown.marked(part, carried.is_estimate)} {place}"
  }))
}
