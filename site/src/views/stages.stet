// The row of stages, each with a word on how it went.
import icons { Icon }
import widgets/tabs
import ../state

pub table Stage | title: Str {
  records       | "Records"
  succession    | "Succession"
  areas         | "Areas"
  carrying      | "Carry forward"
  history       | "History"
}

pub var current = Stage.history

pub fn go_to(stage: Stage) { @current = stage }

type Health = good | doubtful | broken | waiting
data Status { health: Health, text: Text }

pub view StageTabs() {
  <tabs.Tabs
    id="stages"
    class="stages"
    aria-label="Stages"
    items={Stage.all}
    selected={@current}
    on.select={@current = value}
  >
    view label(stage) {
      status = status_of(stage)
      <span class="stage" data-stage={stage.name} data-health={status.health.name}>
        <Icon name={icon_for(status.health)}/>
        <b>{stage.title}</b>
        " "
        <small>{status.text}</small>
      </span>
    }
  </tabs.Tabs>
}

table icon_for(health: Health) -> icons.Drawing {
  :good     => icons.circle_check
  :doubtful => icons.triangle_alert
  :broken   => icons.circle_x
  :waiting  => icons.circle_dashed
}

fn status_of(stage: Stage) -> Status {
  if stage == :records { return records_status() }
  if not state.is_settled or state.estate.steps.is_empty() {
    return Status { health: :waiting, text: "Waiting for the notes" }
  }

  match stage {
    :succession => good("{state.reused_numbers.size.with_noun("number", "numbers")} reused")
    :areas => areas_status()
    :carrying => carrying_status()
    else => good("{state.fields.size.with_noun("field", "fields")} today")
  }
}

fn good(text: Str) -> Status { Status { health: :good, text } }

fn areas_status() -> Status {
  differences = state.estate.steps.sum(step => step.differences(state.estate.land).size)
  if differences == 0 { return good("Every hectare agrees") }
  good(differences.with_noun("survey difference", "survey differences"))
}

fn carrying_status() -> Status {
  if state.years.is_empty() {
    return Status { health: :waiting, text: "Waiting for harvests" }
  }

  if state.held_back_count > 0 {
    harvests = state.held_back_count.with_noun("harvest", "harvests")
    return Status { health: :doubtful, text: "{harvests} held back" }
  }

  good(state.years.size.with_noun("season balances", "seasons balance"))
}

fn records_status() -> Status {
  mistakes = state.note_problems.size + state.logbook.problems.size
  doubts = state.note_doubts.size + state.harvest_doubts.size
  if mistakes > 0 {
    return Status { health: :broken, text: "{mistakes.with_noun("line", "lines")} to mend" }
  }

  if doubts > 0 {
    return Status { health: :doubtful, text: "{doubts.with_noun("thing", "things")} to check" }
  }

  notes = state.notebook.notes.size.with_noun("note", "notes")
  harvests = state.logbook.harvests.size.with_noun("harvest", "harvests")
  Status {
    health: if state.estate.steps.is_empty() { :waiting } else { :good },
    text: "{notes}, {harvests}",
  }
}
