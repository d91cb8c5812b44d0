// What a stage says when the records leave it with less to show.
import ../state
import ./stages

view Notice(tone: Literal, children: view()) {
  <p class="alert {tone}">
    <span>children()</span>
    <button class="small" on.click={stages.go_to(:records)}>"Open the records"</button>
  </p>
}

// Draws its children only when the notes are good and there are harvests to carry.
pub view WhenConverted(children: view()) {
  unreadable = state.logbook.problems.size

  if state.note_problems.first() is some(problem) {
    <Notice tone="danger">
      "No harvest is carried until the notes are mended, since it might land on the wrong ground. Line {problem.line}: {problem.message}"
    </Notice>
    return
  }
  if unreadable > 0 {
    <Notice tone="danger">
      "The figures leave out {unreadable.with_noun("line", "lines")} of harvests that can't be read."
    </Notice>
  }
  if state.held_back_count > 0 {
    <Notice tone="warning">
      "No field gets {state.held_back_count.with_noun("harvest", "harvests")} whose number wasn't in use on the day."
    </Notice>
  }
  if state.estate.steps.is_empty() {
    <NoFields/>
  } else if state.years.is_empty() {
    <Notice tone="primary">"There are no harvests to carry yet."</Notice>
  } else {
    children()
  }
}

// Draws its children if any note could be followed.
pub view WhenSurveyed(children: view()) {
  if state.note_problems.first() is some(problem) {
    <Notice tone="danger">
      "This is incomplete until the notes are mended. Line {problem.line}: {problem.message}"
    </Notice>
  } else if state.estate.steps.is_empty() {
    <NoFields/>
  }
  if not state.estate.steps.is_empty() { children() }
}

view NoFields() {
  <Notice tone="primary">"There are no fields yet. Begin with a survey of each one."</Notice>
}
