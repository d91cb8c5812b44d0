// Switches between the example and an estate of one's own.
import widgets/dialog
import ../state
import ./stages

// Only the agronomist's own work is worth a question.
fn may_discard() -> Bool {
  if state.is_example or state.is_empty { return true }
  await dialog.confirm(
    "Discard these records?",
    detail: "They're only kept in this browser. To keep a copy, save both boxes first.",
    accept: "Discard",
    is_destructive: true,
  )
}

action start_empty() {
  skip if running

  if not await may_discard() { return }
  state.clear()
  stages.go_to(:records)
}

action show_example() {
  skip if running

  if await may_discard() { state.show_example() }
}

pub view StartOver() {
  <div class="row">
    if state.is_example {
      <span class="muted">"This is an example estate."</span>
      <button class="primary" on.click={start_empty()}>"Enter your own"</button>
    } else {
      <button class="ghost" on.click={show_example()}>"Show the example"</button>
      <button class="ghost" disabled={state.is_empty} on.click={start_empty()}>"Clear"</button>
    }
  </div>
}
