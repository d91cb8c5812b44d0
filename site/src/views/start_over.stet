// Switches between the example and an estate of one's own.
import widgets/dialog
import ../example
import ../rules/figures { DecimalMark }
import ../saving/entries
import ../state
import ./stages

live is_example =
  DecimalMark.all.any(it => example.written_with(it) == (state.notes_text, state.harvests_text))

live is_empty = state.notes_text.is_blank() and state.harvests_text.is_blank()

// Only the agronomist's own work is worth a question.
fn may_discard() -> Bool {
  if @is_example or @is_empty { return true }
  await dialog.confirm(
    "Discard these records?",
    detail: "They're only kept in this browser. To keep a copy, save both boxes first.",
    accept: "Discard",
    is_destructive: true,
  )
}

action start_empty() {
  skip if running

  if not await may_discard() { return }
  entries.clear()
  stages.go_to(:records)
}

action show_example() {
  skip if running

  if await may_discard() { entries.show_example() }
}

pub view StartOver() {
  <div class="row">
    if @is_example {
      <span class="muted">"This is an example estate."</span>
      <button class="primary" on.click={start_empty()}>"Enter your own"</button>
    } else {
      <button class="ghost" on.click={show_example()}>"Show the example"</button>
      <button class="ghost" disabled={@is_empty} on.click={start_empty()}>"Clear"</button>
    }
  </div>
}
