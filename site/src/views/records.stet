// The first stage, where notes and harvests are pasted.
import ../rules/figures { DecimalMark }
import ../rules/harvests
import ../rules/tolerance { Tolerance }
import ../saving/entries
import ../state
import ./editor { Editor }

pub view RecordsStage() {
  <Settings/>
  if state.suits_other_mark {
    other = state.mark.other()
    <p class="alert warning">
      <span>"Some figures look as if they're written like {other.example}."</span>
      <button class="small" on.click={entries.set_mark(other)}>"Read them that way"</button>
    </p>
  }
  <div class="editors">
    <Editor
      id="notes"
      title="Field notes"
      summary={state.notebook.notes.size.with_noun("note", "notes")}
      placeholder={"2019-01-15 survey 12 at 64 ha\n2021-02-20 split 12 into 12A 38 ha, 12B 26 ha"}
      text={state.notes_text}
      between_files={"\n"}
      errors={state.note_problems}
      warnings={state.note_doubts}
      on.edit={entries.set_notes(value)}
    >
      <NoteGuide/>
    </Editor>
    <Editor
      id="harvests"
      title="Harvests"
      summary={state.logbook.harvests.size.with_noun("record", "records")}
      placeholder={"date;field;tonnes\n2019-06-02;12;5400"}
      text={state.harvests_text}
      between_files={harvests.between_files}
      errors={state.logbook.problems}
      warnings={state.harvest_doubts}
      on.edit={entries.set_harvests(value)}
    >
      <HarvestGuide/>
    </Editor>
  </div>
}

const months: List<Text> = [
  "January", "February", "March", "April", "May", "June", "July", "August", "September", "October",
  "November", "December",
]

const tolerances: List<Tolerance> = [0, 1, 2, 5, 10]

view Settings() {
  <div class="settings">
    <label>
      "Figures look like"
      <select value={state.mark} on.change={entries.set_mark(value)}>
        for mark in DecimalMark.all { <option value={mark.name}>{mark.example}</option> }
      </select>
    </label>
    <label>
      "Seasons start in"
      <select value={state.first_month} on.change={entries.set_first_month(value)}>
        for at, month in months key at { <option value="{at + 1}">{month}</option> }
      </select>
    </label>
    <label>
      "Areas may differ by"
      <select value={state.tolerance} on.change={entries.set_tolerance(value)}>
        for percent in tolerances { <option value="{percent}">"{percent}%"</option> }
      </select>
    </label>
  </div>
}

table Sample   | english: Str                         | portuguese: Str                      | meaning: Str {
  survey       | "survey 12 at 64 ha"                 | "medir 12 com 64 ha"                 | "A field's first appearance"
  split        | "split 12 into 12A 38 ha, 12B 26 ha" | "dividir 12 em 12A 38 ha, 12B 26 ha" | "Two or more pieces"
  merge        | "merge 7, 8 into 7"                  | "unir 7, 8 em 7"                     | "Add “at 60 ha” to check the area"
  renumber     | "renumber 3 as 4, 4 as 3"            | "renumerar 3 para 4, 4 para 3"       | "One or several, all at once"
  move         | "move 10 ha from 9 to 7"             | "passar 10 ha do 9 para 7"           | "A boundary shifts"
  retire       | "retire 5 ha from 1"                 | "retirar 5 ha do 1"                  | "Or “retire 1” for all of it"
  add          | "add 6 ha to 2"                      | "acrescentar 6 ha ao 2"              | "Ground that had no cane before"
  resurvey     | "resurvey 6 at 24 ha"                | "remedir 6 com 24 ha"                | "The same ground, measured again"
  redraw       | "redraw 20 ha from 1 to 7"           | "redesenhar 20 ha do 1 para 7"       | "One piece of a block that's redrawn"
  rest         | "redraw rest from 1 to 1"            | "redesenhar resto do 1 para 1"       | "What the field's other lines leave"
  to_outside   | "redraw 4 ha from 1 to outside"      | "redesenhar 4 ha do 1 para fora"     | "A piece that's retired"
  from_outside | "redraw 3 ha from outside to 7"      | "redesenhar 3 ha de fora para 7"     | "A piece of new ground"
}

view NoteGuide() {
  <div class="guide">
    <p>
      "Write one note on a line: its date, and then one of these. A change counts from the start of its day, and anything after # is a remark."
    </p>
    <dl>
      for sample in Sample.all {
        <dt>
          <code>{sample.english}</code><code lang="pt" class="muted">{sample.portuguese}</code>
        </dt>
        <dd>{sample.meaning}</dd>
      }
    </dl>
    <p>
      "All the " <code>"redraw"</code>
      " lines of one date happen together: “from” names a field on the old map, and “to” one on the new. Account for all of each field that gives. One that only gains needs a line such as "
      <code>"redraw rest from 3 to 3"</code> "."
    </p>
  </div>
}

view HarvestGuide() {
  <div class="guide">
    <p>
      "Paste rows of " <b>"date, field and tonnes"</b>
      ", giving each field the number that it had on that date. Dates are 2021-08-31 or 31/08/2021, and anything after # is a remark."
    </p>
    <p>
      "Under a row of headings, such as " <code>"data;talhão;toneladas"</code>
      ", columns can be in any order and extra ones are skipped. A heading of " <code>"kg"</code>
      " means kilograms. With more than three columns, put tabs or semicolons between the cells, and keep the blank ones."
    </p>
  </div>
}
