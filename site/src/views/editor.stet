// A box to paste lines into, with what's wrong with them below it.
import browser
import icons { Icon }
import uploads
import extra/code_view { CodeField, Mark }
import widgets/dialog
import ../rules/reading { Problem }
import ./text_files

// A paste in the wrong box can make thousands of problems, and the first few say why.
const max_listed = 20

pub view Editor(
  id: HtmlName,
  title: Str,
  summary: Str,
  placeholder: Str,
  text: Str,
  between_files: Str,
  errors: [Problem],
  warnings: [Problem],
  on.edit: Text,
  children: view(),
) {
  var draft = Text(text)

  // The text also changes when the estate is cleared, or when another tab edits it.
  task follow_text {
    restart on text

    @draft = text
  }

  task report_edits {
    restart on @draft

    if @draft != text { on.edit(@draft) }
  }

  action open(files: List<File>) {
    skip if running

    opened = await text_files.read_all(files, between_files) else return
    if @draft.is_blank()
        or await dialog.confirm("Replace what's in “{title}”?", accept: "Replace") {
      @draft = opened
    }
  }

  action go_to_line(line: Int) {
    restart if running

    lines = @draft.split_text("\n")
    Window.focus(id)
    Window.place_caret(id, lines[..min(line, lines.size)].join("\n"))

    // Taking the focus scrolls to where the caret was before, so that has to be over first.
    await next_draw()
    scroll_into_middle(id, F64(line) / F64(lines.size))
  }

  <section class="sheet editor" aria-label="{title} box">
    <header>
      <h2>{title} " " <small>{summary}</small></h2>
      <div class="row">
        <uploads.FileButton
          class="small ghost"
          aria-label="Open {title}"
          accept=".csv,.tsv,.txt"
          on.files={open(value)}
        >
          <Icon name={icons.folder_open}/>"Open"
        </uploads.FileButton>
        <button
          class="small ghost"
          aria-label="Save {title}"
          disabled={@draft.is_blank()}
          on.click={text_files.download(@draft, "{id}.txt")}
        >
          <Icon name={icons.download}/>"Save"
        </button>
      </div>
    </header>
    <uploads.DropZone on.files={open(value)}>
      <CodeField
        id={id}
        aria-label={title}
        placeholder={placeholder}
        indent="\t"
        marks={marks_for(text, errors)}
        value={edit @draft}
      />
    </uploads.DropZone>
    <Problems problems={errors} tone="danger" on.pick={go_to_line(value)}/>
    <Problems problems={warnings} tone="warning" on.pick={go_to_line(value)}/>
    children()
  </section>
}

view Problems(problems: [Problem], tone: Literal, on.pick: Int) {
  if problems.is_empty() { return }
  <ul class="problems {tone}">
    for at, problem in problems[..min(problems.size, max_listed)] key at {
      <li>
        <button class="link" on.click={on.pick(problem.line)}>"Line {problem.line}"</button>
        " "
        <span>{problem.message}</span>
      </li>
    }
    if problems.size > max_listed { <li>"And {problems.size - max_listed} more."</li> }
  </ul>
}

// Placing the caret doesn't scroll. `part` is how far down the text to go, from 0 to 1.
fn scroll_into_middle(id: Str, part: F64) {
  box = document.get_element_by_id(id)?.closest(".code-field") else return
  box.scroll_top = part * F64(box.scroll_height) - F64(box.client_height) / 2.0
}

fn marks_for(text: Str, problems: [Problem]) -> List<Mark> {
  lines = text.lines()
  problems.filter_map(problem => {
    line = try lines.get(problem.line - 1)
    Mark { line: problem.line, start: 0, end: line.size }
  })
}
