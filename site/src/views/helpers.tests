import csv
import json
import test_tabs { BrowserTab, css, open_tab }
import ../rules/helpers as rule_helpers { equal_fields }
import ../saving/entries { Records }

pub fn go_to(tab: BrowserTab, stage: Str) { tab.click(css("[data-stage={stage}]")) }

pub fn status_of(tab: BrowserTab, stage: Str) -> Text {
  tab.texts(css("[data-stage={stage}] small")).join("")
}

pub fn open_records() -> BrowserTab {
  tab = open_tab("/")
  go_to(tab, "records")
  tab
}

// Opens the page with these lines saved, in place of the example.
pub fn open_with(notes: [Str], harvests: [Str], stage: Str = "records") -> BrowserTab {
  records = Records { notes: notes.join("\n"), harvests: harvests.join("\n") }
  tab = open_tab("/")
  tab.store(:unsent, "records", json.encode(records))
  tab.reload()
  go_to(tab, stage)
  tab
}

// That's 120 t/ha on field 1, and 60 t/ha on field 2.
pub const harvests_of_both: List<Text> = ["2019-06-01;1;6000", "2019-06-01;2;3000"]

// Fields 1 and 2 are surveyed at 50 ha, and the notes begin on line 3.
pub fn open_two_fields(notes: [Text] = [], harvests: [Text] = harvests_of_both) -> BrowserTab {
  open_with([(equal_fields + notes).join("\n")], [harvests.join("\n")])
}

// A small estate whose figures can be worked out by hand. The first field 12 ends up as 30 ha of
// field 5, 60 ha of field 7 and 10 ha of retired land. Today's 12 was once 14.
pub fn open_small_estate(stage: Str) -> BrowserTab {
  open_with(
    [
      "2019-01-01 survey 12 at 100 ha",
      "2019-01-01 survey 14 at 50 ha",
      "2019-01-01 survey 7 at 40 ha",
      "2020-02-01 split 12 into 5 40 ha, 6 60 ha # new road",
      "2021-02-01 renumber 14 as 12",
      "2021-02-01 merge 6, 7 into 7 at 100 ha",
      "2022-02-01 retire 10 ha from 5",
    ],
    [
      "2019-06-01 12 8000",
      "2019-07-01 14 3500",
      "2020-03-31 7 3600",
      "2020-06-01 6 4200",
      "2021-06-01 12 4500",
      "2021-07-01 7 9100.5",
      "2021-08-01 5 0",
    ],
    stage: stage,
  )
}

// Reads a table back, with a bar between the cells of a row.
pub fn rows_of(tab: BrowserTab, table: Str) -> List<Text> {
  width = tab.count(css("{table} thead th"))
  cells = tab.texts(css("{table} tbody tr:not([aria-hidden]) > :is(td, th)"))
  cells.chunks(width).list().map(row => row.join(" | "))
}

pub fn history_in(tab: BrowserTab) -> List<Text> {
  go_to(tab, "history")
  rows_of(tab, ".history")
}

pub fn problems_in(tab: BrowserTab) -> List<Text> {
  go_to(tab, "records")
  tab.texts(css(".problems li"))
}

pub data Download { name: Text, text: Text }

// Presses a button, and returns the one file that it saves.
pub fn download_by(tab: BrowserTab, button: Str) -> Download {
  earlier = tab.downloads().size
  tab.click(button)
  [file] = tab.downloads()[earlier..] else panic("a press saves one file")
  Download { name: file.name, text: file.body.utf8() else panic("it was saved as text") }
}

pub fn Download.rows(self, separator: csv.Separator = ',') -> List<List<Text>> {
  csv.rows(@text, separator)
}

pub fn Download.unquoted_lines(self, separator: csv.Separator = ',') -> List<Text> {
  @rows(separator: separator).map(cells => cells.join("{Char(separator)}"))
}
