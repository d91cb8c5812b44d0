// Slips that would give a believable wrong figure, and what the page says of each.
import test_tabs { BrowserTab, css }
import ./helpers { go_to, open_with, rows_of }

with test_tabs

const surveys: List<Str> = ["2019-01-01 survey 1 at 50 ha", "2019-01-01 survey 2 at 50 ha"]

fn lines_to_mend(tab: BrowserTab) -> List<Text> { tab.texts(css(".problems.danger button")) }

fn counts_no_harvest(tab: BrowserTab) -> Bool {
  tab.texts(css(".editor h2"))[1] == "Harvests 0 records"
}

// Each field's number, its area, and its yield in the only season.
fn yields_in(tab: BrowserTab) -> List<Text> {
  go_to(tab, "history")
  rows = rows_of(tab, ".history").map(row => row.split_text(" | ")[..3].join(" | "))
  go_to(tab, "records")
  rows
}

const small_field = "2019-01-01 survey 12 at 10 ha"

const mills_report: List<Str> = [
  "Data\tTalhão\tPeso (t)\tATR\tVariedade",
  "01/06/2019\t12\t420\t138.5\tCTC 4",
  "02/06/2019\t12\t380\t141.5\tCTC 4",
]

test "a mill's report is read with tabs between its cells, and reported with spaces" {
  tab = open_with([small_field], [mills_report.join("\n").replace("\t", " ")])
  expect lines_to_mend(tab) == ["Line 1", "Line 2", "Line 3"] and counts_no_harvest(tab)
  expect tab.texts(css(".problems li")).all(it => it.contains("tabs or semicolons"))
  tab.type("Harvests", mills_report.join("\n"))
  expect tab.count(css(".problems")) == 0 and yields_in(tab) == ["12 | 10 | 80.0"]
}

test "between spaces, three cells are read and four are reported" {
  tab = open_with([small_field], [each("", "date field tonnes"), "2019-06-01 12 800"])
  expect tab.count(css(".problems")) == 0 and yields_in(tab) == ["12 | 10 | 80.0"]
  tab.type("Harvests", "date field tonnes note\n2019-06-02 12 1 050")
  expect lines_to_mend(tab) == ["Line 1", "Line 2"] and counts_no_harvest(tab)
}

test "a row that's a cell short is in no figure, until it has a blank one" {
  separator = each(";", "\t", ",")
  above = "date;field;loads;tonnes;atr\n2019-06-01;1;100;2000;140"
  tab = open_with(surveys, ["{above}\n2019-06-02;1;2100;140".replace(";", separator)])
  expect lines_to_mend(tab) == ["Line 3"] and yields_in(tab)[0] == "1 | 50 | 40.0"
  tab.type("Harvests", "{above}\n2019-06-02;1;;2100;140".replace(";", separator))
  expect tab.count(css(".problems")) == 0 and yields_in(tab)[0] == "1 | 50 | 82.0"
}

test "a row with a cell too many is reported, until that cell is quoted" {
  heading = "date;field;driver;loads;tonnes;notes"
  tab = open_with(surveys, [heading, "2019-06-02;1;Ana; Rui;105;2100;"])
  expect lines_to_mend(tab) == ["Line 2"] and counts_no_harvest(tab)
  tab.type("Harvests", "{heading}\n2019-06-02;1;\"Ana; Rui\";105;2100;")
  expect tab.count(css(".problems")) == 0 and yields_in(tab)[0] == "1 | 50 | 42.0"
}

test "a sheet that starts with the date, the field and the weight may have short rows" {
  rows = ["date;field;tonnes;notes", "2019-06-01;1;2000", "2019-06-02;1;2100;wet"]
  tab = open_with(surveys, [rows.join("\n")])
  expect tab.count(css(".problems")) == 0 and yields_in(tab)[0] == "1 | 50 | 82.0"
}
